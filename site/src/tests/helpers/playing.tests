// The steps that a player takes, for the page tests.
import test_tabs { BrowserTab, css }
import ../../rules/charm { Change, Syllable }
import ../../state/keys { key_for }

// `place` counts from 1, as it does on the page.
pub fn pick(tab: BrowserTab, place: Int, syllable: Syllable) {
  tab.click(css(".tile:nth-child({place})"))
  tab.click("Say {syllable.name}, {syllable.heading}")
}

pub fn cast(tab: BrowserTab, place: Int, syllable: Syllable) {
  pick(tab, place, syllable)
  tab.click("Cast")
}

pub fn whisper(tab: BrowserTab, place: Int, syllable: Syllable) {
  pick(tab, place, syllable)
  tab.click("Whisper")
}

pub fn cast_by_keys(tab: BrowserTab, change: Change) {
  for key in ["{change.slot + 1}", key_for(change.syllable), "f"] { tab.press(key) }
}

pub fn charms_cast(tab: BrowserTab) -> List<Text> { tab.texts(css(".spellbook .words")) }

pub fn duck_counts(tab: BrowserTab) -> List<Text> { tab.texts(css(".spellbook .ducks")) }

pub fn tally(tab: BrowserTab) -> Text { tab.texts(css(".tally")).join("") }

pub fn follow_hints(tab: BrowserTab) {
  tab.set_reduced_motion(true)
  while tab.is_visible("Hint") {
    tab.click("Hint")
    tab.click("Cast")
  }
}

// Unlike `tab.visit`, this doesn't load the page again.
pub fn choose_pond(tab: BrowserTab, title: Str) {
  tab.click("Ponds")
  tab.click(css(".title", text: title))
}
