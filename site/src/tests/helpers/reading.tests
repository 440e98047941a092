// Reads back what the page says, in words or to a screen reader.
import test_tabs { BrowserTab, css }
import ../../floods/flood { Grade }
import ./playing { choose_grade }

pub fn charms_cast(tab: BrowserTab) -> List<Text> { tab.texts(css(".spellbook .words")) }

pub fn duck_counts(tab: BrowserTab) -> List<Text> { tab.texts(css(".spellbook .ducks")) }

pub fn tally(tab: BrowserTab) -> Text { tab.texts(css(".tally")).join("") }

pub fn title(tab: BrowserTab) -> Text { only_text(tab, "hgroup h2") }

pub fn wanted(tab: BrowserTab) -> Text { only_text(tab, "figcaption") }

pub fn ducks(tab: BrowserTab) -> Text { tab.name_of(css("#pond")) }

// The pond's size and rocks, which a screen reader finds just after its picture.
pub fn rocks(tab: BrowserTab) -> Text {
  said = only_text(tab, ".stage .sr-only")
  expect only_text(tab, "#pond + p") == said
  said
}

// An address that leads nowhere gets a warning, and in a fresh browser it opens lesson 1.
pub fn was_refused(tab: BrowserTab) -> Bool {
  warning = "That link doesn’t lead to a pond. Perhaps part of it is missing."
  tab.has_text(css(".toast"), warning) and tab.is_visible("One Too Many")
}

// The begun ponds' titles. This opens "Ponds", and closes it again.
pub fn begun(tab: BrowserTab, grade: Grade? = none) -> List<Text> {
  tab.click("Ponds")
  if grade is some(chosen) { choose_grade(tab, chosen) }
  titles = tab.texts(css("a:has(.begun) :is(.title, .floods b)"))
  tab.click("Close")
  titles
}

fn only_text(tab: BrowserTab, selector: Str) -> Text {
  texts = tab.texts(css(selector))
  expect texts.size == 1
  texts[0]
}
