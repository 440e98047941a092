// What a hint says, and how long it counts against a game.
import test_tabs { css, open_tab, role, wait }
import ../rules/charm { Syllable }
import ./helpers/playing { cast, follow_hints }
import ./helpers/reading { charms_cast }

with test_tabs

const hint = ".speech .remark"

test "a hint names a change and picks it, and costs a star" {
  tab = open_tab("/?lesson=2")
  cast(tab, 2, :noo)
  tab.click("Hint")
  expect tab.texts(css(hint)) == ["I can’t see how to make par from here. Let’s undo 1 spell."]
  expect tab.is_disabled("Cast")
  tab.click("Undo")
  expect not tab.has_text(css(".speech"), "undo")

  tab.click(css(".tile:nth-child(2)"))
  tab.double_click("Hint")
  expect tab.texts(css(hint)) == ["The Master’s notes say to change syllable 1 to “noo”."]
  tab.click("Cast")
  tab.click("Hint")
  tab.click("Cast")
  wait(2s)
  expect charms_cast(tab) == ["wad-quack", "noo-quack", "eek-quack"]
  expect tab.is_visible(role(:img, "2 of 3 stars")) and tab.is_visible("With a hint")
}

test "Restart doesn't wipe out a hint, until the puzzle has been solved" {
  tab = open_tab("/")
  tab.click("Hint")
  cast(tab, 2, :wad)
  tab.click("Restart")
  cast(tab, 1, :wad)
  expect tab.is_visible(role(:img, "2 stars from lessons"))
  if each(true, false) { tab.click("Restart") } else { tab.press("r") }
  cast(tab, 1, :wad)
  expect tab.is_visible(role(:img, "3 stars from lessons"))
}

test "Undo after a hinted win doesn't wipe out the hint, even where that's back at the start" {
  (lesson, last_syllable) = each((1, Syllable.wad), (2, Syllable.eek))
  tab = open_tab("/?lesson={lesson}")
  follow_hints(tab)
  if each(true, false) { tab.click("Undo") } else { tab.press("u") }
  cast(tab, 1, last_syllable)
  expect tab.is_visible(role(:img, "2 of 3 stars")) and tab.is_visible("With a hint")
  expect tab.is_visible(role(:img, "2 stars from lessons"))
}

test "the spellbook wipes out a hint only by going back to the start of a solved pond" {
  tab = open_tab("/?lesson=2")
  follow_hints(tab)
  tab.click("Go back to spell 1: noo-quack, 2 ducks")
  cast(tab, 1, :eek)
  expect tab.is_visible(role(:img, "2 of 3 stars"))
  tab.click("Go back to the start: wad-quack, 1 duck")
  cast(tab, 1, :noo)
  cast(tab, 1, :eek)
  expect tab.is_visible(role(:img, "3 of 3 stars"))
}

test "a hint that only says to undo costs a star too" {
  tab = open_tab("/")
  cast(tab, 2, :wad)
  tab.click("Hint")
  tab.click("Undo")
  cast(tab, 1, :wad)
  expect tab.is_visible(role(:img, "2 stars from lessons"))
}

test "a hint on one pond costs nothing on the next" {
  tab = open_tab("/")
  follow_hints(tab)
  tab.click("Next pond")
  cast(tab, 1, :noo)
  cast(tab, 1, :eek)
  expect tab.is_visible(role(:img, "5 stars from lessons"))
}
