// A pond that's left unfinished opens as it was left.
import test_tabs { css, open_tab, role, wait }
import ./playing { cast, charms_cast, choose_pond }

with test_tabs

test "a reload keeps the spells and the hint, until the pond is left solved" {
  tab = open_tab("/?lesson=2")
  tab.click("Hint")
  tab.click("Cast")
  tab.reload()
  expect charms_cast(tab) == ["wad-quack", "noo-quack"]
  expect tab.name_of(css("#pond")) == "The pond, with 2 ducks at row 2 column 3, row 3 column 3"
  cast(tab, 1, :eek)
  wait(2s)
  expect tab.is_visible(role(:img, "2 of 3 stars")) and tab.is_visible("With a hint")

  tab.reload()
  expect charms_cast(tab) == ["wad-quack"]
  cast(tab, 1, :noo)
  cast(tab, 1, :eek)
  wait(2s)
  expect tab.is_visible(role(:img, "3 of 3 stars")) and tab.is_visible("Without a hint")
}

test "a hint is kept with no spell cast, but the syllable that it picked isn't" {
  tab = open_tab("/?lesson=2")
  tab.click("Hint")
  tab.reload()
  expect tab.is_disabled("Cast") and tab.is_visible("Syllable 1: wad")
  cast(tab, 1, :noo)
  tab.click("Restart")
  tab.reload()
  cast(tab, 1, :noo)
  cast(tab, 1, :eek)
  wait(2s)
  expect tab.is_visible(role(:img, "2 of 3 stars"))
}

test "a game outlasts visits to other ponds, and Undo still reaches its start" {
  tab = open_tab("/?lesson=13")
  cast(tab, 2, :noo)
  tab.visit("/?wild=1")
  choose_pond(tab, "The Workshop")
  choose_pond(tab, "Mind the Rock")
  expect tab.name_of(css("#pond")) == "The pond, with 2 ducks at row 3 column 2, row 3 column 4"
  tab.click("Undo")
  expect tab.name_of(css("#pond")) == "The pond, with 1 duck at row 3 column 3"
  expect tab.is_disabled("Undo")
}
