// What a screen reader is told of the pond itself.
import test_tabs { BrowserTab, css, open_tab }
import ./playing { cast, choose_pond }

with test_tabs

const unseen = ".stage .sr-only"

fn spoken(tab: BrowserTab) -> List<Text> { tab.texts(css(unseen)) }

test "a screen reader is told each pond's size and rocks" {
  tab = open_tab("/?lesson=2")
  expect spoken(tab) == ["5 by 5, with no rocks"]
  choose_pond(tab, "Mind the Rock")
  expect spoken(tab) == ["5 by 5, with 1 rock at row 2 column 3"]
  choose_pond(tab, "Taking Wing")
  expect spoken(tab)
    == ["7 by 7, with 4 rocks at row 3 column 3, row 3 column 5, row 5 column 3, row 5 column 5"]

  choose_pond(tab, "The Workshop")
  expect spoken(tab) == ["11 by 11, with no rocks"]
  tab.click("7")
  tab.click("Rocks")
  for key in ["up", "up", "up", "up", "left", "left", "left", "space"] {
    tab.press_in(css(".placer"), key)
  }

  expect spoken(tab) == ["7 by 7, with 1 rock at row 1 column 1"]
}

test "the rocks aren't announced again after a cast, and take no room on the screen" {
  tab = open_tab("/?lesson=13")
  cast(tab, 2, :noo)
  expect spoken(tab) == ["5 by 5, with 1 rock at row 2 column 3"]
  expect tab.count(css("{unseen}:is([role], [aria-live], [role] *, [aria-live] *)")) == 0
  expect not tab.name_of(css("#pond")).contains("rock")
  box = tab.bounding_box(css(unseen))
  expect box.width <= 1.0 and box.height <= 1.0
}
