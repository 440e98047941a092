// What a screen reader is told of the pond itself.
import random
import test_tabs { css, open_tab }
import ./helpers/canvases { poster_drawing }
import ./helpers/opening { open_workshop }
import ./helpers/playing { cast, choose_pond, steer }
import ./helpers/reading { ducks, rocks }

with test_tabs

const unseen = ".stage .sr-only"

test "a screen reader is told each pond's size and rocks" {
  tab = open_tab("/?lesson=2")
  expect rocks(tab) == "5 by 5, with no rocks"
  choose_pond(tab, "Mind the Rock")
  expect rocks(tab) == "5 by 5, with 1 rock at row 2 column 3"
  choose_pond(tab, "Taking Wing")
  expect rocks(tab)
    == "7 by 7, with 4 rocks at row 3 column 3, row 3 column 5, row 5 column 3, row 5 column 5"

  choose_pond(tab, "The Workshop")
  expect rocks(tab) == "11 by 11, with no rocks"
  tab.click("7")
  tab.click("Rocks")
  steer(tab, "up up up up left left left space")

  expect rocks(tab) == "7 by 7, with 1 rock at row 1 column 1"
}

test "the workshop's cursor says which square it's on" {
  tab = open_workshop(side: 7)
  expect tab.name_of(css(".placer")) == "Place a duck with the arrow keys"
  steer(tab, "up up right")
  expect tab.name_of(css(".placer")) == "Place a duck at row 3 column 5"
}

test "the rocks aren't announced again after a cast, and take no room on the screen" {
  tab = open_tab("/?lesson=13")
  cast(tab, 2, :noo)
  expect rocks(tab) == "5 by 5, with 1 rock at row 2 column 3"
  expect tab.count(css("{unseen}:is([role], [aria-live], [role] *, [aria-live] *)")) == 0
  expect not ducks(tab).contains("rock")
  box = tab.bounding_box(css(unseen))
  expect box.width <= 1.0 and box.height <= 1.0
}

test "on each kind of pond, the rocks that are spoken are the ones that are drawn" {
  set_time_limit(2m)
  var rng = random.new(1)
  tab = open_tab("/")
  var ponds: List<(Text, Int)> = [("day=2027-01-09", 9), ("challenge=4.03302100.22.345.11", 4)]
  for _ in 0..4 { ponds.push(("wild={rng.between(1, 999_999)}", 9)) }
  for (address, side) in ponds {
    tab.visit("/?{address}")
    var drawn = List<Text>()
    for y, row in poster_drawing(tab, side).split(' ').list() {
      for x, mark in row.bytes {
        if mark == '#' { drawn.push("row {y + 1} column {x + 1}") }
      }
    }

    places = if drawn.is_empty() { "no rocks" } else { "{drawn.size} rocks at {drawn.join(", ")}" }
    expect rocks(tab) == "{side} by {side}, with {places}"
  }
}
