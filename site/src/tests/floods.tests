// Playing a flood.
import test_tabs { css, open_blank_tab, open_tab, role }
import ./helpers/canvases { pond_drawing, poster_drawing }
import ./helpers/playing { follow_hints }
import ./helpers/reading { charms_cast, rocks, title, wanted }

with test_tabs

test "a flood has its grade's size, flock and par, and is the same in another browser on another day" {
  set_time_limit(2m)
  (name, shown, side, fewest, par) = each(
    ("drizzle-1", "Drizzle 1", 7, 15, 2),
    ("downpour-50", "Downpour 50", 9, 30, 3),
    ("deluge-100", "Deluge 100", 11, 50, 4),
  )

  tab = open_tab("/?flood={name}")
  expect title(tab) == shown
  expect tab.has_text(css(".note"), "fewer ducks with every spell")
  expect rocks(tab).starts_with("{side} by {side}, with ")
  (pond, poster) = (pond_drawing(tab, side), poster_drawing(tab, side))
  pictured = poster.bytes.count(mark => mark == 'D')
  expect pond.bytes.count(mark => mark is 'D' | '@') >= fewest and 1 <= pictured <= 5
  expect wanted(tab) == "{pictured.with_noun("duck", "ducks")} in {par} spells"

  // The test's clock says 09:00 UTC on March 1, which is still February in Honolulu.
  other = open_blank_tab(browser: "friend")
  other.set_time_zone("Pacific/Honolulu")
  other.visit("/?flood={name}")
  expect pond_drawing(other, side) == pond and poster_drawing(other, side) == poster
  expect charms_cast(other) == charms_cast(tab)
}

test "Next pond leads to the grade's next flood that has no star, going round" {
  set_time_limit(2m)
  tab = open_blank_tab()
  for (solved, next) in [(1, 2), (2, 3), (4, 5), (3, 5), (100, 5)] {
    tab.visit("/?flood=drizzle-{solved}")
    follow_hints(tab)
    tab.click("Next pond")
    expect title(tab) == "Drizzle {next}"
  }
}

test "How to play tells of floods" {
  tab = open_tab("/")
  tab.click("How to play")
  expect tab.has_text(
    role(:dialog),
    "a Drizzle takes two spells, a Downpour three and a Deluge four",
  )
}
