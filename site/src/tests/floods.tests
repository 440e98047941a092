// Playing a flood.
import test_tabs { css, open_blank_tab, open_tab, role }
import ./helpers/canvases { pond_drawing, poster_drawing }
import ./helpers/opening { open_with }
import ./helpers/playing { follow_hints }
import ./helpers/reading { charms_cast, rocks, title, wanted, was_refused }
import ./helpers/saves { progress_key }

with test_tabs

test "a flood has its grade's size, flock and par, and is the same in another browser on another day" {
  set_time_limit(2m)
  (name, shown, side, fewest, par) = each(
    ("drizzle-1", "Drizzle 1", 7, 15, 2),
    ("downpour-50", "Downpour 50", 9, 30, 3),
    ("deluge-100", "Deluge 100", 11, 50, 4),
  )

  tab = open_tab("/?flood={name}")
  expect title(tab) == shown
  expect tab.has_text(css(".note"), "fewer ducks with every spell")
  expect rocks(tab).starts_with("{side} by {side}, with ")
  (pond, poster) = (pond_drawing(tab, side), poster_drawing(tab, side))
  pictured = poster.bytes.count(mark => mark == 'D')
  expect pond.bytes.count(mark => mark is 'D' | '@') >= fewest and 1 <= pictured <= 5
  expect wanted(tab) == "{pictured.with_noun("duck", "ducks")} in {par} spells"

  // The test's clock says 09:00 UTC on March 1, which is still February in Honolulu.
  other = open_blank_tab(browser: "friend")
  other.set_time_zone("Pacific/Honolulu")
  other.visit("/?flood={name}")
  expect pond_drawing(other, side) == pond and poster_drawing(other, side) == poster
  expect charms_cast(other) == charms_cast(tab)
}

test "a flood's address with no such grade or number gets the warning" {
  tab = open_tab("/?flood={each("drizzle-0", "drizzle-101", "deluge", "storm-1", "")}")
  expect was_refused(tab)
}

test "an address that also names another pond opens that one" {
  (address, shown) = each(
    ("lesson=2", "Four Square"),
    ("day=2027-01-09", "Pond of the Day"),
    ("wild=1", "A Wild Pond"),
    ("challenge=5.21.22.345.1117", "A Challenge"),
    ("workshop=open", "The Workshop"),
  )

  expect title(open_tab("/?{address}&flood=drizzle-1")) == shown
}

test "a flood's stars are saved beside the others, and aren't in the total at the top" {
  saved = `{"best":{"One Too Many":3,"flood/deluge-10":1}}`
  tab = open_with(progress_key, saved, "/?flood=deluge-1")
  follow_hints(tab)
  expect charms_cast(tab).size == 1 + 4 and tab.is_visible(role(:img, "2 of 3 stars"))
  expect tab.is_visible(role(:img, "3 stars from lessons"))
  expect tab.stored(:local, progress_key)
    == `{"best":{"One Too Many":3,"flood/deluge-10":1,"flood/deluge-1":2}}`
}

test "Next pond leads to the grade's next flood that has no star, going round" {
  set_time_limit(2m)
  tab = open_blank_tab()
  for (solved, next) in [(1, 2), (2, 3), (4, 5), (3, 5), (100, 5)] {
    tab.visit("/?flood=drizzle-{solved}")
    follow_hints(tab)
    tab.click("Next pond")
    expect title(tab) == "Drizzle {next}"
  }
}

test "How to play tells of floods" {
  tab = open_tab("/")
  tab.click("How to play")
  expect tab.has_text(
    role(:dialog),
    "a Drizzle takes two spells, a Downpour three and a Deluge four",
  )
}
