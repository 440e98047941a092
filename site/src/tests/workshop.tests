// Setting out the workshop's pond, which is still there on the next visit.
import test_tabs { css, open_tab }
import ./helpers/opening { open_workshop }
import ./helpers/playing { cast, click_square, pick, steer }
import ./helpers/reading { charms_cast, ducks, tally }

with test_tabs

test "the pond can't be rearranged under a spell, or in a lesson" {
  tab = open_workshop(side: 7)
  cast(tab, 3, :sop)
  click_square(tab, 0, 0)
  expect tally(tab) == "3 ducks" and charms_cast(tab).size == 2
  tab.visit("/?lesson=4")
  click_square(tab, 0, 0)
  expect tally(tab) == "1 of 8 lily pads filled"
}

test "the workshop's spells outlast a visit to another pond, and a reload" {
  tab = open_workshop(side: 7)
  cast(tab, 3, :sop)
  tab.click("Try it yourself")
  expect tab.is_visible("A Challenge") and charms_cast(tab) == ["wad-eek-noo"]
  tab.back()
  expect charms_cast(tab) == ["wad-eek-noo", "wad-eek-sop"]
  tab.reload()
  expect charms_cast(tab) == ["wad-eek-noo", "wad-eek-sop"]
}

test "the workshop's pond follows the player to no other, and is still there afterward" {
  tab = open_workshop(side: 7)
  click_square(tab, 0, 0)
  address = each("/?lesson=4", "/?day=2027-03-01", "/?wild=41", "/?challenge=5.21.22.345.1117")
  tab.visit(address)
  stranger = open_tab(address, browser: "stranger")
  expect tab.screen() == stranger.screen()
  expect ducks(tab).starts_with("The pond, with 1 duck at")
  expect tab.count(css(".placer")) == 0 and tab.count(css(".workbench")) == 0

  tab.visit("/?workshop=open")
  expect ducks(tab) == "The pond, with 2 ducks at row 1 column 1, row 4 column 4"
  expect tab.count(css(".placer")) == 1 and tab.count(css(".workbench")) == 1
}

test "shortening the charm drops a change to a syllable that's gone" {
  tab = open_workshop(side: 7)
  tab.click("5")
  pick(tab, 5, :dab)
  tab.click("2")
  tab.press("f")
  expect charms_cast(tab) == ["wad-eek"] and tab.is_disabled("Cast")
}

test "the arrow keys and Space set out ducks too" {
  tab = open_workshop(side: 7)
  steer(tab, "up up up up up right space")
  expect ducks(tab) == "The pond, with 2 ducks at row 1 column 5, row 4 column 4"
  steer(tab, "left left down space")
  expect ducks(tab) == "The pond, with 3 ducks at row 1 column 5, row 2 column 3, row 4 column 4"
  tab.click("Back to one duck")
  expect tally(tab) == "1 duck"
}
