import test_tabs { css, open_tab }
import ./helpers/opening { open_workshop }
import ./helpers/playing { cast, choose_pond, click_square, pick, steer }
import ./helpers/reading { charms_cast, ducks, tally }
import ./helpers/saves { workshop_key }

with test_tabs

test "the pond can't be rearranged under a spell, or in a lesson" {
  tab = open_workshop(side: 7)
  cast(tab, 3, :sop)
  click_square(tab, 0, 0)
  expect tally(tab) == "3 ducks" and charms_cast(tab).size == 2
  tab.visit("/?lesson=4")
  click_square(tab, 0, 0)
  expect tally(tab) == "1 of 8 lily pads filled"
}

test "the workshop's spells outlast a visit to another pond, and a reload" {
  tab = open_workshop(side: 7)
  cast(tab, 3, :sop)
  tab.click("Try it yourself")
  expect tab.is_visible("A Challenge") and charms_cast(tab) == ["wad-eek-noo"]
  tab.back()
  expect charms_cast(tab) == ["wad-eek-noo", "wad-eek-sop"]
  tab.reload()
  expect charms_cast(tab) == ["wad-eek-noo", "wad-eek-sop"]
}

test "the workshop's pond follows the player to no other, and is still there afterward" {
  tab = open_workshop(side: 7)
  click_square(tab, 0, 0)
  address = each("/?lesson=4", "/?day=2027-03-01", "/?wild=41", "/?challenge=5.21.22.345.1117")
  tab.visit(address)
  stranger = open_tab(address, browser: "stranger")
  expect tab.screen() == stranger.screen()
  expect ducks(tab).starts_with("The pond, with 1 duck at")
  expect tab.count(css(".placer")) == 0 and tab.count(css(".workbench")) == 0

  tab.visit("/?workshop=open")
  expect ducks(tab) == "The pond, with 2 ducks at row 1 column 1, row 4 column 4"
  expect tab.count(css(".placer")) == 1 and tab.count(css(".workbench")) == 1
}

test "shortening the charm drops a change to a syllable that's gone" {
  tab = open_workshop(side: 7)
  tab.click("5")
  pick(tab, 5, :dab)
  tab.click("2")
  tab.press("f")
  expect charms_cast(tab) == ["wad-eek"] and tab.is_disabled("Cast")
}

test "the arrow keys and Space set out ducks too" {
  tab = open_workshop(side: 7)
  steer(tab, "up up up up up right space")
  expect ducks(tab) == "The pond, with 2 ducks at row 1 column 5, row 4 column 4"
  steer(tab, "left left down space")
  expect ducks(tab) == "The pond, with 3 ducks at row 1 column 5, row 2 column 3, row 4 column 4"
  tab.click("Back to one duck")
  expect tally(tab) == "1 duck"
}

test "a tab that was left open doesn't save its old pond over another tab's work" {
  (left_open, busy) = (open_workshop(side: 7), open_workshop(side: 7))
  click_square(busy, 0, 0)
  cast(busy, 3, :sop)
  cast(left_open, 1, :dab)
  busy.reload()
  expect charms_cast(busy) == ["wad-eek-noo", "wad-eek-sop", "dab-eek-sop"]
  busy.click("Restart")
  expect ducks(busy) == "The pond, with 2 ducks at row 1 column 1, row 4 column 4"
}

test "ducks and rocks that went with a smaller pond, or the eraser, can be put back" {
  tab = open_workshop(side: 7)
  click_square(tab, 0, 0)
  tab.click("15")
  tab.click("Rocks")
  steer(tab, "left left left left left left space")

  made = `"f.27.4477.351."`
  expect tab.stored(:local, workshop_key) == made
  tab.click(each("7", "Back to one duck"))
  tab.click("15")
  expect tab.stored(:local, workshop_key) != made
  tab.click("Put it back")
  expect tab.stored(:local, workshop_key) == made and tab.is_disabled("Put it back")
}

test "a lesson's game doesn't come into the workshop to be put back" {
  tab = open_tab("/?lesson=13")
  cast(tab, 2, :noo)
  choose_pond(tab, "The Workshop")
  expect ducks(tab) == "The pond, with 1 duck at row 6 column 6"
  expect charms_cast(tab) == ["wad-eek-noo"] and tab.is_disabled("Put it back")
}
