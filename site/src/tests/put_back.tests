// What "Put it back" restores in the workshop.
import random
import test_tabs { open_blank_tab, open_tab }
import ./helpers/opening { open_workshop }
import ./helpers/playing { cast, choose_pond, click_square, press_keys, steer }
import ./helpers/reading { charms_cast, ducks, rocks }
import ./helpers/saves { workshop_key }
import ./helpers/workshop_moves { drawn_moves, make, work }

with test_tabs

test "ducks and rocks that went with a smaller pond, or the eraser, can be put back" {
  tab = open_workshop(side: 7)
  click_square(tab, 0, 0)
  tab.click("15")
  tab.click("Rocks")
  steer(tab, "left left left left left left space")

  made = `"f.27.4477.351."`
  expect tab.stored(:local, workshop_key) == made
  tab.click(each("7", "Back to one duck"))
  tab.click("15")
  expect tab.stored(:local, workshop_key) != made
  tab.click("Put it back")
  expect tab.stored(:local, workshop_key) == made and tab.is_disabled("Put it back")
}

test "undone spells can be put back until a whisper, and an erased whisper until a reload" {
  tab = open_workshop()
  press_keys(tab, "3 x f 1 q f u u")
  tab.click("Put it back")
  expect charms_cast(tab) == ["wad-eek-noo", "wad-eek-sop", "fizz-eek-sop"]

  tab.press("r")
  tab.click("7")
  press_keys(tab, "1 z g")
  expect charms_cast(tab) == ["glub-eek-noo"] and tab.is_disabled("Put it back")
  tab.click("Back to one duck")
  expect charms_cast(tab) == ["wad-eek-noo"] and tab.is_enabled("Put it back")
  tab.reload()
  expect tab.is_disabled("Put it back") and rocks(tab) == "7 by 7, with no rocks"
}

test "the work as it stood after the last piece or spell can be put back, whatever came after" {
  set_time_limit(4m)
  var rng = random.new(each(4..=6))
  tab = open_tab("/?workshop=open")
  var made = work(tab)
  for move in drawn_moves(edit rng) {
    before = work(tab)
    make(tab, move)
    if move is :place(_, _) | :cast(_) {
      if work(tab) != before { made = work(tab) }
    } else if rng.chance(0.4) {
      make(tab, :restart)
      if work(tab) != made { tab.click("Put it back") }
      expect work(tab) == made
    }
  }
}

test "putting a pond back can't erase what another tab has made since" {
  (one, other) = (open_tab("/?workshop=open"), open_tab("/?workshop=open"))
  make(one, :place(:duck, 1))
  make(one, :clear)
  expect one.is_enabled("Put it back")
  make(other, :place(:duck, 2))
  expect one.is_disabled("Put it back")
  make(one, :clear)
  one.click("Put it back")
  expect ducks(other) == "The pond, with 2 ducks at row 6 column 6, row 6 column 8"
}

test "a lesson's game doesn't come into the workshop to be put back" {
  tab = open_tab("/?lesson=13")
  cast(tab, 2, :noo)
  choose_pond(tab, "The Workshop")
  expect ducks(tab) == "The pond, with 1 duck at row 6 column 6"
  expect charms_cast(tab) == ["wad-eek-noo"] and tab.is_disabled("Put it back")
}

test "whichever pond came before, only the workshop's own work can be put back" {
  set_time_limit(2m)
  tab = open_blank_tab()
  (saved, own) = each(
    (none, `"b..55.351."`),
    (some(`"damaged"`), `"b..55.351."`),
    (some(`"9.00.44.35."`), `"9.00.44.35."`),
  )

  for address in ["lesson=13", "day=2027-03-01", "wild=1", "challenge=5.21.22.345.1117"] {
    tab.visit("/?{address}")
    tab.store(:local, workshop_key, saved)
    press_keys(tab, "h f")
    choose_pond(tab, "The Workshop")
    expect tab.is_disabled("Put it back")
    make(tab, :resize(7))
    tab.click("Put it back")
    expect tab.stored(:local, workshop_key) == own
  }
}
