// "Next pond" and a winning Cast put other controls under the finger, and a second tap on the same
// spot mustn't cost anything.
import random { Rng }
import test_tabs { BrowserTab, css, role, wait }
import ./helpers/opening { Screen, open_on }
import ./helpers/playing { press_keys }
import ./helpers/reading { charms_cast, title }
import ./helpers/saves { game_key, progress_key }

with test_tabs

const phone = Screen { width: 390, height: 844, is_still: true }
const desktop = Screen { width: 1280, height: 800, is_still: true }

// A point of the window, and whether it's pressed by a finger or by the mouse.
data Spot { x: F64, y: F64, is_touched: Bool }

// `across` runs from 0 at the target's left end to 1 at its right.
fn spot_on(tab: BrowserTab, target: Str, across: F64, is_touched: Bool) -> Spot {
  box = tab.bounding_box(target)
  Spot { x: box.x + box.width * across, y: box.y + box.height / 2.0, is_touched }
}

// Presses whatever is there now.
fn press_at(tab: BrowserTab, spot: Spot) {
  page = tab.bounding_box(css(".page"))
  if spot.is_touched {
    tab.finger_down(css(".page"), spot.x - page.x, spot.y - page.y)
    tab.finger_up()
  } else {
    tab.point_at(css(".page"), spot.x - page.x, spot.y - page.y)
    tab.pointer_down()
    tab.pointer_up()
  }
}

// Wins lesson 1 on a phone, and taps the end of "Next pond" that lesson 2's Hint will be under.
fn tap_next_pond(across: F64 = 0.9) -> (BrowserTab, Spot) {
  tab = open_on(phone, "/?lesson=1")
  press_keys(tab, "1 a f")
  spot = spot_on(tab, "Next pond", across, true)
  press_at(tab, spot)
  (tab, spot)
}

fn has_advice(tab: BrowserTab) -> Bool { tab.count(css(".advising")) == 1 }

test "a second tap on Next pond takes no hint" {
  (tab, spot) = tap_next_pond()
  wait(each(600ms, 900ms))
  press_at(tab, spot)
  expect tab.is_visible("Four Square") and not has_advice(tab)
  press_keys(tab, "1 w f 1 d f")
  expect tab.is_visible(role(:img, "3 of 3 stars"))
}

test "a tap that's 20 pixels away is on the same spot, and one that's 30 away isn't" {
  (left, takes_hint) = each((20.0, false), (30.0, true))
  (tab, spot) = tap_next_pond(across: 0.95)
  wait(600ms)
  press_at(tab, Spot { ..spot, x: spot.x - left })
  expect title(tab) == "Four Square" and has_advice(tab) == takes_hint
}

test "after Next pond, a tap on that spot gives a hint once the second is over" {
  (tab, spot) = tap_next_pond()
  wait(each(1050ms, 2s))
  press_at(tab, spot)
  expect has_advice(tab)
}

test "after Next pond, the keys give a hint at once" {
  (tab, _) = tap_next_pond()
  if each(true, false) { tab.press("h") } else { tab.press_in("Hint", "enter") }
  expect has_advice(tab)
}

test "a second click on the winning Cast undoes nothing, and Undo still does" {
  tab = open_on(desktop, "/?lesson=2")
  press_keys(tab, "1 w f 1 d")
  spot = spot_on(tab, "Cast", 0.5, false)
  press_at(tab, spot)
  wait(600ms)
  press_at(tab, spot)
  expect charms_cast(tab) == ["wad-quack", "noo-quack", "eek-quack"]
  expect tab.is_visible("Just enough ducks!")
  tab.click("Undo")
  expect charms_cast(tab) == ["wad-quack", "noo-quack"]
}

test "a press elsewhere works at once" {
  tab = open_on(phone, "/?lesson=1")
  press_keys(tab, "1 a f")
  press_at(tab, spot_on(tab, "Next pond", 0.6, true))
  press_at(tab, spot_on(tab, "Hint", 0.5, true))
  expect has_advice(tab)
}

// There's a screen for each of the page's layouts, and two phones.
const screens = [
  Screen { width: 360, height: 680, is_still: true },
  phone,
  Screen { width: 900, height: 700, is_still: true },
  desktop,
]

// Presses somewhere on the target, and again within a second, as nearly there as a finger would.
fn press_twice(tab: BrowserTab, edit rng: Rng, target: Str, tenth: Int) {
  box = tab.bounding_box(target)
  spot = Spot {
    x: box.x + box.width * (F64(tenth) + 0.5) / 10.0,
    y: box.y + box.height * (0.15 + 0.7 * rng.float()),
    is_touched: rng.chance(0.5),
  }

  press_at(tab, spot)
  wait(1ms * rng.between(300, 950))
  (dx, dy) = (F64(rng.between(-10, 10)), F64(rng.between(-10, 10)))
  press_at(tab, Spot { ..spot, x: spot.x + dx, y: spot.y + dy })
}

test "wherever Next pond is pressed twice, the next pond's game is left as it was" {
  set_time_limit(4m)
  screen = screens[each(0..screens.size)]
  var rng = random.new(screen.width)
  tab = open_on(screen, "/?lesson=2")
  press_keys(tab, "1 w f 1 x f")
  game = tab.stored(:local, game_key("lesson/2"))
  for tenth in 0..10 {
    tab.visit("/?lesson=1")
    press_keys(tab, "1 a f")
    press_twice(tab, edit rng, "Next pond", tenth)
    expect charms_cast(tab) == ["wad-quack", "noo-quack", "sop-quack"]
    expect tab.stored(:local, game_key("lesson/2")) == game
  }
}

test "wherever a winning Cast is pressed twice, the win stands" {
  set_time_limit(4m)
  screen = screens[each(0..screens.size)]
  var rng = random.new(screen.width)
  tab = open_on(screen, "/")
  for tenth in 0..10 {
    tab.visit("/?lesson=2")
    press_keys(tab, "1 w f 1 d")
    press_twice(tab, edit rng, "Cast", tenth)

    // The second press may land on "Next pond", which loses nothing.
    expect tab.is_visible("Just enough ducks!") or tab.address() == "/?lesson=3"
    expect tab.stored_keys(:local) == [progress_key]
  }
}
