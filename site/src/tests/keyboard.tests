// Playing with the keys.
import test_tabs { css, open_blank_tab, open_tab, role, wait }
import ./helpers/playing { cast, press_keys }
import ./helpers/reading { charms_cast, ducks }
import ./helpers/saves { workshop_key }

with test_tabs

test "a lesson can be solved with the keys alone" {
  tab = open_tab("/?lesson=7")
  press_keys(tab, "2 d f 3 x f")
  expect charms_cast(tab) == ["wad-quack-noo", "wad-eek-noo", "wad-eek-sop"]

  // Nothing more can be cast on a solved pond.
  press_keys(tab, "1 s f h")
  wait(2s)
  expect charms_cast(tab).size == 3 and tab.is_visible(role(:img, "3 of 3 stars"))
  tab.press("enter")
  expect tab.is_visible("The Stammer")
}

test "keys for a syllable or a place that this pond doesn't have do nothing" {
  tab = open_tab("/")
  press_keys(tab, "u 5 q f")
  expect charms_cast(tab) == ["quack-eek"] and tab.is_disabled("Cast")
  expect tab.attribute(css(".tile:first-child"), "aria-pressed") == "true"
}

test "the keys still work after a button has disabled itself" {
  tab = open_tab("/?lesson=4")
  cast(tab, 2, :noo)
  expect tab.is_focused("Syllable 2: noo")
  tab.click("Undo")
  press_keys(tab, "d f x f w f u ctrl+z")
  expect charms_cast(tab) == ["wad-quack", "wad-eek"]
  press_keys(tab, "r h")
  expect charms_cast(tab) == ["wad-quack"] and tab.is_enabled("Cast")
}

test "the help dialog keeps the keys from the game" {
  tab = open_tab("/")
  tab.click("How to play")
  expect tab.is_visible("Pairs vanish")
  press_keys(tab, "a f escape")
  expect not tab.is_visible("Pairs vanish") and charms_cast(tab) == ["quack-eek"]
}

test "each syllable's key, spoken direction and copy all go the same way" {
  tab = open_blank_tab()
  tab.set_reduced_motion(true)
  for (key, label, square) in [
    ("q", "fizz, up and left", "row 5 column 5"),
    ("w", "noo, up", "row 5 column 6"),
    ("e", "pip, up and right", "row 5 column 7"),
    ("a", "wad, left", "row 6 column 5"),
    ("s", "quack, in place", "row 6 column 6"),
    ("d", "eek, right", "row 6 column 7"),
    ("z", "glub, down and left", "row 7 column 5"),
    ("x", "sop, down", "row 7 column 6"),
    ("c", "dab, down and right", "row 7 column 7"),
  ] {
    // The duck is at row 6 column 6. The charm's first two syllables cancel each other.
    opening = if key == "s" { "330" } else { "334" }
    tab.store(:local, workshop_key, "\"b..55.{opening}.\"")
    tab.visit("/?workshop=open")
    press_keys(tab, "3 {key}")
    expect tab.attribute("Say {label}", "aria-pressed") == "true"
    tab.press("f")
    expect ducks(tab) == "The pond, with 1 duck at {square}"
  }
}
