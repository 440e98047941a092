import test_tabs { css, open_tab, role, wait }
import ./playing { cast, charms_cast }

with test_tabs

test "a lesson can be solved with the keys alone" {
  tab = open_tab("/?lesson=7")
  for key in ["2", "d", "f", "3", "x", "f"] { tab.press(key) }
  expect charms_cast(tab) == ["wad-quack-noo", "wad-eek-noo", "wad-eek-sop"]

  // Nothing more can be cast on a solved pond.
  for key in ["1", "s", "f", "h"] { tab.press(key) }
  wait(2s)
  expect charms_cast(tab).size == 3 and tab.is_visible(role(:img, "3 of 3 stars"))
  tab.press("enter")
  expect tab.is_visible("The Stammer")
}

test "keys for a syllable or a place that this pond doesn't have do nothing" {
  tab = open_tab("/")
  for key in ["u", "5", "q", "f"] { tab.press(key) }
  expect charms_cast(tab) == ["quack-eek"] and tab.is_disabled("Cast")
  expect tab.attribute(css(".tile:first-child"), "aria-pressed") == "true"
}

test "the keys still work after a button has disabled itself" {
  tab = open_tab("/?lesson=4")
  cast(tab, 2, :noo)
  expect tab.is_focused("Syllable 2: noo")
  tab.click("Undo")
  for key in ["d", "f", "x", "f", "w", "f", "u", "ctrl+z"] { tab.press(key) }
  expect charms_cast(tab) == ["wad-quack", "wad-eek"]
  tab.press("r")
  tab.press("h")
  expect charms_cast(tab) == ["wad-quack"] and tab.is_enabled("Cast")
}

test "the help dialog keeps the keys from the game" {
  tab = open_tab("/")
  tab.click("How to play")
  expect tab.is_visible("Pairs vanish")
  for key in ["a", "f", "escape"] { tab.press(key) }
  expect not tab.is_visible("Pairs vanish") and charms_cast(tab) == ["quack-eek"]
}
