// The browser's Back and Forward. test/back.py has what needs a real back/forward cache.
import test_tabs { open_tab, role }
import ./helpers/playing { cast, choose_pond, press_keys }
import ./helpers/reading { charms_cast }

with test_tabs

test "Back and Forward keep a game that the browser wouldn't save, until a later move is saved" {
  tab = open_tab("/?lesson=1")
  choose_pond(tab, "Four Square")
  tab.set_storage_full(true)
  cast(tab, 1, :noo)
  tab.back()
  tab.forward()
  expect charms_cast(tab) == ["wad-quack", "noo-quack"]

  tab.back()
  tab.set_storage_full(false)
  cast(open_tab("/?lesson=2"), 2, :sop)
  tab.forward()
  expect charms_cast(tab) == ["wad-quack", "wad-sop"]
}

test "Back to a puzzle closes an open dialog, and Forward to the workshop leaves it open" {
  tab = open_tab("/?lesson=2")
  press_keys(tab, "1 w f")
  choose_pond(tab, "The Workshop")
  tab.click("How to play")
  tab.back()
  expect charms_cast(tab) == ["wad-quack", "noo-quack"] and not tab.is_visible(role(:dialog))
  tab.click("How to play")
  tab.forward()
  expect tab.title() == "The Workshop · Too Many Ducks" and tab.is_visible(role(:dialog))
}
