// The browser's Back and Forward. test/back.py has what needs a real back/forward cache.
import test_tabs { open_tab }
import ./helpers/playing { cast, choose_pond }
import ./helpers/reading { charms_cast }

with test_tabs

test "Back and Forward keep a game that the browser wouldn't save, until a later move is saved" {
  tab = open_tab("/?lesson=1")
  choose_pond(tab, "Four Square")
  tab.set_storage_full(true)
  cast(tab, 1, :noo)
  tab.back()
  tab.forward()
  expect charms_cast(tab) == ["wad-quack", "noo-quack"]

  tab.back()
  tab.set_storage_full(false)
  cast(open_tab("/?lesson=2"), 2, :sop)
  tab.forward()
  expect charms_cast(tab) == ["wad-quack", "wad-sop"]
}
