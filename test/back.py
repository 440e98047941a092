#!/usr/bin/env -S python3 -B
"""Back and Forward, in a browser whose back/forward cache brings old pages back to life."""

from chromium import Tab, expect, run_tests


def go_back_to_cached_page(tab, presses):
    for _ in range(presses):
        tab.go(-1)
    assert tab.run("window.isEarlierPage"), "the page was loaded again, so the cache went untested"


def spells_cast_in_a_later_page_are_there(browser):
    tab = Tab(browser, "?flood=deluge-1")
    tab.press("3xf")
    tab.load("")
    tab.choose_pond("?flood=deluge-1")
    tab.press("3sf3xf")
    go_back_to_cached_page(tab, 2)
    charms = ["wad-eek-noo", "wad-eek-sop", "wad-eek-quack", "wad-eek-sop"]
    expect(tab.charms_cast, charms)
    tab.press("1wf")
    tab.reload()
    expect(tab.charms_cast, charms + ["noo-eek-sop"])


def a_hint_taken_in_a_later_page_counts(browser):
    tab = Tab(browser, "?lesson=1")
    tab.load("")
    tab.click(".hint")
    go_back_to_cached_page(tab, 1)
    tab.press("1af")
    expect(lambda: tab.texts(".victory li:last-child"), ["With a hint"])
    expect(lambda: tab.texts(".star-total"), ["2"])


def a_pond_solved_in_a_later_page_is_at_its_start(browser):
    tab = Tab(browser, "?lesson=2")
    tab.press("1wf")
    tab.load("?lesson=3")
    tab.load("?lesson=2")
    tab.press("1df")
    go_back_to_cached_page(tab, 2)
    expect(tab.charms_cast, ["wad-quack"])
    tab.click("[aria-label=Ponds]")
    expect(lambda: len(tab.texts("a[href$='?lesson=2'] .earned")), 3)
    expect(lambda: tab.texts(".begun"), [])


run_tests(
    spells_cast_in_a_later_page_are_there,
    a_hint_taken_in_a_later_page_counts,
    a_pond_solved_in_a_later_page_is_at_its_start,
)
