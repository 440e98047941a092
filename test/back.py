#!/usr/bin/env -S python3 -B
"""Back and Forward, in a browser whose back/forward cache brings old pages back to life."""

import random

from chromium import Tab, expect, run_tests

# The keys that win each of these ponds from its start.
WINS = {"?lesson=1": "1af", "?lesson=2": "1wf1df", "?challenge=5.21.22.345.1117": "2wf2xf"}


def go_back_to_cached_page(tab, presses):
    for _ in range(presses):
        tab.go(-1)
    assert tab.run("window.isEarlierPage"), "the page was loaded again, so the cache went untested"


def spells_cast_in_a_later_page_are_there(browser):
    tab = Tab(browser, "?flood=deluge-1")
    tab.press("3xf")
    tab.load("")
    tab.choose_pond("?flood=deluge-1")
    tab.press("3sf3xf")
    go_back_to_cached_page(tab, 2)
    charms = ["wad-eek-noo", "wad-eek-sop", "wad-eek-quack", "wad-eek-sop"]
    expect(tab.charms_cast, charms)
    tab.press("1wf")
    tab.reload()
    expect(tab.charms_cast, charms + ["noo-eek-sop"])


def a_hint_taken_in_a_later_page_counts(browser):
    tab = Tab(browser, "?lesson=1")
    tab.load("")
    tab.click(".hint")
    go_back_to_cached_page(tab, 1)
    tab.press("1af")
    expect(lambda: tab.texts(".victory li:last-child"), ["With a hint"])
    expect(lambda: tab.texts(".star-total"), ["2"])


def a_pond_solved_in_a_later_page_is_at_its_start(browser):
    tab = Tab(browser, "?lesson=2")
    tab.press("1wf")
    tab.load("?lesson=3")
    tab.load("?lesson=2")
    tab.press("1df")
    go_back_to_cached_page(tab, 2)
    expect(tab.charms_cast, ["wad-quack"])
    tab.click("[aria-label=Ponds]")
    expect(lambda: len(tab.texts("a[href$='?lesson=2'] .earned")), 3)
    expect(lambda: tab.texts(".begun"), [])


def every_pond_in_the_history_opens_as_it_was_last_left(browser):
    rng = random.Random(1)
    tab = Tab(browser, "?lesson=1")
    starts = {}
    for pond in WINS:
        tab.load(pond)
        starts[pond] = tab.charms_cast()

    # Each pond's spellbook, and whether a hint counts there, whichever page it was played in.
    games = {pond: (start, False) for pond, start in starts.items()}
    for _ in range(80):
        # The history's first entry is the blank page that the tab began with.
        history = tab.send("Page.getNavigationHistory")
        at, last = history["currentIndex"], len(history["entries"]) - 1
        way = rng.choice(["load", "link", "history", "history", "history"])
        if way == "load":
            tab.load(rng.choice(list(WINS)))
        elif way == "link":
            tab.choose_pond(rng.choice([it for it in ["?lesson=1", "?lesson=2"] if it != tab.address()]))
        else:
            tab.go(rng.choice([it for it in [-3, -2, -1, 1, 2] if 1 <= at + it <= last]))

        pond = tab.address()
        charms, had_hint = games[pond]
        expect(tab.charms_cast, charms)
        move = rng.choice(["h", "u", "2af", "2sf", "2df", "win", "win"])
        tab.press("r" + WINS[pond] if move == "win" else move)
        if move == "win" or tab.texts(".victory"):
            verdict = "With a hint" if had_hint else "Without a hint"
            expect(lambda: tab.texts(".victory li:last-child"), [verdict])
            games[pond] = (starts[pond], False)
        else:
            games[pond] = (tab.charms_cast(), had_hint or move == "h")


def a_jump_to_the_same_address_opens_a_solved_pond_at_its_start(browser):
    tab = Tab(browser, "?lesson=1")
    tab.choose_pond("?lesson=2")
    tab.choose_pond("?lesson=1")
    tab.press("1af")
    tab.go(-2)
    expect(tab.charms_cast, ["quack-eek"])


def no_picked_syllable_or_old_list_of_ponds_comes_back(browser):
    tab = Tab(browser, "?lesson=2")
    tab.press("1w")
    tab.click("[aria-label=Ponds]")
    tab.load("?lesson=3")
    go_back_to_cached_page(tab, 1)
    expect(lambda: tab.texts("dialog, #cast:enabled"), [])


def a_dialog_closes_at_a_puzzle_and_stays_open_at_the_workshop(browser):
    tab = Tab(browser, "?lesson=2")
    tab.press("1wf")
    tab.choose_pond("?workshop=open")
    tab.click("[aria-label='How to play']")
    tab.go(-1)
    expect(lambda: (tab.charms_cast(), tab.texts("dialog h2")), (["wad-quack", "noo-quack"], []))
    tab.click("[aria-label='How to play']")
    tab.go(1)
    expect(lambda: tab.texts("hgroup h2, dialog h2"), ["The Workshop", "How to play"])


def a_game_that_made_way_for_others_stays_gone(browser):
    tab = Tab(browser, "?lesson=2")
    tab.press("1wf")
    tab.load("?lesson=3")
    tab.run("""for (let turn = 2; turn <= 50; turn++) {
      localStorage[`too-many-ducks.game/wild/${turn}`] = JSON.stringify({changes: [], had_hint: true, turn})
    }""")
    tab.press("h")
    go_back_to_cached_page(tab, 1)
    expect(tab.charms_cast, ["wad-quack"])


def a_game_that_could_not_be_saved_is_not_lost(browser):
    tab = Tab(browser, "?lesson=2")
    tab.run("Storage.prototype.setItem = () => { throw new DOMException('', 'QuotaExceededError') }")
    tab.press("hf")
    tab.load("?lesson=3")
    go_back_to_cached_page(tab, 1)
    tab.press("1df")
    expect(lambda: tab.texts(".victory li:last-child"), ["With a hint"])


def turning_to_another_tab_and_back_changes_no_game(browser):
    one = Tab(browser, "?lesson=2")
    one.press("1wf")
    Tab(browser, "?lesson=2").press("1xf")
    one.send("Page.bringToFront")
    one.press("2xf")
    expect(one.charms_cast, ["wad-quack", "noo-quack", "noo-sop"])


def the_workshop_can_still_be_put_back(browser):
    tab = Tab(browser, "?workshop=open")
    tab.press("1xfr")
    tab.load("?lesson=1")
    go_back_to_cached_page(tab, 1)
    tab.click(".workbench .options:last-child button:last-child")
    expect(tab.charms_cast, ["wad-eek-noo", "sop-eek-noo"])


run_tests(
    spells_cast_in_a_later_page_are_there,
    a_hint_taken_in_a_later_page_counts,
    a_pond_solved_in_a_later_page_is_at_its_start,
    every_pond_in_the_history_opens_as_it_was_last_left,
    a_jump_to_the_same_address_opens_a_solved_pond_at_its_start,
    no_picked_syllable_or_old_list_of_ponds_comes_back,
    a_dialog_closes_at_a_puzzle_and_stays_open_at_the_workshop,
    a_game_that_made_way_for_others_stays_gone,
    a_game_that_could_not_be_saved_is_not_lost,
    turning_to_another_tab_and_back_changes_no_game,
    the_workshop_can_still_be_put_back,
)
