#!/usr/bin/env -S python3 -B
"""The pond and the poster come back by themselves after the browser restarts its graphics."""

import hashlib

from chromium import Tab, expect, run_tests


def pictures(tab):
    """A digest of what the screen shows of each canvas in the page."""
    boxes = tab.run("""[...document.querySelectorAll('canvas')].map(canvas => {
      const {x, y, width, height} = canvas.getBoundingClientRect()
      return [canvas.id, {x, y, width, height, scale: 1}]
    })""")
    shots = {name: tab.send("Page.captureScreenshot", clip=box)["data"] for name, box in boxes}
    return {name: hashlib.sha256(shot.encode()).hexdigest()[:8] for name, shot in shots.items()}


def restart_graphics(tab):
    """Returns once the canvases have been wiped, which is before the browser gives them back."""
    tab.run("isWiped = false; addEventListener('contextlost', () => isWiped = true, {capture: true})")
    tab.browser.send("Browser.crashGpuProcess")
    expect(lambda: tab.run("isWiped"), True)


def the_pond_its_forecast_and_the_poster_come_back(browser):
    tab = Tab(browser, "?lesson=2")
    tab.press("1wf1d")
    before = pictures(tab)
    assert list(before) == ["wanted", "pond"]
    restart_graphics(tab)
    expect(lambda: pictures(tab), before)
    tab.press("f")
    expect(lambda: tab.texts(".star-total"), ["3"])

    tab.click(".victory a")
    restart_graphics(tab)
    fresh = pictures(Tab(browser, "?lesson=3"))
    tab.send("Page.bringToFront")
    expect(lambda: pictures(tab), fresh)


def every_canvas_of_every_kind_of_pond_comes_back_each_time(browser):
    for address in ["lesson=20", "flood=deluge-1", "day=2027-03-01", "wild=1",
                    "challenge=5.21.22.345.1117", "workshop=open"]:
        tab = Tab(browser, f"?{address}")
        for keys in ["2w", "f1s"]:
            tab.press(keys)
            before = (pictures(tab), tab.texts("main"))
            restart_graphics(tab)
            expect(lambda: (pictures(tab), tab.texts("main")), before)


def a_pond_that_is_opened_before_the_graphics_are_back_is_drawn(browser):
    fresh = pictures(Tab(browser, "?lesson=13"))
    for first in ["?lesson=2", "?lesson=20", "?workshop=open"]:
        tab = Tab(browser, first)
        restart_graphics(tab)
        tab.choose_pond("?lesson=13")
        expect(lambda: pictures(tab), fresh)


def a_page_that_was_out_of_sight_is_drawn_when_it_is_next_seen(browser):
    tab = Tab(browser, "?lesson=13")
    before = pictures(tab)
    restart_graphics(Tab(browser, "?lesson=1"))
    tab.send("Page.bringToFront")
    expect(lambda: pictures(tab), before)

    tab.load("?lesson=1")
    restart_graphics(tab)
    tab.go(-1)
    expect(lambda: pictures(tab), before)


run_tests(
    the_pond_its_forecast_and_the_poster_come_back,
    every_canvas_of_every_kind_of_pond_comes_back_each_time,
    a_pond_that_is_opened_before_the_graphics_are_back_is_drawn,
    a_page_that_was_out_of_sight_is_drawn_when_it_is_next_seen,
)
