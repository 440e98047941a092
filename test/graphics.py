#!/usr/bin/env -S python3 -B
"""The pond and the poster come back by themselves after the browser restarts its graphics."""

import hashlib

from chromium import Tab, expect, run_tests


def pictures(tab):
    """A digest of what the screen shows of each canvas in the page."""
    boxes = tab.run("""[...document.querySelectorAll('canvas')].map(canvas => {
      const {x, y, width, height} = canvas.getBoundingClientRect()
      return [canvas.id, {x, y, width, height, scale: 1}]
    })""")
    shots = {name: tab.send("Page.captureScreenshot", clip=box)["data"] for name, box in boxes}
    return {name: hashlib.sha256(shot.encode()).hexdigest()[:8] for name, shot in shots.items()}


def restart_graphics(tab):
    """Returns once the canvases have been wiped, which is before the browser gives them back."""
    tab.run("isWiped = false; addEventListener('contextlost', () => isWiped = true, {capture: true})")
    tab.browser.send("Browser.crashGpuProcess")
    expect(lambda: tab.run("isWiped"), True)


def the_pond_its_forecast_and_the_poster_come_back(browser):
    tab = Tab(browser, "?lesson=2")
    tab.press("1wf1d")
    before = pictures(tab)
    assert list(before) == ["wanted", "pond"]
    restart_graphics(tab)
    expect(lambda: pictures(tab), before)
    tab.press("f")
    expect(lambda: tab.texts(".star-total"), ["3"])

    tab.click(".victory a")
    restart_graphics(tab)
    fresh = pictures(Tab(browser, "?lesson=3"))
    tab.send("Page.bringToFront")
    expect(lambda: pictures(tab), fresh)


run_tests(
    the_pond_its_forecast_and_the_poster_come_back,
)
