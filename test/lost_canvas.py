#!/usr/bin/env -S python3 -B
"""The glass looks as it did, whichever canvas the browser loses and gives back.

The losses are acted out here. slow/graphics_restart.py really restarts the browser's graphics.
"""
from chromium import open_tab
from glass import click, kept_flicks, open_window, picture, run_before_each_page, store
from samples import ONE_HEAT

# Lists the pen of every canvas that the page makes, on the screen or off it.
WATCH_PENS = """
  const pens = new Set, getContext = HTMLCanvasElement.prototype.getContext
  HTMLCanvasElement.prototype.getContext = function (...options) {
    const pen = getContext.apply(this, options)
    pens.add(pen)
    return pen
  }
  const setLost = (pen, isLost) => {
    pen.isContextLost = () => isLost
    pen.reset()
    pen.canvas.dispatchEvent(new Event(isLost ? "contextlost" : "contextrestored"))
  }"""


def pictures_after(tab, script):
    """The glass after `script`, and again once it has new trails, for which every layer is used."""
    tab.run("localStorage.clear()")
    tab.visit("/?window=42")
    tab.run(script)
    first = picture(tab)
    store(tab, ONE_HEAT, "moved_on")
    tab.run("document.dispatchEvent(new Event('visibilitychange'))")
    return first, picture(tab)


def lose_each_canvas(tab):
    """A browser may lose only some canvases, and a hidden page gets no frame while they're gone."""
    count = tab.run("pens.size")
    whole = pictures_after(tab, "")
    assert count > 1 and whole[0] != whole[1]
    for place in range(count):
        found = pictures_after(tab, f"for (const isLost of [true, false]) setLost([...pens][{place}], isLost)")
        assert found == whole, f"the glass has changed, after canvas {place} was lost"


def click_blind(tab):
    """While the glass is blank it shows no aim, so a click can't flick."""
    for is_lost, flicks in [("true", 0), ("false", 1)]:
        tab.run(f"setLost(glass.getContext('2d'), {is_lost})")
        tab.wait_until("true")
        click(tab, 200, 100)
        assert len(kept_flicks(tab) or []) == flicks, f"a click with the glass lost ({is_lost}) went wrong"


# On this screen, the canvas has just one pixel for each of the glass's.
for check in [lose_each_canvas, click_blind]:
    with open_tab() as tab:
        run_before_each_page(tab, WATCH_PENS)
        open_window(tab, 1156, 900, 1)
        check(tab)
