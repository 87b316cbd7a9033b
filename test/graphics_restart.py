#!/usr/bin/env -S python3 -B
"""After the browser's graphics restart, the glass looks as it did, and flicks land at their aim."""
import json

from chromium import open_tab

ON_THE_GPU = ["--enable-gpu", "--use-angle=swiftshader", "--enable-unsafe-swiftshader",
              "--ignore-gpu-blocklist", "--enable-gpu-rasterization"]

KEPT_FLICKS = "JSON.parse(localStorage.getItem('derby/42'))?.flicks ?? []"

CHOOSE = """(selector, value, event) => {
  const field = document.querySelector(selector)
  field.value = value
  field.dispatchEvent(new Event(event, { bubbles: true }))
}"""

# Lists the pen of every canvas that the page makes, on the screen or off it.
WATCH_PENS = """
  const pens = new Set, getContext = HTMLCanvasElement.prototype.getContext
  HTMLCanvasElement.prototype.getContext = function (...options) {
    const pen = getContext.apply(this, options)
    pens.add(pen)
    return pen
  }
  const setLost = (pen, isLost) => {
    pen.isContextLost = () => isLost
    pen.reset()
    pen.canvas.dispatchEvent(new Event(isLost ? "contextlost" : "contextrestored"))
  }"""

SECOND_HEAT = {
    "flicked_at": "2027-01-09T12:00:00.000Z",
    "opponent": "friend",
    "stage": "moved_on",
    "flicks": [{"at": {"x": 20000, "y": 10000}, "size": 30}, {"at": {"x": 50000, "y": 10000}, "size": 35}],
}


def open_window(tab, width, height, density):
    # With less motion, the picture stands still.
    tab.call("Emulation.setEmulatedMedia", features=[{"name": "prefers-reduced-motion", "value": "reduce"}])
    tab.call("Emulation.setDeviceMetricsOverride", width=width, height=height, deviceScaleFactor=density, mobile=False)
    tab.visit("/?window=42")
    tab.run(f"({CHOOSE})('.opponent select', 'friend', 'change')")


def bounds(tab):
    return tab.run("glass.getBoundingClientRect().toJSON()")


def picture(tab):
    """The glass as it's shown. Reading the canvas itself would take it off the GPU."""
    tab.wait_until("true")
    box = bounds(tab)
    inside = {"x": box["x"] + 8, "y": box["y"] + 8, "width": box["width"] - 16, "height": box["height"] - 16}
    return tab.call("Page.captureScreenshot", clip={**inside, "scale": 1})["data"]


def restart_graphics(tab):
    tab.run("window.isBack = false; glass.addEventListener('contextrestored', () => isBack = true)")
    tab.call("Browser.crashGpuProcess")
    tab.wait_until("isBack")


def click(tab, x, y):
    box = bounds(tab)
    at = {"x": box["x"] + x * box["width"] / 720, "y": box["y"] + y * box["width"] / 720}
    for kind in ["mousePressed", "mouseReleased"]:
        tab.call("Input.dispatchMouseEvent", type=kind, button="left", clickCount=1, **at)
    tab.call("Input.dispatchMouseEvent", type="mouseMoved", x=0, y=0)


def pause(tab, seconds):
    tab.run(f"new Promise(done => setTimeout(done, {seconds * 1000}))")


def play_through_restarts(tab):
    before = picture(tab)
    restart_graphics(tab)
    assert picture(tab) == before, "the glass has changed"
    click(tab, 300, 290)
    assert tab.run(KEPT_FLICKS) == []

    for x, size in [(200, 30), (500, 35)]:
        pause(tab, 0.5)
        tab.run(f"({CHOOSE})('.size input', {size}, 'input')")
        click(tab, x, 100)
    flicks = [(round(it["at"]["x"] / 100), round(it["at"]["y"] / 100), it["size"]) for it in tab.run(KEPT_FLICKS)]
    assert flicks == [(200, 100, 30), (500, 100, 35)], flicks

    restart_graphics(tab)
    tab.wait_until("document.querySelector('.turn h2').textContent == 'Teal to flick'")
    assert tab.run("[...document.querySelectorAll('.points')].map(it => it.textContent)") == ["106", "0"]
    after_race = picture(tab)
    tab.visit("/?window=42")
    assert picture(tab) == after_race, "the glass isn't as a reload shows it"


def pictures_after(tab, script):
    """The glass after `script`, and again once it has new trails, for which every layer is used."""
    tab.run("localStorage.clear()")
    tab.visit("/?window=42")
    tab.run(script)
    first = picture(tab)
    tab.run(f"localStorage.setItem('derby/42', {json.dumps(json.dumps(SECOND_HEAT))})")
    tab.run("document.dispatchEvent(new Event('visibilitychange'))")
    return first, picture(tab)


def lose_each_canvas(tab):
    """A browser may lose only some canvases, and a hidden page gets no frame while they're gone."""
    count = tab.run("pens.size")
    whole = pictures_after(tab, "")
    assert count > 1 and whole[0] != whole[1]
    for place in range(count):
        found = pictures_after(tab, f"for (const isLost of [true, false]) setLost([...pens][{place}], isLost)")
        assert found == whole, f"the glass has changed, after canvas {place} was lost"


def click_blind(tab):
    """While the glass is blank it shows no aim, so a click can't flick."""
    for is_lost, flicks in [("true", 0), ("false", 1)]:
        tab.run(f"setLost(glass.getContext('2d'), {is_lost})")
        tab.wait_until("true")
        click(tab, 200, 100)
        assert len(tab.run(KEPT_FLICKS)) == flicks, f"a click with the glass lost ({is_lost}) went wrong"


# On this screen, the canvas has just one pixel for each of the glass's.
for check in [lose_each_canvas, click_blind]:
    with open_tab() as tab:
        tab.call("Page.addScriptToEvaluateOnNewDocument", source=WATCH_PENS)
        open_window(tab, 1156, 900, 1)
        check(tab)

# A browser gives up its GPU at the third crash, so each screen has its own.
for screen in [(390, 844, 3), (1280, 800, 2)]:
    with open_tab(*ON_THE_GPU) as tab:
        open_window(tab, *screen)
        play_through_restarts(tab)
