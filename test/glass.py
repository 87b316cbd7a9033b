"""Steps for the scripts that look at the glass and click on it."""

KEPT_FLICKS = "JSON.parse(localStorage.getItem('derby/42'))?.flicks ?? []"

CHOOSE = """(selector, value, event) => {
  const field = document.querySelector(selector)
  field.value = value
  field.dispatchEvent(new Event(event, { bubbles: true }))
}"""


def open_window(tab, width, height, density):
    # With less motion, the picture stands still.
    tab.call("Emulation.setEmulatedMedia", features=[{"name": "prefers-reduced-motion", "value": "reduce"}])
    tab.call("Emulation.setDeviceMetricsOverride", width=width, height=height, deviceScaleFactor=density, mobile=False)
    tab.visit("/?window=42")
    tab.run(f"({CHOOSE})('.opponent select', 'friend', 'change')")


def bounds(tab):
    return tab.run("glass.getBoundingClientRect().toJSON()")


def picture(tab):
    """The glass as it's shown two frames from now. Reading the canvas would take it off the GPU.

    This stops short of the sill, where a row of pixels keeps a trace of earlier frames.
    """
    tab.wait_until("true")
    box = bounds(tab)
    clip = {"x": box["x"] + 8, "y": box["y"] + 8, "width": box["width"] - 16, "height": box["width"] * 0.8}
    return tab.call("Page.captureScreenshot", clip={**clip, "scale": 1})["data"]


def click(tab, x, y):
    box = bounds(tab)
    at = {"x": box["x"] + x * box["width"] / 720, "y": box["y"] + y * box["width"] / 720}
    for kind in ["mousePressed", "mouseReleased"]:
        tab.call("Input.dispatchMouseEvent", type=kind, button="left", clickCount=1, **at)
    tab.call("Input.dispatchMouseEvent", type="mouseMoved", x=0, y=0)
