"""Steps that the scripts share: setting up the screen and storage, playing, and reading back."""
import json


def set_screen(tab, width, height, density=1):
    tab.call("Emulation.setDeviceMetricsOverride", width=width, height=height, deviceScaleFactor=density, mobile=False)


def hold_still(tab):
    """With less motion, the picture stands still."""
    tab.call("Emulation.setEmulatedMedia", features=[{"name": "prefers-reduced-motion", "value": "reduce"}])


def run_before_each_page(tab, script):
    tab.call("Page.addScriptToEvaluateOnNewDocument", source=script)


def open_window(tab, width, height, density):
    """Opens a derby between two people on window 42, with a picture that stands still."""
    hold_still(tab)
    set_screen(tab, width, height, density)
    tab.visit("/?window=42")
    choose(tab, ".opponent select", "friend", "change")


def store(tab, derby, stage, opponent="friend"):
    """Keeps a derby as another tab would."""
    flicks = [{"at": {"x": x * 100, "y": y * 100}, "size": size} for x, y, size in derby.flicks]
    kept = {"flicked_at": "2027-01-09T12:00:00.000Z", "opponent": opponent, "flicks": flicks, "stage": stage,
            "length": derby.length}
    tab.run(f"localStorage.setItem('derby/{derby.window}', {json.dumps(json.dumps(kept))})")


def resume(tab, derby, stage, opponent="friend"):
    """Opens the page with this derby kept. Storage can only be reached from a page that's open."""
    tab.visit(f"/?window={derby.window}")
    store(tab, derby, stage, opponent)
    tab.visit(f"/?window={derby.window}")


def kept_flicks(tab, window=42):
    """A kept derby's flicks, to the nearest pixel. It's None if nothing is kept."""
    kept = tab.run(f"JSON.parse(localStorage.getItem('derby/{window}'))")
    return kept and [(round(it["at"]["x"] / 100), round(it["at"]["y"] / 100), it["size"]) for it in kept["flicks"]]


def text_of(tab, selector):
    return tab.run(f"document.querySelector('{selector}').textContent")


def wait_for(tab, headline):
    tab.wait_until(f"document.querySelector('.turn h2').textContent == '{headline}'")


def choose(tab, selector, value, event):
    tab.run(f"""{{
      const field = document.querySelector('{selector}')
      field.value = '{value}'
      field.dispatchEvent(new Event('{event}', {{ bubbles: true }}))
    }}""")


def press_button(tab, label):
    tab.run(f"[...document.querySelectorAll('button')].find(it => it.textContent == '{label}').click()")


def bounds(tab):
    return tab.run("glass.getBoundingClientRect().toJSON()")


def picture(tab):
    """The glass as it's shown two frames from now. Reading the canvas would take it off the GPU.

    This stops short of the sill, where a row of pixels keeps a trace of earlier frames.
    """
    tab.wait_until("true")
    box = bounds(tab)
    clip = {"x": box["x"] + 8, "y": box["y"] + 8, "width": box["width"] - 16, "height": box["width"] * 0.8}
    return tab.call("Page.captureScreenshot", clip={**clip, "scale": 1})["data"]


def click(tab, x, y):
    box = bounds(tab)
    at = {"x": box["x"] + x * box["width"] / 720, "y": box["y"] + y * box["width"] / 720}
    for kind in ["mousePressed", "mouseReleased"]:
        tab.call("Input.dispatchMouseEvent", type=kind, button="left", clickCount=1, **at)
    tab.call("Input.dispatchMouseEvent", type="mouseMoved", x=0, y=0)
