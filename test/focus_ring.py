#!/usr/bin/env -S python3 -B
"""The glass's focus ring fits the frame. The ring is whatever changes when the focus goes."""
from chromium import open_tab

# Lists each pixel that differs between two screenshots.
CHANGES = """async (...pictures) => {
  const [a, b] = await Promise.all(pictures.map(async base64 => {
    const bytes = Uint8Array.from(atob(base64), letter => letter.charCodeAt(0))
    const picture = await createImageBitmap(new Blob([bytes]))
    const pen = new OffscreenCanvas(picture.width, picture.height).getContext("2d")
    pen.drawImage(picture, 0, 0)
    return pen.getImageData(0, 0, picture.width, picture.height)
  }))
  const changes = []
  for (let at = 0; at < a.data.length; at += 4) {
    const [before, after] = [a, b].map(picture => [...picture.data.slice(at, at + 3)])
    if (before.some((level, index) => Math.abs(level - after[index]) > 8)) {
      changes.push([at / 4 % a.width, Math.floor(at / 4 / a.width), before, after])
    }
  }
  return changes
}"""


def ring_on(tab, width, height):
    """Maps each of the ring's pixels to its color with the focus and without."""
    tab.call("Emulation.setDeviceMetricsOverride", width=width, height=height, deviceScaleFactor=1, mobile=False)
    tab.visit("/?window=42")
    focused = tab.call("Page.captureScreenshot")["data"]
    tab.run("document.activeElement.blur()")
    tab.wait_until("!document.getAnimations().length")
    blurred = tab.call("Page.captureScreenshot")["data"]
    return {(x, y): colors for x, y, *colors in tab.run(f"({CHANGES})('{focused}', '{blurred}')")}


with open_tab() as tab:
    # With less motion, the picture stands still.
    tab.call("Emulation.setEmulatedMedia", features=[{"name": "prefers-reduced-motion", "value": "reduce"}])
    ring = ring_on(tab, 1280, 800)
    bottom = tab.run("document.querySelector('.frame').getBoundingClientRect().bottom")
    lowest = max(y for _, y in ring)
    assert lowest < bottom, f"the ring reaches {lowest}, and the frame ends at {bottom}"
