#!/usr/bin/env -S python3 -B
"""The glass's focus ring fits the frame. The ring is whatever changes when the focus goes."""
import math

from chromium import open_tab
from glass import hold_still, set_screen

# Lists each pixel that differs between two screenshots.
CHANGES = """async (...pictures) => {
  const [a, b] = await Promise.all(pictures.map(async base64 => {
    const bytes = Uint8Array.from(atob(base64), letter => letter.charCodeAt(0))
    const picture = await createImageBitmap(new Blob([bytes]))
    const pen = new OffscreenCanvas(picture.width, picture.height).getContext("2d")
    pen.drawImage(picture, 0, 0)
    return pen.getImageData(0, 0, picture.width, picture.height)
  }))
  const changes = []
  for (let at = 0; at < a.data.length; at += 4) {
    const [before, after] = [a, b].map(picture => [...picture.data.slice(at, at + 3)])
    if (before.some((level, index) => Math.abs(level - after[index]) > 8)) {
      changes.push([at / 4 % a.width, Math.floor(at / 4 / a.width), before, after])
    }
  }
  return changes
}"""

FRAME = """(() => {
  const frame = document.querySelector(".frame"), style = getComputedStyle(frame)
  const radii = [style.borderTopLeftRadius, style.borderBottomLeftRadius].map(parseFloat)
  return { ...frame.getBoundingClientRect().toJSON(), radii }
})()"""


def ring_on(tab, width, height):
    """Maps each of the ring's pixels to its color with the focus and without."""
    set_screen(tab, width, height)
    tab.visit("/?window=42")

    # A ring over the canvas puts the panels in another layer, where their curves are shaded anew.
    tab.run("for (const panel of document.querySelectorAll('main > :not(.frame)')) panel.style.opacity = 0")
    tab.wait_until("!document.getAnimations().length")
    focused = tab.call("Page.captureScreenshot")["data"]
    tab.run("document.activeElement.blur()")
    tab.wait_until("!document.getAnimations().length")
    blurred = tab.call("Page.captureScreenshot")["data"]
    return {(x, y): colors for x, y, *colors in tab.run(f"({CHANGES})('{focused}', '{blurred}')")}


def depth_in(frame, x, y):
    """How far a pixel's middle is inside the frame's rounded edge. It's negative outside."""
    across = min(x + 0.5 - frame["left"], frame["right"] - x - 0.5)
    from_top, from_foot = y + 0.5 - frame["top"], frame["bottom"] - y - 0.5
    down, radius = min(from_top, from_foot), frame["radii"][from_foot < from_top]
    if across < radius and down < radius:
        return radius - math.hypot(radius - across, radius - down)
    return min(across, down)


def contrast(*colors):
    """The ratio that WCAG defines, and wants to be at least 3 for a focus ring."""
    linear = lambda level: level / 12.92 if level <= 0.04045 else ((level + 0.055) / 1.055) ** 2.4
    luminance = lambda color: sum(w * linear(c / 255) for w, c in zip((0.2126, 0.7152, 0.0722), color))
    darker, lighter = sorted(map(luminance, colors))
    return (lighter + 0.05) / (darker + 0.05)


with open_tab() as tab:
    hold_still(tab)
    for width, height in [(1280, 800), (1920, 1080), (820, 1100), (390, 760)]:
        ring, frame = ring_on(tab, width, height), tab.run(FRAME)

        # The frame may lie between pixels, so each of the ring's edges gets one to spare.
        for x in range(width):
            for y in range(height):
                depth, place = depth_in(frame, x, y), f"({x}, {y}) on a screen of {width} by {height}"
                if (x, y) in ring:
                    assert -1 <= depth <= 4, f"the ring leaves the frame's edge at {place}"
                if 1 <= depth <= 2:
                    assert (x, y) in ring and contrast(*ring[x, y]) >= 3, f"the ring is hard to see at {place}"

        lowest = max(y for _, y in ring)
        assert lowest < frame["bottom"], f"the ring reaches {lowest}, and the frame ends at {frame['bottom']}"
