#!/usr/bin/env -S python3 -B
"""In the result's table, a heat's number stands well clear of Amber's sum."""
import json

from chromium import open_tab


def flicks_of(heat):
    amber, teal = ({"at": {"x": (left + 40 * heat) * 100, "y": 15000}, "size": 20} for left in (60, 380))
    return [amber, teal] if heat % 2 == 1 else [teal, amber]


LAST_RACE_RUN = {
    "flicked_at": "2027-01-09T12:00:00.000Z",
    "opponent": "friend",
    "stage": "raced",
    "flicks": [flick for heat in range(1, 7) for flick in flicks_of(heat)],
}

# How many pixels lie between the ink of each row's first two cells.
GAPS = """[...document.querySelectorAll("dialog tbody tr")].map(row => {
  const [heat, amber] = [...row.cells].map(cell => {
    const range = document.createRange()
    range.selectNodeContents(cell)
    return range.getBoundingClientRect()
  })
  return amber.left - heat.right
})"""

with open_tab() as tab:
    tab.visit("/?window=2")
    for width, height in [(1280, 800), (390, 760)]:
        tab.call("Emulation.setDeviceMetricsOverride", width=width, height=height, deviceScaleFactor=1, mobile=False)
        tab.run(f"localStorage.setItem('derby/2', {json.dumps(json.dumps(LAST_RACE_RUN))})")
        tab.visit("/?window=2")
        tab.wait_until("document.querySelector('dialog tbody tr')")
        gaps = tab.run(GAPS)
        assert len(gaps) == 6 and min(gaps) >= 32, f"the gaps are {gaps} on a screen {width} wide"
