#!/usr/bin/env -S python3 -B
"""In the result's table, a heat's number stands well clear of Amber's sum."""
from chromium import open_tab
from glass import resume, set_screen
from samples import TWENTIES

# How many pixels lie between the ink of each row's first two cells.
GAPS = """[...document.querySelectorAll("dialog tbody tr")].map(row => {
  const [heat, amber] = [...row.cells].map(cell => {
    const range = document.createRange()
    range.selectNodeContents(cell)
    return range.getBoundingClientRect()
  })
  return amber.left - heat.right
})"""

with open_tab() as tab:
    for width, height in [(1280, 800), (390, 760)]:
        set_screen(tab, width, height)
        resume(tab, TWENTIES, "raced")
        tab.wait_until("document.querySelector('dialog tbody tr')")
        gaps = tab.run(GAPS)
        assert len(gaps) == 6 and min(gaps) >= 32, f"the gaps are {gaps} on a screen {width} wide"
