#!/usr/bin/env -S python3 -B
"""A link with all twelve flicks is kept whole, and one that goes on for 60 KB is refused."""
import time

from chromium import open_tab

ACROSS = [100, 420, 460, 140, 180, 500, 540, 220, 260, 580, 620, 300]
LAST_LINK = "/?window=2&flicks=" + "-".join(f"{x}00.15000.20" for x in ACROSS)
KEPT_FLICKS = "JSON.parse(localStorage.getItem('derby/2'))?.flicks.length"


def open_link(tab, link):
    start = time.monotonic()
    tab.visit(link)
    print(f"A link of {len(link)} bytes opened in {time.monotonic() - start:.2f} s.")
    assert tab.run("location.search") == "?window=2"


with open_tab() as tab:
    open_link(tab, LAST_LINK + "-20000.10000.5" * 4300)
    assert "damaged" in tab.run("document.querySelector('.toast').textContent")
    assert tab.run(KEPT_FLICKS) is None

    open_link(tab, LAST_LINK)
    assert tab.run(KEPT_FLICKS) == 12
    assert tab.run("document.querySelector('.heat').textContent") == "Heat 6 of 6"
    tab.wait_until("document.querySelector('dialog h2')")
    assert tab.run("document.querySelector('dialog h2').textContent") == "Amber wins, 761 to 578"
    assert tab.run("document.querySelector('dialog input').value") == tab.origin + LAST_LINK
