#!/usr/bin/env -S python3 -B
"""A link with all twelve flicks is kept whole, and one that goes on for 60 KB is refused."""
import time

from chromium import open_tab
from glass import kept_flicks, text_of
from samples import TWENTIES

LAST_LINK = "/?window=2&flicks=" + "-".join(f"{x}00.{y}00.{size}" for x, y, size in TWENTIES.flicks)


def open_link(tab, link):
    start = time.monotonic()
    tab.visit(link)
    print(f"A link of {len(link)} bytes opened in {time.monotonic() - start:.2f} s.")
    assert tab.run("location.search") == "?window=2"


with open_tab() as tab:
    open_link(tab, LAST_LINK + "-20000.10000.5" * 4300)
    assert "damaged" in text_of(tab, ".toast")
    assert kept_flicks(tab, window=2) is None

    open_link(tab, LAST_LINK)
    assert kept_flicks(tab, window=2) == TWENTIES.flicks
    assert text_of(tab, ".heat") == "Heat 6 of 6"
    tab.wait_until("document.querySelector('dialog h2')")
    assert text_of(tab, "dialog h2") == "Amber wins, 761 to 578"
    assert tab.run("document.querySelector('dialog input').value") == tab.origin + LAST_LINK
