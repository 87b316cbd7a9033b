#!/usr/bin/env -S python3 -B
"""Same window still asks about the last link if the browser wouldn't copy it."""
import json

from chromium import open_tab

FLICKS = [(20000, 10000, 30), (50000, 10000, 35), (30000, 15000, 25), (42000, 8000, 40)]
FINISHED = {
    "flicked_at": "2027-01-09T12:00:00.000Z",
    "opponent": "by_link",
    "stage": "moved_on",
    "length": 2,
    "flicks": [{"at": {"x": x, "y": y}, "size": size} for x, y, size in FLICKS],
}

REFUSE = """
  navigator.clipboard.writeText = () => Promise.reject(new DOMException("", "NotAllowedError"))
  document.execCommand = () => false"""


def click(tab, label):
    tab.run(f"[...document.querySelectorAll('button')].find(it => it.textContent == '{label}').click()")


with open_tab() as tab:
    tab.visit("/?window=42")
    tab.run(f"localStorage.setItem('derby/42', {json.dumps(json.dumps(FINISHED))})")
    tab.visit("/?window=42")
    tab.run(REFUSE)
    click(tab, "Copy link")
    tab.wait_until("document.querySelector('.toast')")
    assert "wouldn’t copy" in tab.run("document.querySelector('.toast').textContent")
    click(tab, "Same window")
    tab.wait_until("true")
    assert "The last link will be lost" in tab.run("document.body.textContent")
