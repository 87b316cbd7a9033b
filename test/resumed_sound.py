#!/usr/bin/env -S python3 -B
"""A race that resumes before any press stores up no notes, and sound comes back after one."""
import json

from chromium import open_tab

RACE = {
    "flicked_at": "2027-01-09T12:00:00.000Z",
    "opponent": "friend",
    "stage": "flicked",
    "flicks": [{"at": {"x": 20000, "y": 10000}, "size": 30}, {"at": {"x": 50000, "y": 10000}, "size": 35}],
}

# A note that's started while sound is barred waits, and rings with all the others once it's allowed.
LISTEN = """
  const notes = [], start = OscillatorNode.prototype.start
  OscillatorNode.prototype.start = function (when) {
    notes.push(this)
    start.call(this, when)
  }"""

with open_tab() as tab:
    tab.call("Page.addScriptToEvaluateOnNewDocument", source=LISTEN)
    tab.visit("/?window=42")
    tab.run(f"localStorage.setItem('derby/42', {json.dumps(json.dumps(RACE))})")
    tab.visit("/?window=42")
    tab.wait_until("document.querySelector('.turn h2').textContent == 'Teal to flick'")
    waiting = tab.run("notes.filter(note => note.context.state != 'running').length")
    assert waiting == 0, f"{waiting} notes of the last race will ring at the next flick"

    # The first Enter shows the aim, and the second flicks.
    for kind in ["keyDown", "keyUp"] * 2:
        tab.call("Input.dispatchKeyEvent", type=kind, key="Enter", code="Enter", windowsVirtualKeyCode=13)
    tab.wait_until("notes.some(note => note.context.state == 'running')")
