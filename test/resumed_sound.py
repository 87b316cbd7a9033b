#!/usr/bin/env -S python3 -B
"""A race that resumes before any press stores up no notes, and sound comes back after one."""
from chromium import open_tab
from glass import resume, run_before_each_page, wait_for
from samples import ONE_HEAT

# A note that's started while sound is barred waits, and rings with all the others once it's allowed.
LISTEN = """
  const notes = [], start = OscillatorNode.prototype.start
  OscillatorNode.prototype.start = function (when) {
    notes.push(this)
    start.call(this, when)
  }"""

with open_tab() as tab:
    run_before_each_page(tab, LISTEN)
    resume(tab, ONE_HEAT, "flicked")
    wait_for(tab, "Teal to flick")
    waiting = tab.run("notes.filter(note => note.context.state != 'running').length")
    assert waiting == 0, f"{waiting} notes of the last race will ring at the next flick"

    # The first Enter shows the aim, and the second flicks.
    for kind in ["keyDown", "keyUp"] * 2:
        tab.call("Input.dispatchKeyEvent", type=kind, key="Enter", code="Enter", windowsVirtualKeyCode=13)
    tab.wait_until("notes.some(note => note.context.state == 'running')")
