#!/usr/bin/env -S python3 -B
"""Same window still asks about the last link if the browser wouldn't copy it."""
from chromium import open_tab
from glass import press_button, resume, text_of
from samples import SHORT

REFUSE = """
  navigator.clipboard.writeText = () => Promise.reject(new DOMException("", "NotAllowedError"))
  document.execCommand = () => false"""

with open_tab() as tab:
    resume(tab, SHORT, "moved_on", opponent="by_link")
    tab.run(REFUSE)
    press_button(tab, "Copy link")
    tab.wait_until("document.querySelector('.toast')")
    assert "wouldn’t copy" in text_of(tab, ".toast")
    press_button(tab, "Same window")
    tab.wait_until("true")
    assert "The last link will be lost" in text_of(tab, "body")
