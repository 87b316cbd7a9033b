#!/usr/bin/env -S python3 -B
"""After the browser's graphics restart, the glass looks as it did, and flicks land at their aim.

Run it as `stet build && SITE=site/tmp/site slow/graphics_restart.py`.
"""
import pathlib
import sys

sys.path.insert(0, str(pathlib.Path(__file__).parents[1] / "test"))
from chromium import open_tab
from glass import CHOOSE, KEPT_FLICKS, click, open_window, picture

ON_THE_GPU = ["--enable-gpu", "--use-angle=swiftshader", "--enable-unsafe-swiftshader",
              "--ignore-gpu-blocklist", "--enable-gpu-rasterization"]


def restart_graphics(tab):
    tab.run("window.isBack = false; glass.addEventListener('contextrestored', () => isBack = true)")
    tab.call("Browser.crashGpuProcess")
    tab.wait_until("isBack")


def pause(tab, seconds):
    tab.run(f"new Promise(done => setTimeout(done, {seconds * 1000}))")


def play_through_restarts(tab):
    before = picture(tab)
    restart_graphics(tab)
    assert picture(tab) == before, "the glass has changed"
    click(tab, 300, 290)
    assert tab.run(KEPT_FLICKS) == []

    for x, size in [(200, 30), (500, 35)]:
        pause(tab, 0.5)
        tab.run(f"({CHOOSE})('.size input', {size}, 'input')")
        click(tab, x, 100)
    flicks = [(round(it["at"]["x"] / 100), round(it["at"]["y"] / 100), it["size"]) for it in tab.run(KEPT_FLICKS)]
    assert flicks == [(200, 100, 30), (500, 100, 35)], flicks

    restart_graphics(tab)
    tab.wait_until("document.querySelector('.turn h2').textContent == 'Teal to flick'")
    assert tab.run("[...document.querySelectorAll('.points')].map(it => it.textContent)") == ["106", "0"]
    after_race = picture(tab)
    tab.visit("/?window=42")
    assert picture(tab) == after_race, "the glass isn't as a reload shows it"


# A browser gives up its GPU at the third crash, so each screen has its own.
for screen in [(390, 844, 3), (1280, 800, 2)]:
    with open_tab(*ON_THE_GPU) as tab:
        open_window(tab, *screen)
        play_through_restarts(tab)
