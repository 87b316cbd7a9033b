#!/usr/bin/env -S python3 -B
"""After the browser's graphics restart, the glass looks as it did, and flicks land at their aim.

Run it as `stet build && SITE=site/tmp/site slow/graphics_restart.py`.
"""
import pathlib
import sys

sys.path.insert(0, str(pathlib.Path(__file__).parents[1] / "test"))
from chromium import open_tab
from glass import choose, click, kept_flicks, open_window, picture, wait_for
from samples import ONE_HEAT

ON_THE_GPU = ["--enable-gpu", "--use-angle=swiftshader", "--enable-unsafe-swiftshader",
              "--ignore-gpu-blocklist", "--enable-gpu-rasterization"]


def restart_graphics(tab):
    tab.run("window.isBack = false; glass.addEventListener('contextrestored', () => isBack = true)")
    tab.call("Browser.crashGpuProcess")
    tab.wait_until("isBack")


def pause(tab, seconds):
    tab.run(f"new Promise(done => setTimeout(done, {seconds * 1000}))")


def play_through_restarts(tab):
    before = picture(tab)
    restart_graphics(tab)
    assert picture(tab) == before, "the glass has changed"
    click(tab, 300, 290)
    assert kept_flicks(tab) is None

    for x, y, size in ONE_HEAT.flicks:
        pause(tab, 0.5)
        choose(tab, ".size input", size, "input")
        click(tab, x, y)
    assert kept_flicks(tab) == ONE_HEAT.flicks, kept_flicks(tab)

    restart_graphics(tab)
    wait_for(tab, "Teal to flick")
    assert tab.run("[...document.querySelectorAll('.points')].map(it => it.textContent)") == ["106", "0"]
    after_race = picture(tab)
    tab.visit("/?window=42")
    assert picture(tab) == after_race, "the glass isn't as a reload shows it"


# A browser gives up its GPU at the third crash, so each screen has its own.
for screen in [(390, 844, 3), (1280, 800, 2)]:
    with open_tab(*ON_THE_GPU) as tab:
        open_window(tab, *screen)
        play_through_restarts(tab)
