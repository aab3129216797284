#!/usr/bin/env -S python3 -B
"""When the browser's graphics restart, the whole picture comes back by itself."""
import contextlib
import time

from support.chromium import expect_soon, open_browser

# These give the canvases a GPU to lose, even on a machine that has none.
ACCELERATED = [
    "--enable-gpu", "--enable-gpu-rasterization", "--ignore-gpu-blocklist", "--use-gl=angle",
    "--use-angle=swiftshader", "--enable-unsafe-swiftshader",
]


@contextlib.contextmanager
def open_still_game(saves={}, size=(640, 560)):
    """Nothing drifts with reduced motion, so two pictures of one scene are the very same."""
    with open_browser(*ACCELERATED) as tab:
        tab.resize(*size)
        tab.prefer({"prefers-reduced-motion": "reduce"})
        tab.open_game(saves)
        yield tab


def settled_picture(tab):
    pictures = [tab.screenshot()]

    def has_settled():
        time.sleep(0.5)
        pictures.append(tab.screenshot())
        return pictures[-1] == pictures[-2]

    expect_soon(has_settled, "the picture has settled")
    return pictures[-1]


def restart_graphics(tab):
    tab.run("""window.isRestored = false
        document.querySelector('canvas').oncontextrestored = () => isRestored = true""")
    tab.send("Browser.crashGpuProcess")
    tab.wait_for("isRestored")


def expect_picture_back(tab, what):
    picture, saved = settled_picture(tab), tab.run("({...localStorage})")
    restart_graphics(tab)

    # This is too soon for a leap or a pulse to have been played out again.
    tab.run("new Promise(done => requestAnimationFrame(() => requestAnimationFrame(done)))")
    assert tab.screenshot() == picture, f"The picture didn't come back: {what}"
    assert tab.run("({...localStorage})") == saved, f"A move was counted: {what}"


with open_still_game() as tab:
    tab.offer(4, 3)
    expect_picture_back(tab, "after a leap")
    assert tab.run("document.querySelector('canvas').ariaLabel").startswith(
        "You are at step 3, they are at step 2,"
    )
    assert tab.text("header p") == "1 of 4 leaps · try 1"
    tab.offer(1, 4, 2)
    tab.wait_for("document.querySelector('.reckoning')")
    assert tab.text(".reckoning") == "Both at the gate: 10 fingers each, 1 refusal, 1 try."
