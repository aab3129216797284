#!/usr/bin/env -S python3 -B
"""When the browser's graphics restart, the whole picture comes back by itself."""
import contextlib
import time

from support.chromium import expect_soon, open_browser

# These put the canvases on a GPU, even on a machine that has none. It's slow, so most go without.
ACCELERATED = [
    "--enable-gpu", "--enable-gpu-rasterization", "--ignore-gpu-blocklist", "--use-gl=angle",
    "--use-angle=swiftshader", "--enable-unsafe-swiftshader",
]


@contextlib.contextmanager
def open_still_game(saves={}, size=(440, 400), flags=[]):
    """Nothing drifts with reduced motion, so two pictures of one scene are the very same."""
    with open_browser(*flags) as tab:
        tab.resize(*size)
        tab.prefer({"prefers-reduced-motion": "reduce"})
        tab.open_game(saves)
        yield tab


def settled_picture(tab):
    pictures = [tab.screenshot()]

    def has_settled():
        time.sleep(0.5)
        pictures.append(tab.screenshot())
        return pictures[-1] == pictures[-2]

    expect_soon(has_settled, "the picture has settled")
    return pictures[-1]


def expect_picture_back(tab, what, meanwhile=lambda: None):
    picture, saved = settled_picture(tab), tab.run("({...localStorage})")
    tab.run("""window.graphics = 'up'
        document.querySelector('canvas').oncontextlost = () => graphics = 'lost'
        document.querySelector('canvas').oncontextrestored = () => graphics = 'restored'""")
    tab.send("Browser.crashGpuProcess")
    tab.wait_for("graphics != 'up'")
    meanwhile()
    tab.wait_for("graphics == 'restored'")

    # This is too soon for a leap or a pulse to have been played out again.
    tab.run("new Promise(done => requestAnimationFrame(() => requestAnimationFrame(done)))")
    assert tab.screenshot() == picture, f"The picture didn't come back: {what}"
    assert tab.run("({...localStorage})") == saved, f"A move was counted: {what}"


with open_still_game(flags=ACCELERATED) as tab:
    tab.offer(4, 3)
    expect_picture_back(tab, "after a leap")
    assert tab.run("document.querySelector('canvas').ariaLabel").startswith(
        "You are at step 3, they are at step 2,"
    )
    assert tab.text("header p") == "1 of 4 leaps · try 1"
    tab.offer(1, 4, 2)
    tab.wait_for("document.querySelector('.reckoning')")
    assert tab.text(".reckoning") == "Both at the gate: 10 fingers each, 1 refusal, 1 try."

# Whatever is painted once and kept has to come back, so each of these compares every pixel.
first_leaps = [{"agreed": 3}, {"agreed": 4}]
for light, moves, size in [
    ("lit", [{"agreed": 3}, "retried"] + first_leaps, (440, 400)),
    ("dark and upright", [{"refused": 4}] * 15 + first_leaps, (390, 844)),
]:
    with open_still_game({"five-fingers-walk": {"seed": 5, "moves": moves}}, size) as tab:
        assert tab.text("header p").startswith("2 of 4 leaps")
        expect_picture_back(tab, light)
        tab.press("v")
        expect_picture_back(tab, f"the whole crossing, {light}")

with open_still_game() as tab:
    tab.offer(3)

    def paint_anew():
        for width in [400, 440]:
            tab.resize(width, 400)
            tab.run("new Promise(requestAnimationFrame)")

    expect_picture_back(tab, "resized while the graphics were gone", meanwhile=paint_anew)
    tab.offer(1, 4, 2)
    tab.wait_for("document.querySelector('.reckoning')")
    time.sleep(5)
    expect_picture_back(tab, "at the gate, with the shawl lifted")
