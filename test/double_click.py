#!/usr/bin/env -S python3 -B
"""Whatever the browser counts as a double click is one offer, and separate clicks are one each."""
import time

from support.chromium import open_browser

# In this window, that's the step numbered 4 at the start of this walk, where 4 is refused.
WINDOW, STEP = (640, 560), (293, 271)
WALK = {"five-fingers-walk": {"seed": 5, "moves": []}}


def set_out(tab):
    tab.resize(*WINDOW)
    tab.open_game(WALK)
    tab.choose("The Lantern Walk")

    # The page drops a press that comes just after one on a control that has gone.
    time.sleep(1)


def click(tab, place, count):
    """`count` is how many clicks in a row the browser takes this to be."""
    for kind in ["mousePressed", "mouseReleased"]:
        tab.send(
            "Input.dispatchMouseEvent",
            type=kind, x=place[0], y=place[1], button="left", clickCount=count,
        )


def drops(tab):
    tab.run("new Promise(requestAnimationFrame)")
    return int(tab.text(".gauge .drops").split()[0])


with open_browser() as tab:
    set_out(tab)
    click(tab, STEP, 1)
    time.sleep(0.4)
    click(tab, STEP, 2)
    assert drops(tab) == 14, f"A double click left {drops(tab)} drops."
    time.sleep(2)
    click(tab, STEP, 1)
    assert drops(tab) == 13, f"A later click left {drops(tab)} drops."
