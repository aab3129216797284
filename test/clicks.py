#!/usr/bin/env -S python3 -B
"""Each click of the left button is one offer, and so is whatever the browser counts as a double."""
import time

from support.chromium import open_browser

# In this window, these are the two places that offer 4, which is refused at this walk's start.
WINDOW, STEP, HAND = (640, 560), (293, 271), (553, 500)
WALK = {"five-fingers-walk": {"seed": 5, "moves": []}}


def set_out(tab):
    tab.resize(*WINDOW)
    tab.open_game(WALK)
    tab.choose("The Lantern Walk")

    # The page drops a press that comes just after one on a control that has gone.
    time.sleep(1)


def click(tab, place, count, at=None, button="left"):
    """`count` is how many clicks in a row the browser takes this to be."""
    for kind in ["mousePressed", "mouseReleased"]:
        tab.send(
            "Input.dispatchMouseEvent", type=kind, x=place[0], y=place[1], button=button,
            clickCount=count, timestamp=at or time.time(),
        )


def drops(tab):
    tab.run("new Promise(requestAnimationFrame)")
    return int(tab.text(".gauge .drops").split()[0])


with open_browser() as tab:
    set_out(tab)
    for button, left in [("right", 15), ("middle", 15), ("left", 14)]:
        click(tab, STEP, 1, button=button)
        assert drops(tab) == left, f"A click of the {button} button left {drops(tab)} drops."

    set_out(tab)
    click(tab, STEP, 1)
    time.sleep(0.4)
    click(tab, STEP, 2)
    assert drops(tab) == 14, f"A double click left {drops(tab)} drops."
    time.sleep(2)
    click(tab, STEP, 1)
    assert drops(tab) == 13, f"A later click left {drops(tab)} drops."

    # People set their own pace for a double click, so no gap is too long for one.
    wrong = []
    for name, place in [("step", STEP), ("hand", HAND)]:
        set_out(tab)
        for gap, count, offers in [
            (0.05, 2, 1), (0.25, 2, 1), (0.5, 2, 1), (1.5, 2, 1), (0.5, 1, 2),
        ]:
            before, began = drops(tab), time.time()
            click(tab, place, 1, began)
            time.sleep(gap)
            click(tab, place, count, began + gap)
            time.sleep(1)
            made = before - drops(tab)
            if made != offers:
                wrong.append(f"two clicks {gap} s apart on a {name} made {made} offers")

    assert not wrong, wrong
