#!/usr/bin/env -S python3 -B
"""In a high-contrast theme, the buttons are plain to see, and so is which one has the focus."""
import collections

from support.chromium import open_browser, pixels

# These are WCAG's ratios: the enhanced one for words, and the one for a sign of focus.
PLAIN, SIGN_OF_FOCUS = 7, 3

# A ring may be drawn this far outside its button.
MARGIN = 4


def contrast(one, other):
    def luminance(color):
        red, green, blue = [
            it / 3294.6 if it <= 10 else ((it / 255 + 0.055) / 1.055) ** 2.4 for it in color
        ]
        return 0.2126 * red + 0.7152 * green + 0.0722 * blue + 0.05

    return max(luminance(one), luminance(other)) / min(luminance(one), luminance(other))


def picture_of(tab, button):
    tab.run("Promise.allSettled(document.getAnimations().map(it => it.finished))")
    box = tab.run(f"{button}.getBoundingClientRect().toJSON()")
    clip = {
        "x": round(box["x"]) - MARGIN, "width": round(box["width"]) + 2 * MARGIN,
        "y": round(box["y"]) - MARGIN, "height": round(box["height"]) + 2 * MARGIN,
    }
    return pixels(tab.screenshot(clip={**clip, "scale": 1}))


def stands_out(picture):
    """Whether something inside the button's edge is plain against its face."""
    edge = MARGIN + 6
    inside = [pixel for row in picture[edge:-edge] for pixel in row[edge:-edge]]
    face = collections.Counter(inside).most_common(1)[0][0]
    return sum(contrast(pixel, face) >= PLAIN for pixel in inside) >= 15


def faults_of(tab, selector, count):
    buttons = f"document.querySelectorAll({selector!r})"
    tab.wait_for(f"{buttons}.length == {count}")
    for button in [f"{buttons}[{index}]" for index in range(count)]:
        name = tab.run(f"{button}.ariaLabel ?? {button}.textContent")
        tab.run("document.activeElement.blur()")
        resting = picture_of(tab, button)
        tab.run(f"{button}.focus({{focusVisible: true}})")
        focused = picture_of(tab, button)
        if not stands_out(resting) or not stands_out(focused):
            yield f"{name} is hard to see"

        # As much has to change as would draw a line all the way around it.
        pairs = zip(sum(resting, []), sum(focused, []))
        around = 2 * (len(resting) + len(resting[0]) - 4 * MARGIN)
        if sum(contrast(*pair) >= SIGN_OF_FOCUS for pair in pairs) < around:
            yield f"{name} doesn't show its focus"


faults = []
with open_browser() as tab:
    for theme in ["light", "dark"]:
        def look_at(screen, selector, count):
            faults.extend(f"{theme}, {screen}: {it}" for it in faults_of(tab, selector, count))

        tab.resize(440, 400)
        tab.prefer({
            "forced-colors": "active",
            "prefers-color-scheme": theme,
            "prefers-reduced-motion": "reduce",
        })
        tab.open_game()
        for place in ["The Last Lamp", "The Lantern Walk"]:
            tab.choose(place)
            look_at(place, "header button", 5)

        # Every other button lies on the picture too, so these look at all that each screen has.
        tab.resize(320, 560)
        tab.open_game({"five-fingers-walk": {"seed": 5, "moves": [{"refused": 4}] * 15}})
        tab.press("v")
        look_at("the whole crossing, in the dark", "button", 10)
        tab.resize(640, 400)
        tab.offer(2)
        look_at("fallen", "button", 7)
        route = [{"agreed": share} for share in [2, 4, 3, 2, 4, 1, 1, 4, 4, 2, 1]]
        tab.open_game({"five-fingers-last-offer": 8, "five-fingers-under-way/8": {"moves": route}})
        tab.offer(2)
        look_at("the last gate", "footer button", 2)
        tab.send("Page.navigate", url=tab.origin)
        look_at("the title", "button", 1)

assert not faults, "\n".join(faults)
