#!/usr/bin/env python3
"""With any font size, each screen works as well as it does with the usual font in a window that's
smaller in proportion. Every button can be scrolled clear, and the bars cover no more."""

import sys

sys.dont_write_bytecode = True
from chromium import FOUR_GIFTS, USUAL_FONT, open_tab

TUESDAY_NIGHT = {"evening": "tuesday"}

# Each has a saved week, and the button that leads on from it.
SCREENS = {
    "the prologue": ("prologue", [], None),
    "the help": ("prologue", [], ".tools button"),
    "a morning": ({"morning": "monday"}, [], None),
    "five people's news": ({"morning": "monday"}, FOUR_GIFTS, None),
    "the cards": ({"morning": "monday"}, FOUR_GIFTS, "[role=tab]:last-of-type"),
    "a night": (TUESDAY_NIGHT, FOUR_GIFTS, None),
    "a call's choices": (TUESDAY_NIGHT, FOUR_GIFTS, ".ask"),
    "starting over": (TUESDAY_NIGHT, FOUR_GIFTS, ".tools button:last-child"),
    "the reunion": ("reunion", FOUR_GIFTS, None),
}

# These are for the usual font, and lie on both sides of each change of layout.
WINDOWS = [(320, 568), (512, 344), (600, 400), (640, 360), (900, 248), (904, 432), (1280, 800)]
FONTS = [12, 16, 20, 24, 32]

SURVEY = """() => {
  const pinned = all(".answer, .thumb-index")
    .filter(bar => ["fixed", "sticky"].includes(getComputedStyle(bar).position));
  const scope = all("dialog[open]").length ? "dialog[open]" : "body";
  return {
    lost: all(`${scope} button`).filter(it => !reach(it)).map(it => it.ariaLabel ?? it.innerText),
    covered: pinned.reduce((sum, bar) => sum + bar.offsetHeight, 0) / innerHeight,
    spills: all("html, dialog[open], .answer").some(it => it.scrollWidth > it.clientWidth),
    dot: all(".contents i").map(it => it.getBoundingClientRect().width / innerWidth)[0] ?? 0,
  };
}"""


def shortcomings(tab, width, height):
    tab.set_window(width, height)
    usual = tab.run(SURVEY)
    for font in FONTS:
        window = (width * font // USUAL_FONT, height * font // USUAL_FONT)
        tab.set_window(*window, font=font)
        found = tab.run(SURVEY)
        where = f"with size {font} in {window}"
        if lost := found["lost"]:
            yield f"{where}, {len(lost)} buttons can't be reached, such as {lost[0]!r}"
        if found["covered"] > usual["covered"] + 0.01:
            yield f"{where}, the bars cover {found['covered']:.0%}, not {usual['covered']:.0%}"
        if found["spills"]:
            yield f"{where}, something runs off the side"
        if found["dot"] < usual["dot"] * 0.95:
            yield f"{where}, the dots haven't grown with the text"


faults = []
with open_tab() as tab:
    # A scroll bar keeps its width whatever the font, which would put the windows out of proportion.
    tab.send("Emulation.setScrollbarsHidden", hidden=True)
    for name, (hour, gifts, button) in SCREENS.items():
        tab.set_window(1280, 800)
        tab.open(hour, felix=gifts)
        if button:
            tab.click(button)
        for window in WINDOWS:
            faults += [f"{name}: {fault}" for fault in shortcomings(tab, *window)]

if faults:
    sys.exit("\n".join(faults))
