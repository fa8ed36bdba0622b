#!/usr/bin/env python3
"""Plays with a large font in the browser's settings."""

import sys

sys.dont_write_bytecode = True
from chromium import FOUR_GIFTS, open_tab

MONDAY = {"morning": "monday"}
TURN_AWAY, WELCOME = ".answer-buttons button", ".answer-buttons .primary"
YEAR, BED, THINK_AGAIN = ".year-button", ".diary .primary", ".diary button:not(.primary)"


def can_reach(tab, selector):
    return tab.run("it => all(it).map(reach)", selector)


def scrolls_sideways(tab):
    return tab.run("() => all('html')[0].scrollWidth > all('html')[0].clientWidth")


def play_a_week_by_mouse(tab):
    tab.set_window(1024, 700, font=32)
    tab.open()
    tab.click(BED)
    assert can_reach(tab, ".gift") == [True] * 23
    assert can_reach(tab, f"{YEAR}, .answer-buttons button") == [True] * 3
    assert not scrolls_sideways(tab)
    for year in [1968, 1963]:
        tab.click(YEAR)
        assert tab.texts("cite")[0] == f"— Felix, born {year}"

    for part in ["broke_window", "drove", "cooked"]:
        tab.click(f"#part-{part} button")
    for button in [WELCOME, BED, TURN_AWAY, "#part-drove button"]:
        tab.click(button)
    choice = tab.texts(".choice .what").index("the one who held the baby")
    tab.click(f"li:nth-child({choice + 1}) > .choice")
    for button in [BED, TURN_AWAY] * 4 + [BED]:
        tab.click(button)
    assert tab.texts(".guest .name") == ["Ruth", "Danny", "Josie", "Kit", "Felix"]
    assert tab.texts(".retold .role") == [
        "the one who broke the window", "the one who held the baby", "the one who cooked",
    ]


def use_the_album_above_a_tall_bar(tab):
    tab.set_window(1280, 720, font=32)
    tab.open(MONDAY)
    for part in FOUR_GIFTS:
        tab.click(f"#part-{part} button")
    assert can_reach(tab, ".news li") == [True] * 5

    tab.run("() => all('.story')[0].focus()")
    assert len(tab.texts(".gift")) == 17
    for index in range(17):
        tab.press_tab()
        assert tab.run("() => all('.gift').indexOf(document.activeElement)") == index
        assert tab.is_clear(":focus"), index

    tab.set_window(960, 900, font=24)
    tab.click(YEAR)
    assert tab.texts("cite")[0] == "— Felix, born 1968"


# With this font, these windows are narrower than any phone is with the usual one.
def open_on_the_photograph_in_a_narrow_window(tab):
    for width in [320, 360, 500, 620]:
        for height in [568, 720, 900, 1040]:
            tab.set_window(width, height, font=32)
            tab.open({"evening": "monday"}, felix=FOUR_GIFTS)
            tab.click(THINK_AGAIN)
            top, bar = tab.run(
                "() => all('.portrait, .answer').map(it => it.getBoundingClientRect().y)"
            )
            assert 0 < top < min(height, bar) - 80, (width, height)


with open_tab() as tab:
    play_a_week_by_mouse(tab)
    use_the_album_above_a_tall_bar(tab)
    open_on_the_photograph_in_a_narrow_window(tab)
