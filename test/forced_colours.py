#!/usr/bin/env python3
"""Reads the page's marks from its pixels, with forced colours."""

import re
import sys

sys.dont_write_bytecode = True
from chromium import open_tab

# For each match, whether its middle, its top and its corner stand out from the page.
INK = """async (png, selector) => {
  const bytes = Uint8Array.from(atob(png), it => it.charCodeAt(0));
  const picture = await createImageBitmap(new Blob([bytes]));
  const pen = new OffscreenCanvas(picture.width, picture.height).getContext("2d");
  pen.drawImage(picture, 0, 0);
  const green = (x, y) => pen.getImageData(Math.round(x), Math.round(y), 1, 1).data[1];
  const isInk = ([x, y]) => Math.abs(green(x, y) - green(0, 0)) > 128;
  return all(selector).map(element => {
    const {x, y, width, height} = element.getBoundingClientRect();
    const middle = x + width / 2 - .5;
    return [[middle, y + height / 2 - .5], [middle, y], [x, y]].map(isInk);
  });
}"""
DOT, SQUARE, DASH = [True, True, False], [False, True, True], [True, False, False]


def ink(tab, selector):
    tab.run("() => document.getAnimations().forEach(it => it.finish())")
    return tab.run(INK, tab.send("Page.captureScreenshot")["data"], selector)


def set_colours(tab, forced, scheme):
    features = {"forced-colors": forced, "prefers-color-scheme": scheme}
    tab.send(
        "Emulation.setEmulatedMedia",
        features=[{"name": name, "value": value} for name, value in features.items()],
    )


def read_the_marks_and_slots(tab, scheme):
    set_colours(tab, "active", scheme)
    tab.open({"morning": "monday"})
    tab.click("#part-drove button")
    assert ink(tab, "[aria-label^='1971,'] i") == [DOT, DOT, DOT]
    assert ink(tab, "[aria-label^='1976,'] i") == [DOT, DOT, DASH]
    assert ink(tab, "[aria-label^='1980,'] i") == [SQUARE, DASH, DASH]
    assert [middle for middle, _, _ in ink(tab, ".slots i")] == [True, False, False]
    assert all(corner for _, _, corner in ink(tab, ".slots i"))
    tab.click(".tools button")
    legend = "years, dots are parts that they could take, and squares have been given away."
    assert legend in tab.texts(".help")[0]


# Labels every element that has a background and no content, whatever it's for.
LABEL_SWATCHES = """() => all("body :empty:not(svg *)")
  .filter(it => it.checkVisibility() && getComputedStyle(it).backgroundColor != "rgba(0, 0, 0, 0)")
  .map(it => it.dataset.swatch = it.outerHTML)"""

BACKGROUNDS = "it => all(it).map(each => getComputedStyle(each).backgroundColor)"

# The page's instructions may call something by its colour only where it keeps that colour.
COLOUR_WORDS = r"\b(gold|yellow|blue|red|green|grey|black(?! sheep)|white|dark|pale|bright)\b"
CALLED = {"gold": ".contents .open", "blue": ".contents .taken", "dark": ".burden"}


def losses(tab, scheme, button):
    """Says what forced colours take from the screen that a button leads to."""
    set_colours(tab, "none", scheme)
    tab.open({"morning": "monday"}, felix=["drove", "bowled"])
    tab.click(button)
    swatches = tab.run(LABEL_SWATCHES)
    usual = {word: tab.run(BACKGROUNDS, selector) for word, selector in CALLED.items()}

    set_colours(tab, "active", scheme)
    for word in re.findall(COLOUR_WORDS, " ".join(tab.texts(".help, .aside")).lower()):
        if word not in CALLED or tab.run(BACKGROUNDS, CALLED[word]) != usual[word]:
            yield f"the page calls something {word}, which it isn't"
    if not tab.texts("dialog[open]"):
        for swatch, points in zip(swatches, ink(tab, "[data-swatch]"), strict=True):
            if not any(points):
                yield f"{swatch} is blank"


with open_tab() as tab:
    tab.set_window(1280, 800)
    for scheme in ["light", "dark"]:
        screens = ["[role=tab]", "[role=tab]:last-of-type", ".tools button"]
        lost = {loss for button in screens for loss in losses(tab, scheme, button)}
        assert not lost, "\n".join(sorted(lost))
        read_the_marks_and_slots(tab, scheme)
