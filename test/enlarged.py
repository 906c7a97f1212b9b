#!/usr/bin/env python3
"""The cards are whole at any of the browser's font sizes from 16 to 24 pixels.

Page tests can't change that setting.
"""
import sys

sys.dont_write_bytecode = True
from helpers.card_faults import RAVINES, faults_now, faults_on_arrival, faults_on_the_way, report
from helpers.chromium import open_tab

LARGE_SCREENS = [(1280, 800), (1920, 950)]
SCREENS = [(375, 667), (844, 390), (900, 700), (960, 600), (1024, 600), *LARGE_SCREENS]

TYPE_SIZES = """() => [...document.querySelectorAll('.words')]
  .map(words => parseFloat(getComputedStyle(words).fontSize))"""


def faults_in_growth(tab, ravine, screen):
    tab.visit(f"/?ravine={ravine}")
    tab.resize(*screen)
    smaller = None
    for pixels in range(16, 25):
        tab.set_font_size(pixels)
        sizes = tab.run(TYPE_SIZES)
        if smaller and not all(now > before for now, before in zip(sizes, smaller)):
            yield f"ravine {ravine} at {screen}: some words don't grow with a font of {pixels}"
        smaller = sizes


with open_tab() as tab:
    faults = []
    for ravine in [20, "H25"]:
        for screen in LARGE_SCREENS:
            faults += faults_in_growth(tab, ravine, screen)

    # Every ravine is tried at the largest size, and the smaller ones are dealt out among them.
    tab.reduce_motion()
    for turn, ravine in enumerate(RAVINES):
        tab.set_font_size(24)
        faults += faults_on_arrival(tab, ravine, SCREENS)
        pixels, screen = 16 + turn % 8, SCREENS[turn % len(SCREENS)]
        tab.set_font_size(pixels)
        faults += faults_now(tab, f"ravine {ravine} in a font of {pixels} pixels", [screen])

    # The smallest windows that have the cards under the stage, and beside it, are tried too.
    tab.set_font_size(24)
    for ravine in [20, "H17", 2**63 - 2]:
        faults += faults_on_the_way(tab, ravine, [*SCREENS, (280, 280), (720, 280)])
    report(faults)
