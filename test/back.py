#!/usr/bin/env python3
"""Back gives the kept attempt, even when the browser revives the page as it was left.

Page tests always load the page afresh, so they can't try this.
"""
import sys

sys.dont_write_bytecode = True
from helpers.chromium import open_tab


def shows(selector, text):
    return f"document.querySelector('{selector}')?.textContent.includes('{text}')"


with open_tab() as tab:
    tab.visit("/?ravine=1")
    tab.click(".stop")

    # The same ravine is opened by another link, where he says one lie and is given a hint.
    tab.visit("/")
    tab.click(".say")
    tab.click(".cricket button")
    tab.wait_for(shows(".cricket p", "There are no sheep."))

    # Only a revived page still has the mark that `visit` put on it.
    tab.run("() => { setTimeout(() => history.back()) }")
    tab.wait_for("window.hasBeenLeft")
    tab.wait_for(shows(".tag", "4 ft"))
    tab.wait_for(shows(".offer[aria-current]", "There are exactly 3 trees."))
    tab.wait_for(shows(".cricket p", "Every lie makes your nose longer"))
    tab.click(".offer:not([aria-current])")
    tab.click(".say")
    tab.wait_for(shows(".awards", "The cricket helped"))
