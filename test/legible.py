#!/usr/bin/env python3
"""Every card shows all of its words and its length, in any window of 280 pixels or more each way.

Page tests can't tell how large the type is, and have no scroll bar to take up room.
"""
import random
import sys

sys.dont_write_bytecode = True
from helpers.card_faults import RAVINES, faults_on_arrival, faults_on_the_way, report
from helpers.chromium import open_tab

# These are the smallest windows, and those on either side of a change of layout.
EDGES = [(280, 280), (281, 280), (280, 900), (479, 280), (480, 280), (480, 479), (501, 500),
         (899, 501), (900, 500), (900, 501), (2560, 280)]

with open_tab() as tab:
    tab.reduce_motion()
    draw = random.Random(1)
    faults = []
    for ravine in RAVINES:
        drawn = [(draw.randint(280, most), draw.randint(280, most)) for most in [500, 1000, 2000]]
        faults += faults_on_arrival(tab, ravine, draw.sample(EDGES, 3) + drawn)

    # These have a tall card, the widest result, the longest evidence and the longest title.
    for ravine in [18, 20, "H17", 2**63 - 2]:
        faults += faults_on_the_way(tab, ravine, EDGES)
    report(faults)
