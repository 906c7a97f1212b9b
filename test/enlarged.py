#!/usr/bin/env python3
"""The cards are whole at any of the browser's font sizes from 16 to 24 pixels.

Page tests can't change that setting.
"""
import sys

sys.dont_write_bytecode = True
from chromium import open_tab
from reading import faults_on_arrival, report

with open_tab() as tab:
    tab.set_font_size(24)
    faults = [*faults_on_arrival(tab, 20, [(1920, 950), (844, 390)]),
              *faults_on_arrival(tab, "H25", [(844, 390)])]
    report(faults)
