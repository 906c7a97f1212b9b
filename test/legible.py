#!/usr/bin/env python3
"""Every card shows all of its words and its length, in any window of 280 pixels or more each way.

Page tests can't tell how large the type is, and would take too long over this many windows.
"""
import random
import sys

sys.dont_write_bytecode = True
from chromium import open_tab

RAVINES = [*range(1, 22), 1883, *(f"H{number}" for number in range(1, 31))]

# These are the smallest windows, and those on either side of a change of layout.
EDGES = [(280, 280), (281, 280), (280, 900), (479, 280), (480, 280), (480, 479), (501, 500),
         (899, 501), (900, 500), (900, 501), (2560, 280)]

# Each card is looked at in every place on the line, of which the spotlight is one.
FAULTS = """async () => {
  const page = document.documentElement, faults = new Set()
  const box = element => element.getBoundingClientRect()
  const textBox = element => {
    const range = new Range()
    range.selectNodeContents(element)
    return range.getBoundingClientRect()
  }

  // These two allow a pixel for rounding.
  const holds = (outer, inner) => outer.left - 1 <= inner.left && inner.right <= outer.right + 1
    && outer.top - 1 <= inner.top && inner.bottom <= outer.bottom + 1
  const overlap = (one, other) => one.left + 1 < other.right && other.left + 1 < one.right
    && one.top + 1 < other.bottom && other.top + 1 < one.bottom

  const cards = [...document.querySelectorAll('.offer')]
  const lit = () => document.querySelector('.offer[aria-current]')
  if (cards.length == 0) return ['there are no cards']
  for (const _ of cards) {
    if (page.scrollWidth > page.clientWidth) faults.add('the page scrolls sideways')
    const line = box(document.querySelector('.line'))
    for (const card of cards) {
      const parts = [...card.querySelectorAll('.words, .mark')], [words, mark] = parts.map(textBox)
      const checks = {
        'is cut off': holds(box(page), box(card)) && holds(line, box(card)),
        'runs into another': cards.every(other => other == card || !overlap(box(card), box(other))),
        'spills over its edge': holds(box(card), words) && holds(box(card), mark),
        'has words under its length': !overlap(words, box(parts[1])),
        'has tiny type': parts.every(part => parseFloat(getComputedStyle(part).fontSize) >= 10),
      }
      for (const fault in checks) if (!checks[fault]) faults.add(`“${card.textContent}” ${fault}`)
    }

    const before = lit()
    document.querySelector('[aria-label="Next card"]').click()
    await null
    while (lit() == before) await new Promise(requestAnimationFrame)
  }
  return [...faults]
}"""


def faults_in(tab, ravine, windows):
    tab.visit(f"/?ravine={ravine}")
    tab.run("() => document.querySelector('.stop').click()")
    for width, height in windows:
        tab.resize(width, height)
        if faults := tab.run(FAULTS):
            yield f"ravine {ravine} at {width}x{height}: {'; '.join(faults)}"


with open_tab() as tab:
    tab.call("Emulation.setEmulatedMedia",
             features=[{"name": "prefers-reduced-motion", "value": "reduce"}])
    draw = random.Random(1)
    faults = []
    for ravine in RAVINES:
        drawn = [(draw.randint(280, most), draw.randint(280, most)) for most in [500, 1000, 2000]]
        faults += faults_in(tab, ravine, draw.sample(EDGES, 3) + drawn)
    faults += faults_in(tab, "H25", EDGES)
    if faults:
        sys.exit("\n".join([f"{len(faults)} windows have faults, such as:", *faults[:10]]))
