"""Looks for cards that can't be read, in ways that a page test can't.

The cards are measured as soon as they're moved, so call `tab.reduce_motion()` first.
"""
import sys

# The open road's ravines are made of the same sentences as the story's.
RAVINES = [*range(1, 22), *(f"H{number}" for number in range(1, 31))]

# Each card is looked at in every place on the line, of which the spotlight is one.
FAULTS = """async () => {
  const page = document.documentElement, faults = new Set()
  const box = element => element.getBoundingClientRect()
  const textBox = element => {
    const range = new Range()
    range.selectNodeContents(element)
    return range.getBoundingClientRect()
  }

  // These two allow a pixel for rounding.
  const holds = (outer, inner) => outer.left - 1 <= inner.left && inner.right <= outer.right + 1
    && outer.top - 1 <= inner.top && inner.bottom <= outer.bottom + 1
  const overlap = (one, other) => one.left + 1 < other.right && other.left + 1 < one.right
    && one.top + 1 < other.bottom && other.top + 1 < one.bottom

  const cards = [...document.querySelectorAll('.offer')]
  const lit = () => document.querySelector('.offer[aria-current]')
  if (page.scrollWidth > page.clientWidth) faults.add('the page scrolls sideways')
  for (const _ of cards) {
    const line = box(document.querySelector('.line'))
    for (const card of cards) {
      const parts = [...card.querySelectorAll('.words, .mark')], [words, mark] = parts.map(textBox)
      const checks = {
        'is cut off': holds(box(page), box(card)) && holds(line, box(card)),
        'runs into another': cards.every(other => other == card || !overlap(box(card), box(other))),
        'spills over its edge': holds(box(card), words) && holds(box(card), mark),
        'has words under its length': !overlap(words, box(parts[1])),
        'has tiny type': parts.every(part => parseFloat(getComputedStyle(part).fontSize) >= 10),
      }
      for (const fault in checks) if (!checks[fault]) faults.add(`“${card.textContent}” ${fault}`)
    }

    const before = lit()
    document.querySelector('[aria-label="Next card"]').click()
    await null
    while (cards.length > 1 && lit() == before) await new Promise(requestAnimationFrame)
  }
  return [...faults]
}"""


def faults_now(tab, where, windows):
    for width, height in windows:
        tab.resize(width, height)
        if faults := tab.run(FAULTS):
            yield f"{where} at {width}x{height}: {'; '.join(faults)}"


def faults_on_arrival(tab, ravine, windows):
    tab.visit(f"/?ravine={ravine}")
    tab.wait_for("document.querySelector('.offer')")
    tab.click(".stop")
    yield from faults_now(tab, f"ravine {ravine}", windows)


def line_heights(tab, windows):
    for window in windows:
        tab.resize(*window)
        yield tab.run("() => document.querySelector('.line').offsetHeight")


def faults_on_the_way(tab, ravine, windows):
    """Looks on arrival, after a crossing, and when all but one of the cards have been said."""
    yield from faults_on_arrival(tab, ravine, windows)
    at_first = list(line_heights(tab, windows))
    while not tab.run("() => Boolean(document.querySelector('.curtain-call'))"):
        tab.click(".cricket button")
        tab.click(".say")
    yield from faults_now(tab, f"ravine {ravine}, once crossed,", windows)

    # He plays again. Stop is pressed between remarks, so that they aren't taken for a double press.
    tab.click(".choices button:last-child")
    while tab.run("() => document.querySelectorAll('.offer').length") > 1:
        tab.click(".stop")
        tab.click(".say")
    yield from faults_now(tab, f"ravine {ravine}, with one card left,", windows)
    if list(line_heights(tab, windows)) != at_first:
        yield f"ravine {ravine}: saying cards changes the line's height, which moves the buttons"


def report(faults):
    if faults:
        sys.exit("\n".join([f"{len(faults)} windows have faults, such as:", *faults[:10]]))
