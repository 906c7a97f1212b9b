#!/usr/bin/env python3
"""The picture shows the scene that's judged, going by its pixels.

A thing counts as seen if taking it away plainly changes a good part of the box that it stands in.
So one that's transparent, covered or the color of its background doesn't count.
"""
import re
import sys

sys.dont_write_bytecode = True
from helpers.chromium import open_tab
from helpers.expecting import expect

KINDS = ["crow", "tree", "sheep", "cloud"]
PLAIN_CHANGE = 32  # In red, green or blue, out of 255.
GOOD_PART = 0.2

# The curtains finish opening, and all that sways or flaps holds still.
HOLD_STILL = """() => document.getAnimations().forEach(
  it => it.effect.getComputedTiming().endTime == Infinity ? it.pause() : it.finish())"""

ADD_STYLE = """text => {
  const sheet = new CSSStyleSheet()
  sheet.replaceSync(text)
  document.adoptedStyleSheets.push(sheet)
}"""

# A cloud's box leaves out the string that it hangs by.
CHANGED_PARTS = """async (kind, before, after, plainChange) => {
  const canvases = await Promise.all([before, after].map(async png => {
    const image = Object.assign(new Image(), { src: 'data:image/png;base64,' + png })
    await image.decode()
    const canvas = new OffscreenCanvas(image.width, image.height).getContext('2d')
    canvas.drawImage(image, 0, 0)
    return canvas
  }))
  return [...document.querySelectorAll(kind == 'cloud' ? '.cloud path' : '.' + kind)].map(thing => {
    const { x, y, width, height } = thing.getBoundingClientRect()
    if (width < 1 || height < 1) return 0
    const [one, other] = canvases.map(canvas => canvas.getImageData(x, y, width, height).data)
    let changed = 0
    for (let at = 0; at < one.length; at += 4) {
      changed += [at, at + 1, at + 2].some(i => Math.abs(one[i] - other[i]) >= plainChange)
    }
    return changed / (one.length / 4)
  })
}"""


def count_seen(tab, ravine, style=""):
    tab.visit(f"/?ravine={ravine}")
    tab.run(ADD_STYLE, style)
    return count_seen_now(tab)


def count_seen_now(tab):
    tab.run(HOLD_STILL)
    counts = {}
    before = tab.call("Page.captureScreenshot")["data"]
    for kind in KINDS:
        tab.run(ADD_STYLE, f".{kind} {{ opacity: 0 !important }}")
        after = tab.call("Page.captureScreenshot")["data"]
        tab.run("() => { document.adoptedStyleSheets.pop() }")
        parts = tab.run(CHANGED_PARTS, kind, before, after, PLAIN_CHANGE)
        counts[kind] = sum(part >= GOOD_PART for part in parts)
    return counts


def count_judged(tab):
    """The page tests check that the stage's label gives the scene."""
    label = tab.run("() => document.querySelector('.stage').ariaLabel")
    return {kind: int(re.search(rf"(\d+) {kind}", label)[1]) for kind in KINDS}


with open_tab() as tab:
    first = {"crow": 2, "tree": 3, "sheep": 1, "cloud": 2}
    expect("ravine 1", count_seen(tab, 1), first)

    # One ravine under each of the other skies, and then one that has five of everything.
    for ravine in [7, 10, 16, 20, 408]:
        expect(f"ravine {ravine}", count_seen(tab, ravine), count_judged(tab))

    # H3's first card is sung, and the sheep that it draws has to be seen too.
    before_song = {"crow": 1, "tree": 3, "sheep": 4, "cloud": 2}
    expect("ravine H3", count_seen(tab, "H3"), before_song)
    tab.visit("/?ravine=H3")
    tab.click(".say")
    tab.wait_for("document.querySelector('.bubble.song')")
    expect("after a song, ravine H3", count_seen_now(tab), {**before_song, "sheep": 5})

    # The check itself has to notice each kind go.
    for kind in KINDS:
        seen = count_seen(tab, 1, f".{kind} {{ opacity: 0 }}")
        expect(f"with no {kind} in sight, ravine 1", seen, {**first, kind: 0})
