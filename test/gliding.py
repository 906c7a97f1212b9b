#!/usr/bin/env python3
"""He says the card that's lit, and while the line rolls by itself, that's the nearest one.

A page test finishes each transition at once, so it can't see the cards glide. This script keeps
the page's clock, so that a slow machine gets the same answers.
"""
import itertools
import sys

sys.dont_write_bytecode = True
from helpers.chromium import open_tab
from helpers.expecting import expect

# Timers and animations go on only in `pass`, which takes ten milliseconds at a time.
CLOCK = """{
  let now = 0, count = 0
  const timers = new Map(), began = Date.now()
  performance.now = () => now
  Date.now = () => began + now
  window.setTimeout = (run, delay = 0) => (timers.set(++count, { run, at: now + delay }), count)
  window.clearTimeout = id => timers.delete(id)

  const settle = () => new Promise(resolve => {
    const { port1, port2 } = new MessageChannel()
    port1.onmessage = resolve
    port2.postMessage(null)
  })
  const animations = () => document.querySelector('.cards').getAnimations({ subtree: true })
  window.pass = async time => {
    for (const end = now + time; ; now += 10) {
      for (const [id, timer] of [...timers]) if (timer.at <= now && timers.delete(id)) timer.run()
      await settle()
      animations().forEach(it => it.pause())
      if (now >= end) return
      for (const it of animations()) {
        it.currentTime += 10
        if (it.currentTime >= it.effect.getComputedTiming().endTime) it.finish()
      }
    }
  }
}"""

UNTIL_THE_CARDS_MOVE = """async () => {
  const place = () => getComputedStyle(document.querySelector('.offer')).translate
  for (const before = place(); place() == before; ) await pass(10)
}"""

# A card's place is the middle of its top, since it swells from there.
PLACE = """card => {
  const box = card.getBoundingClientRect()
  return [box.x + box.width / 2 + scrollX, box.y + scrollY]
}"""

# Every ten milliseconds: the card that's marked as lit, those that have the gold ring, the one
# that's nearest to the spotlight's place, and how far from it that one is.
WATCH = """async (time, [x, y]) => {
  const sights = [], place = """ + PLACE + """
  for (let passed = 0; passed < time; passed += 10) {
    const cards = [...document.querySelectorAll('.offer')]
    const words = card => card.querySelector('.words').textContent
    const distance = card => Math.hypot(place(card)[0] - x, place(card)[1] - y)
    const nearest = cards.toSorted((one, other) => distance(one) - distance(other))[0]
    sights.push({
      lit: words(cards.find(card => card.ariaCurrent)),
      ringed: cards.filter(card => getComputedStyle(card).boxShadow.endsWith(' 3px')).map(words),
      nearest: words(nearest),
      distance: distance(nearest),
    })
    await pass(10)
  }
  return sights
}"""

# These are ravine 3's cards, in order.
A = "There are more crows than trees."
B = "There are more clouds than sheep."
C = "There are exactly 3 sheep."
D = "The crows and trees are equal in number."
E = "There is exactly 1 cloud."

SAID_A = [A, "True −1", "1 → 0 ft"]
SAID_B = [B, "Lie +5", "1 → 6 ft"]


def begin(tab, ravine=3):
    tab.run("() => { if (location.port) localStorage.clear() }")
    tab.visit(f"/?ravine={ravine}")
    wait(tab, 0)


def wait(tab, milliseconds):
    tab.run("pass", milliseconds)


def press(tab, key):
    for kind in ["keyDown", "keyUp"]:
        tab.call("Input.dispatchKeyEvent", type=kind, key=key)
    wait(tab, 0)


def transcript(tab):
    return tab.run("""() => [...document.querySelectorAll('.script :is(q, .verdict, .lengths)')]
      .map(part => part.textContent)""")


def spotlight_place(tab):
    """The cards have to be at rest."""
    return tab.run(f"() => ({PLACE})(document.querySelector('.offer[aria-current]'))")


def lengths_of_runs(values):
    return [(value, 10 * len(list(run))) for value, run in itertools.groupby(values)]


def check_rolling(tab, what, leeway):
    """Watches a line that has just been drawn, until it has rolled on twice."""
    wait(tab, 1000)
    sights = tab.run(WATCH, 7000, spotlight_place(tab))
    astray = lengths_of_runs(sight["lit"] != sight["nearest"] for sight in sights)
    expect(f"{what}, the milliseconds for which the lit card wasn't the nearest",
           [time for is_astray, time in astray if is_astray and time > leeway], [])
    expect(f"{what}, the moments when the ring wasn't on the lit card",
           sum(sight["ringed"] != [sight["lit"]] for sight in sights), 0)
    turns = lengths_of_runs(sight["lit"] for sight in sights)
    expect(f"{what}, the length of each turn", [round(time, -2) for _, time in turns],
           [2500, 3500, 1000])
    return sights


def check_move(tab, key, delay, card):
    """After a move in mid-glide, `card` is lit at once, comes to the spotlight, and is said."""
    what = f"after “{key}”, {delay} ms into the glide"
    begin(tab)
    wait(tab, 1000)
    place = spotlight_place(tab)
    press(tab, " ")
    tab.run(UNTIL_THE_CARDS_MOVE)
    wait(tab, delay)
    press(tab, key)
    sights = tab.run(WATCH, 1000, place)
    expect(f"{what}, the lit cards", {sight["lit"] for sight in sights}, {card})
    expect(f"{what}, the card at rest", (sights[-1]["nearest"], round(sights[-1]["distance"])),
           (card, 0))

    # A line with more or fewer cards is drawn afresh, and so has no gliding to do.
    if key in [" ", "z", "r"]:
        expect(f"{what}, the nearest cards", {sight["nearest"] for sight in sights}, {card})
    press(tab, " ")
    expect(f"{what}, the card that's said", transcript(tab)[-3], card)


def check_dialog(tab):
    """A dialog that opens early in a glide brings the lit card back, to have its full time anew."""
    begin(tab)
    wait(tab, 1000)
    place = spotlight_place(tab)
    tab.run(UNTIL_THE_CARDS_MOVE)
    wait(tab, 100)
    tab.click('[aria-label="How to play"]')
    wait(tab, 5000)
    tab.click('[aria-label="Close"]')
    wait(tab, 0)
    sights = tab.run(WATCH, 4010, place)
    expect("as the dialog closes, the card at rest",
           (sights[0]["nearest"], round(sights[0]["distance"])), (A, 0))
    expect("0, 3 and 4 seconds after the dialog, the lit cards",
           [sights[time // 10]["lit"] for time in [0, 3000, 4000]], [A, A, B])


with open_tab() as tab:
    tab.call("Page.enable")
    tab.call("Page.addScriptToEvaluateOnNewDocument", source=CLOCK)
    for screen in [(1280, 800), (375, 667)]:
        tab.resize(*screen)
        for delay, said in [(100, SAID_A), (600, SAID_B)]:
            begin(tab)
            tab.run(UNTIL_THE_CARDS_MOVE)
            wait(tab, delay)
            press(tab, " ")
            expect(f"a press {delay} ms into the glide at {screen}", transcript(tab), said)

        begin(tab)
        press(tab, "ArrowRight")
        press(tab, " ")
        expect(f"a press just after the right arrow at {screen}", transcript(tab), SAID_B)

        # These have three cards, six and seven.
        for ravine in [1, 12, "H25"]:
            begin(tab, ravine)
            check_rolling(tab, f"on ravine {ravine} at {screen}", leeway=100)

        begin(tab, 1)
        press(tab, " ")
        check_rolling(tab, f"with two cards left at {screen}", leeway=100)

    # He has said A, and the line is rolling on from B to C.
    tab.resize(1280, 800)
    for key, before_halfway, after_halfway in [
        ("ArrowRight", C, D), ("ArrowLeft", E, B), ("s", B, C),
        (" ", C, D), ("z", A, A), ("r", A, A),
    ]:
        check_move(tab, key, 100, before_halfway)
        check_move(tab, key, 400, after_halfway)

    check_dialog(tab)

    tab.reduce_motion()
    begin(tab)
    sights = check_rolling(tab, "with reduced motion", leeway=0)
    expect("with reduced motion, the lit card's distances from the spotlight",
           {round(sight["distance"]) for sight in sights}, {0})
