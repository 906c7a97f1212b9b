#!/usr/bin/env python3
"""He says the card that's lit, and while the line rolls by itself, that's the nearest one.

A page test finishes each transition at once, so it can't see the cards glide. This script keeps
the page's clock, so that a slow machine gets the same answers.
"""
import sys

sys.dont_write_bytecode = True
from chromium import open_tab

# Timers and animations go on only in `pass`, which takes ten milliseconds at a time.
CLOCK = """{
  let now = 0, count = 0
  const timers = new Map(), began = Date.now()
  performance.now = () => now
  Date.now = () => began + now
  window.setTimeout = (run, delay = 0) => (timers.set(++count, { run, at: now + delay }), count)
  window.clearTimeout = id => timers.delete(id)

  const settle = () => new Promise(resolve => {
    const { port1, port2 } = new MessageChannel()
    port1.onmessage = resolve
    port2.postMessage(null)
  })
  const animations = () => document.querySelector('.cards').getAnimations({ subtree: true })
  window.pass = async time => {
    for (const end = now + time; ; now += 10) {
      for (const [id, timer] of [...timers]) if (timer.at <= now && timers.delete(id)) timer.run()
      await settle()
      animations().forEach(it => it.pause())
      if (now >= end) return
      for (const it of animations()) {
        it.currentTime += 10
        if (it.currentTime >= it.effect.getComputedTiming().endTime) it.finish()
      }
    }
  }
}"""

UNTIL_THE_CARDS_MOVE = """async () => {
  const place = () => getComputedStyle(document.querySelector('.offer')).translate
  for (const before = place(); place() == before; ) await pass(10)
}"""

# These are ravine 3's first two cards, and what the transcript makes of each as an opening remark.
SAID_A = ["There are more crows than trees.", "True −1", "1 → 0 ft"]
SAID_B = ["There are more clouds than sheep.", "Lie +5", "1 → 6 ft"]


def begin(tab):
    tab.run("() => { if (location.port) localStorage.clear() }")
    tab.visit("/?ravine=3")
    wait(tab, 0)


def wait(tab, milliseconds):
    tab.run("pass", milliseconds)


def press(tab, key):
    for kind in ["keyDown", "keyUp"]:
        tab.call("Input.dispatchKeyEvent", type=kind, key=key)
    wait(tab, 0)


def transcript(tab):
    return tab.run("""() => [...document.querySelectorAll('.script :is(q, .verdict, .lengths)')]
      .map(part => part.textContent)""")


def expect(what, seen, expected):
    if seen != expected:
        sys.exit(f"{what}: found {seen}, and expected {expected}")


with open_tab() as tab:
    tab.call("Page.enable")
    tab.call("Page.addScriptToEvaluateOnNewDocument", source=CLOCK)
    for screen in [(1280, 800), (375, 667)]:
        tab.resize(*screen)
        for delay, said in [(100, SAID_A), (600, SAID_B)]:
            begin(tab)
            tab.run(UNTIL_THE_CARDS_MOVE)
            wait(tab, delay)
            press(tab, " ")
            expect(f"a press {delay} ms into the glide at {screen}", transcript(tab), said)

        begin(tab)
        press(tab, "ArrowRight")
        press(tab, " ")
        expect(f"a press just after the right arrow at {screen}", transcript(tab), SAID_B)
