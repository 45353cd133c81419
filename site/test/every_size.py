#!/usr/bin/env python3
"""Measures play in Chromium, with every font from 16 to 24 px, on pages of many sizes."""
import random, sys

sys.dont_write_bytecode = True
from on_screen import load_week, open_site

# Returns a list of what's wrong with the screen.
FAULTS = """(() => {
  const faults = new Set()
  const [wheel, hub] = ['.wheel', '.hub'].map(it => document.querySelector(it))
  const onWheel = (degrees, radius) => new DOMPoint(0, -radius)
    .matrixTransform(wheel.getScreenCTM().rotate(degrees))

  // The ring takes presses from a radius of 80, and is drawn out to 134.
  for (let degrees = 0; degrees < 360; degrees += 10) {
    for (const radius of [80, 90, 111, 132]) {
      const {x, y} = onWheel(degrees, radius)
      if (document.elementFromPoint(x, y)?.closest('button')) faults.add('a button is on the ring')
    }
  }

  if (hub) {
    const box = hub.getBoundingClientRect(), words = document.createRange()
    words.selectNodeContents(hub)
    for (const line of words.getClientRects()) {
      for (const x of [line.left, line.right]) {
        for (const y of [line.top, line.bottom]) {
          const reach = Math.hypot(x - box.x - box.width / 2, y - box.y - box.height / 2)
          if (reach > Math.min(box.width, box.height) / 2) faults.add('words leave the hub')
        }
      }
    }
  }

  return [...faults]
})()"""


def pages(dice):
    """Fonts, each with the smallest page, and with some that are drawn. Most of those are small."""
    for font in range(16, 25):
        yield font, 320, 200
        for _ in range(20):
            yield font, round(320 * 5 ** dice.random()), round(200 * 5 ** dice.random())


def check_every_page(browser, screen):
    wrong = []
    for font, width, height in pages(random.Random(screen)):
        browser.set_font(font)
        browser.resize(width, height)
        if (faults := browser.run(FAULTS)) != []:
            wrong.append((font, width, height, faults))
    assert not wrong, f"{screen}: {len(wrong)} pages, such as {wrong[:3]}"


with open_site() as browser:
    load_week(browser, 36)
    browser.wait_for("Carry on with Sunday")
    browser.click("Carry on with Sunday", then="Look up")
    check_every_page(browser, "ready")
    browser.click("Look up", then="Pick a color")
    check_every_page(browser, "asking")
    browser.press("ArrowRight")
    browser.wait_for("That's it")
    check_every_page(browser, "picked")
    browser.press("Enter", "\r")
    browser.wait_for("° apart")
    check_every_page(browser, "revealed")
