#!/usr/bin/env python3
"""Measures play in Chromium, with every font from 16 to 24 px, on pages of many sizes."""
import random

from harness.game import UNSEEN, load, open_site, week_text

# Lists what's wrong with the hub and the words. Those that are in a box that scrolls are cut off.
MISPLACED = """(() => {
  const faults = new Set()
  const [wheel, hub] = ['.wheel', '.hub'].map(it => document.querySelector(it))
  const onWheel = (degrees, radius) => new DOMPoint(0, -radius)
    .matrixTransform(wheel.getScreenCTM().rotate(degrees))

  // The ring takes presses from a radius of 80, and is drawn out to 134.
  for (let degrees = 0; degrees < 360; degrees += 10) {
    for (const radius of [80, 90, 111, 132]) {
      const {x, y} = onWheel(degrees, radius)
      if (document.elementFromPoint(x, y)?.closest('button')) faults.add('a button is on the ring')
    }
  }

  if (hub) {
    const box = hub.getBoundingClientRect(), words = document.createRange()
    words.selectNodeContents(hub)
    for (const line of words.getClientRects()) {
      for (const x of [line.left, line.right]) {
        for (const y of [line.top, line.bottom]) {
          const reach = Math.hypot(x - box.x - box.width / 2, y - box.y - box.height / 2)
          if (reach > Math.min(box.width, box.height) / 2) faults.add('words leave the hub')
        }
      }
    }
  }

  const edge = wheel.getBoundingClientRect()
  for (const words of document.querySelectorAll('.prompt > *, .caption > *, .week li')) {
    let {top, bottom} = words.getBoundingClientRect()
    for (let box = words.parentElement; box.closest('.panel'); box = box.parentElement) {
      if (getComputedStyle(box).overflowY != 'auto' || !box.clientWidth) continue
      top = Math.max(top, box.getBoundingClientRect().top)
      bottom = Math.min(bottom, box.getBoundingClientRect().bottom)
    }
    const clear = edge.height * (160 - 134) / 320
    if (Math.min(bottom, edge.bottom - clear) > Math.max(top, edge.top + clear)) faults.add('words reach the ring')
    if (words.scrollWidth > words.clientWidth + 1) faults.add('words are too wide')
  }

  return [...faults]
})()"""


def pages(dice):
    """Each font, on the smallest page and on some that are drawn. Most of those are small."""
    for font in range(16, 25):
        yield font, 320, 200
        for _ in range(20):
            yield font, round(320 * 5 ** dice.random()), round(200 * 5 ** dice.random())


def check_every_page(browser, screen):
    """A page that scrolls is checked at both ends."""
    wrong = []
    for font, width, height in pages(random.Random(screen)):
        browser.set_font(font)
        browser.resize(width, height)
        faults = browser.run(f"""[...new Set([0, document.documentElement.scrollHeight - innerHeight])]
          .flatMap(top => (scrollTo({{top, behavior: 'instant'}}), [...{UNSEEN}, ...{MISPLACED}]))""")
        if faults != []:
            wrong.append((font, width, height, faults))
    assert not wrong, f"{screen}: {len(wrong)} pages, such as {wrong[:3]}"


def check_words_follow_the_font(browser):
    browser.resize(1600, 1000)
    sizes = {}
    for font in [16, 20, 24]:
        browser.set_font(font)
        sizes[font] = browser.run("['.prompt p', '.hub', '.week'].map(it =>"
                                  " parseFloat(getComputedStyle(document.querySelector(it)).fontSize))")
    assert all(abs(size / font - default / 16) < 0.01 for font in sizes
               for size, default in zip(sizes[font], sizes[16])), sizes


def check_a_question_and_its_answer(browser):
    # Storage is full, so that there's a notice.
    load(browser, {"week": week_text([0] * 36)}, is_full=True)
    browser.wait_for("Carry on with Sunday")
    browser.click("Carry on with Sunday", then="Look up")
    check_every_page(browser, "ready")
    check_words_follow_the_font(browser)
    browser.click("Look up", then="Pick a color")
    check_every_page(browser, "asking")
    browser.press("ArrowRight")
    browser.wait_for("That's it")
    check_every_page(browser, "picked")
    browser.press("Enter", "\r")
    browser.wait_for("° apart")
    browser.wait_for("storage is full")
    check_every_page(browser, "unsaved")

    # This is the longest feedback, which the page only gives by chance.
    browser.run("localStorage.removeItem('filler')")
    browser.click("Next", then="Pick a color")
    browser.press("ArrowRight")
    browser.press("Enter", "\r")
    browser.wait_for("The little squares")
    browser.run("document.querySelector('h2').innerText = `That's like another window`;"
                "document.querySelector('strong').innerText = '180° apart'")
    check_every_page(browser, "revealed")


def check_a_glimpse(browser):
    # With its timers stopped, a glimpse never ends, and nor does a toast.
    load(browser, {"week": week_text([0] * 42)})
    browser.wait_for("Copy my result")
    browser.run("setTimeout = () => 0")
    browser.click("Copy my result", then="Copy my result")
    assert browser.run("/Copied|wouldn't copy/.test(document.body.innerText)")
    browser.click("Start a new week", then="Look up")
    browser.click("Look up", then="Watch the building")
    check_every_page(browser, "watching")


def main():
    with open_site() as browser:
        check_a_question_and_its_answer(browser)
        check_a_glimpse(browser)


if __name__ == "__main__":
    main()
