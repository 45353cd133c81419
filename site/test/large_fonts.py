#!/usr/bin/env python3
"""Plays with a larger font in the browser's settings, which a page test can't set."""
import concurrent.futures, json, math, sys, time

sys.dont_write_bytecode = True
from on_screen import load_week, open_site


# Lists what a player can't see well enough.
UNSEEN = """(() => {
  const faults = new Set(), page = document.documentElement
  const look = (name, least, part, points) => {
    const [left, right] = [Math.min, Math.max].map(pick => pick(...points.map(it => it.x)))
    if (right - left < least) faults.add(`${name} is too small`)
    for (const {x, y} of points) {
      if (x < 0 || y < 0 || x > page.clientWidth || y > page.clientHeight) faults.add(`${name} is out of view`)
      else if (!document.elementFromPoint(x, y)?.closest(part)) faults.add(`${name} is covered`)
    }
  }

  const windows = document.querySelectorAll('.dark-glass, .light')
  if (windows.length != 42) faults.add('windows are missing')
  for (const pane of windows) {
    const {left, right, top, bottom} = pane.getBoundingClientRect()
    look('a window', 12, '.building', [left, right].flatMap(x => [{x, y: top}, {x, y: bottom}]))
  }

  const ring = document.querySelector('.wheel').getScreenCTM()
  look('the wheel', 100, '.controls', Array.from({length: 24}, (_, step) =>
    new DOMPoint(0, -134).matrixTransform(ring.rotate(15 * step))))
  return [...faults]
})()"""


def saved_picks(browser):
    return [answer["picked"] for answer in json.loads(browser.run("localStorage.week"))["answers"]]


def press_wheel(browser, degrees, radius=111):
    """Presses with the mouse, at an angle from the top and a radius in the drawing's units."""
    x, y = radius * math.sin(math.radians(degrees)), -radius * math.cos(math.radians(degrees))
    point = browser.run(f"new DOMPoint({x}, {y}).matrixTransform("
                        "document.querySelector('.picker').getScreenCTM()).toJSON()")
    for step in ["mousePressed", "mouseReleased"]:
        browser.call("Input.dispatchMouseEvent", type=step, x=point["x"], y=point["y"],
                     clickCount=1, button="left")
    # The page ignores a press that comes right after another.
    time.sleep(0.6)


def check_changing_the_pick(browser, font, width, height):
    """Each of twelve places is pressed right after its opposite."""
    browser.set_font(font)
    browser.resize(width, height)
    load_week(browser, 1)
    browser.wait_for("Carry on with Monday")
    browser.click("Carry on with Monday", then="Look up")
    browser.click("Look up", then="What color was that window?")
    turn = browser.run("document.querySelector('.ring').transform.baseVal[0].angle")
    for start in range(0, 180, 30):
        for degrees in [start, start + 180, start]:
            press_wheel(browser, degrees)
            assert len(saved_picks(browser)) == 1, (font, width, height, degrees)
            pick = int(browser.run("document.querySelector('.picker').ariaValueNow"))
            assert abs((pick + turn - degrees + 180) % 360 - 180) <= 2, (pick, turn, degrees)
    press_wheel(browser, 0, radius=0)
    assert saved_picks(browser) == [0, pick]


def check_a_glimpse_can_be_seen(browser, width, height):
    """The first screen is scrolled to its end, as it may be to reach its button."""
    browser.resize(width, height)
    for font in [20, 24]:
        browser.set_font(font)
        load_week(browser, 36)
        browser.wait_for("Carry on with Sunday")
        browser.run("scrollTo({top: 9999, behavior: 'instant'})")
        browser.click("Carry on with Sunday", then="Look up")
        # This notes each different thing that a frame shows.
        browser.run(f"""seen = new Set(); (function watch() {{
          const count = it => document.querySelectorAll(it).length
          seen.add([`${{count('.light')}} lit, ${{count('.outline')}} outlined`, ...{UNSEEN}].join())
          requestAnimationFrame(watch)
        }})()""")
        browser.click("Look up", then="What color was that window?")
        browser.press("ArrowRight")
        browser.wait_for("That's it")
        browser.press("Enter", "\r")
        browser.wait_for("° apart")
        seen = browser.run("[...seen]")
        assert seen == ["0 lit, 0 outlined", "8 lit, 0 outlined", "0 lit, 1 outlined",
                        "1 lit, 1 outlined", "8 lit, 1 outlined"], (font, width, height, seen)


def run(check, *page):
    with open_site() as browser:
        check(browser, *page)


def main():
    with concurrent.futures.ThreadPoolExecutor(4) as pool:
        jobs = [pool.submit(run, check_changing_the_pick, *page)
                for page in [(24, 853, 390), (20, 844, 320), (24, 844, 320)]]
        jobs += [pool.submit(run, check_a_glimpse_can_be_seen, *page)
                 for page in [(640, 600), (683, 650), (600, 530), (844, 320), (320, 200)]]
        for job in jobs:
            job.result()


if __name__ == "__main__":
    main()
