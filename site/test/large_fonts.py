#!/usr/bin/env python3
"""Plays with a larger font in the browser's settings, which a page test can't set."""
import json, math, time

from harness.game import UNSEEN, load_week, run_side_by_side


def saved_picks(browser):
    return [answer["picked"] for answer in json.loads(browser.run("localStorage.week"))["answers"]]


def press_wheel(browser, degrees, radius=111):
    """Presses with the mouse, at an angle from the top and a radius in the drawing's units."""
    x, y = radius * math.sin(math.radians(degrees)), -radius * math.cos(math.radians(degrees))
    point = browser.run(f"new DOMPoint({x}, {y}).matrixTransform("
                        "document.querySelector('.picker').getScreenCTM()).toJSON()")
    browser.press_with_mouse(point["x"], point["y"])
    # The page ignores a press that comes right after another.
    time.sleep(0.6)


def check_changing_the_pick(browser, font, width, height):
    """Each of twelve places is pressed right after its opposite."""
    browser.set_font(font)
    browser.resize(width, height)
    load_week(browser, 1)
    browser.wait_for("Carry on with Monday")
    browser.click("Carry on with Monday", then="Look up")
    browser.click("Look up", then="What color was that window?")
    turn = browser.run("document.querySelector('.ring').transform.baseVal[0].angle")
    for start in range(0, 180, 30):
        for degrees in [start, start + 180, start]:
            press_wheel(browser, degrees)
            assert len(saved_picks(browser)) == 1, (font, width, height, degrees)
            pick = int(browser.run("document.querySelector('.picker').ariaValueNow"))
            assert abs((pick + turn - degrees + 180) % 360 - 180) <= 2, (pick, turn, degrees)
    press_wheel(browser, 0, radius=0)
    assert saved_picks(browser) == [0, pick]


def check_a_glimpse_can_be_seen(browser, width, height):
    """The first screen is scrolled to its end, as it may be to reach its button."""
    browser.resize(width, height)
    for font in [20, 24]:
        browser.set_font(font)
        load_week(browser, 36)
        browser.wait_for("Carry on with Sunday")
        browser.run("scrollTo({top: 9999, behavior: 'instant'})")
        browser.click("Carry on with Sunday", then="Look up")
        # This notes each different thing that a frame shows.
        browser.run(f"""seen = new Set(); (function watch() {{
          const count = it => document.querySelectorAll(it).length
          seen.add([`${{count('.light')}} lit, ${{count('.outline')}} outlined`, ...{UNSEEN}].join())
          requestAnimationFrame(watch)
        }})()""")
        browser.click("Look up", then="What color was that window?")
        browser.press("ArrowRight")
        browser.wait_for("That's it")
        browser.press("Enter", "\r")
        browser.wait_for("° apart")
        seen = browser.run("[...seen]")
        assert seen == ["0 lit, 0 outlined", "8 lit, 0 outlined", "0 lit, 1 outlined",
                        "1 lit, 1 outlined", "8 lit, 1 outlined"], (font, width, height, seen)


def place_by_wheel(browser, selector):
    """Whether an element is wholly above the wheel, below it or beside it."""
    box, wheel = browser.box(selector), browser.box(".wheel")
    if box["bottom"] <= wheel["top"]:
        return "above"
    if box["top"] >= wheel["bottom"]:
        return "below"
    return "beside" if box["right"] <= wheel["left"] else "over"


def check_where_the_layouts_change(browser):
    load_week(browser, 36)
    browser.wait_for("Carry on with Sunday")
    browser.click("Carry on with Sunday", then="Look up")
    browser.click("Look up", then="What color was that window?")
    for font, width, height, building, question in [
        (16, 390, 521, "above", "above"),
        (16, 390, 520, "beside", "below"),
        (16, 640, 600, "beside", "above"),
        (24, 640, 600, "beside", "below"),
        (16, 844, 390, "beside", "above"),
        (24, 844, 390, "beside", "below"),
    ]:
        browser.set_font(font)
        browser.resize(width, height)
        places = place_by_wheel(browser, ".building"), place_by_wheel(browser, ".prompt h2")
        assert places == (building, question), (font, width, height, places)


def main():
    jobs = [(check_changing_the_pick, *page)
            for page in [(24, 853, 390), (20, 844, 320), (24, 844, 320)]]
    jobs += [(check_a_glimpse_can_be_seen, *page)
             for page in [(640, 600), (683, 650), (600, 530), (844, 320), (320, 200)]]
    run_side_by_side(jobs + [(check_where_the_layouts_change,)])


if __name__ == "__main__":
    main()
