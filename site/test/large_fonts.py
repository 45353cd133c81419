#!/usr/bin/env python3
"""Plays with a larger font in the browser's settings, which a page test can't set."""
import concurrent.futures, json, math, sys, time

sys.dont_write_bytecode = True
from on_screen import load_week, open_site


def saved_picks(browser):
    return [answer["picked"] for answer in json.loads(browser.run("localStorage.week"))["answers"]]


def press_wheel(browser, degrees, radius=111):
    """Presses with the mouse, at an angle from the top and a radius in the drawing's units."""
    x, y = radius * math.sin(math.radians(degrees)), -radius * math.cos(math.radians(degrees))
    point = browser.run(f"new DOMPoint({x}, {y}).matrixTransform("
                        "document.querySelector('.picker').getScreenCTM()).toJSON()")
    for step in ["mousePressed", "mouseReleased"]:
        browser.call("Input.dispatchMouseEvent", type=step, x=point["x"], y=point["y"],
                     clickCount=1, button="left")
    # The page ignores a press that comes right after another.
    time.sleep(0.6)


def check_changing_the_pick(browser, font, width, height):
    """Each of twelve places is pressed right after its opposite."""
    browser.set_font(font)
    browser.resize(width, height)
    load_week(browser, 1)
    browser.wait_for("Carry on with Monday")
    browser.click("Carry on with Monday", then="Look up")
    browser.click("Look up", then="What color was that window?")
    turn = browser.run("document.querySelector('.ring').transform.baseVal[0].angle")
    for start in range(0, 180, 30):
        for degrees in [start, start + 180, start]:
            press_wheel(browser, degrees)
            assert len(saved_picks(browser)) == 1, (font, width, height, degrees)
            pick = int(browser.run("document.querySelector('.picker').ariaValueNow"))
            assert abs((pick + turn - degrees + 180) % 360 - 180) <= 2, (pick, turn, degrees)
    press_wheel(browser, 0, radius=0)
    assert saved_picks(browser) == [0, pick]


def run(check, *page):
    with open_site() as browser:
        check(browser, *page)


with concurrent.futures.ThreadPoolExecutor() as pool:
    pages = [(24, 853, 390), (20, 844, 320), (24, 844, 320)]
    for job in [pool.submit(run, check_changing_the_pick, *page) for page in pages]:
        job.result()
