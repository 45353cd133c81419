#!/usr/bin/env python3
"""Looks at a diary of one week in Chromium, and presses its card with a real mouse."""
import json, sys, time

sys.dont_write_bytecode = True
from on_screen import lightness_and_hue, load, open_site, week_text


def open_a_short_diary(browser, width, height):
    browser.resize(width, height)
    load(browser, {"week": week_text([0] * 42)})
    browser.wait_for("My diary")
    browser.click("My diary", then="My weeks")


def check_the_night_reaches_the_bottom(browser):
    open_a_short_diary(browser, 1280, 900)
    colors = {browser.pixel(x, y).hex() for x in (0, 640, 1279) for y in (0, 750, 899)}
    assert colors == {"0a0d1c"}, colors


def point_in(browser, selector, across=0.5):
    """Scrolls to the page's end, and returns a point that's halfway down an element."""
    browser.run("scrollTo({top: document.body.scrollHeight, behavior: 'instant'})")
    box = browser.run(f"document.querySelector({json.dumps(selector)}).getBoundingClientRect().toJSON()")
    return box["x"] + box["width"] * across, box["y"] + box["height"] / 2


def press_with_mouse(browser, point, then):
    """The pauses let the styles for hovering and pressing take hold, which could move the target."""
    for step in ["mouseMoved", "mousePressed", "mouseReleased"]:
        browser.call("Input.dispatchMouseEvent", type=step, x=point[0], y=point[1], clickCount=1,
                     button="none" if step == "mouseMoved" else "left")
        time.sleep(0.2)
    browser.wait_for(then)


def check_the_card(browser, width, height):
    """With no pointer over it, "Open" stands out and "Erase" doesn't. The rest of it opens too."""
    browser.call("Input.dispatchMouseEvent", type="mouseMoved", x=0, y=0)
    open_a_short_diary(browser, width, height)
    card = browser.pixel(*point_in(browser, "[data-week]", across=0.95))
    opening = browser.pixel(*point_in(browser, ".open", across=0.1))
    erasing = browser.pixel(*point_in(browser, ".erase", across=0.1))
    assert lightness_and_hue(opening)[0] > 0.9 and erasing == card, (card, opening, erasing)

    for part in [".miniature", ".figures", "footer", ".open"]:
        press_with_mouse(browser, point_in(browser, f"[data-week] {part}"), then="Back to my diary")
        assert browser.run("document.querySelector('h2').innerText") == "Week 1"
        browser.click("Back to my diary", then="My weeks")
    press_with_mouse(browser, point_in(browser, ".erase"), then="Erase Week 1?")


with open_site() as browser:
    check_the_night_reaches_the_bottom(browser)
    check_the_card(browser, 1280, 900)
    check_the_card(browser, 390, 800)
