#!/usr/bin/env python3
"""Tries the diary in Chromium, for what needs real pixels, storage, a mouse or a clock."""
import random, time

from harness.chromium import lightness_and_hue
from harness.game import check_shortcuts, erase_week, listed_weeks, load, load_week, open_site
from harness.game import pixel_by_window, run_side_by_side, week_text


def check_haze(browser):
    """A wider miss washes out the bar down a window's middle, and leaves the color beside it."""
    def bar_lightness():
        # The bar is only two pixels wide, so this takes the darkest point across it.
        return [min(lightness_and_hue(pixel_by_window(browser, room, x, 7))[0]
                    for x in (26.5, 27, 27.5)) for room in (0, 3, 5)]

    load(browser, {"week": week_text([0, 10, 350, 5, 355, 15] * 7)})
    browser.wait_for("The building you remember")
    exact, near, far = bar_lightness()
    assert exact < near < far and far - exact > 0.15, (exact, near, far)
    assert abs(lightness_and_hue(pixel_by_window(browser, 5, 20, 7))[1] - 15) <= 2
    browser.click("As it was", then="As it was")
    assert all(abs(lightness - exact) < 0.05 for lightness in bar_lightness())


def check_full_storage(browser):
    """Real storage, unlike the page tests', still takes a write that makes something shorter."""
    finished = week_text([0] * 42)
    load(browser, {"week": finished, "diary/1": finished}, is_full=True)
    browser.wait_for("storage is full")
    browser.click("Start a new week", then="Monday evening")
    browser.reload()
    assert listed_weeks(browser) == [2, 1]

    # Week 3 has no page yet. Erasing it ends the trouble, and so does making room for it.
    for erased, left in [([3], [2, 1]), ([1, 2], [3])]:
        load(browser, {"week": finished, "diary/1": finished, "diary/2": finished}, is_full=True)
        assert listed_weeks(browser) == [3, 2, 1]
        for number in erased:
            erase_week(browser, number, then="My diary")
        assert not browser.run("document.body.innerText.includes('storage is full')")
        browser.reload()
        assert listed_weeks(browser) == left


def check_a_long_diary(browser, weeks=30):
    dice = random.Random(1)
    load(browser, {f"diary/{number}": week_text([int(dice.gauss(0, 40)) % 360 for _ in range(42)])
                   for number in range(1, weeks + 1)})
    browser.wait_for("My diary")
    start = time.monotonic()
    browser.run("[...document.querySelectorAll('button')].at(-1).click()")
    while browser.run("document.querySelectorAll('[data-week]').length") != weeks:
        assert time.monotonic() < start + 60, "the diary never opened"
    browser.call("Page.captureScreenshot")
    seconds = time.monotonic() - start
    print(f"{weeks} weeks opened in {seconds:.2f} s")
    # The aim is about a second. This leaves room for a slow and busy machine.
    assert seconds < 5
    check_shortcuts(browser)


def open_a_short_diary(browser, width, height):
    browser.resize(width, height)
    load_week(browser, 42)
    browser.wait_for("My diary")
    browser.click("My diary", then="My weeks")


def check_the_night_reaches_the_bottom(browser):
    open_a_short_diary(browser, 1280, 900)
    colors = {browser.pixel(x, y).hex() for x in (0, 640, 1279) for y in (0, 750, 899)}
    assert colors == {"0a0d1c"}, colors


def point_in(browser, selector, across=0.5):
    """Scrolls to the page's end, and returns a point that's halfway down an element."""
    browser.run("scrollTo({top: document.body.scrollHeight, behavior: 'instant'})")
    box = browser.box(selector)
    return box["x"] + box["width"] * across, box["y"] + box["height"] / 2


def press_slowly(browser, selector, then):
    """The pauses let the styles for hovering and pressing take hold, which could move the target."""
    browser.press_with_mouse(*point_in(browser, selector), linger=0.2)
    browser.wait_for(then)


def check_the_card(browser, width, height):
    """With no pointer over it, "Open" stands out and "Erase" doesn't. The rest of it opens too."""
    open_a_short_diary(browser, width, height)
    card = browser.pixel(*point_in(browser, "[data-week]", across=0.95))
    opening = browser.pixel(*point_in(browser, ".open", across=0.1))
    erasing = browser.pixel(*point_in(browser, ".erase", across=0.1))
    assert lightness_and_hue(opening)[0] > 0.9 and erasing == card, (card, opening, erasing)

    for part in [".miniature", ".figures", "footer", ".open"]:
        press_slowly(browser, f"[data-week] {part}", then="Back to my diary")
        assert browser.run("document.querySelector('h2').innerText") == "Week 1"
        browser.click("Back to my diary", then="My weeks")
    press_slowly(browser, ".erase", then="Erase Week 1?")


def main():
    run_side_by_side([(check_haze,), (check_full_storage,), (check_the_night_reaches_the_bottom,),
                      (check_the_card, 1280, 900), (check_the_card, 390, 800)])
    # This one is timed, so it waits for the others.
    with open_site() as browser:
        check_a_long_diary(browser)


if __name__ == "__main__":
    main()
