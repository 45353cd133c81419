#!/usr/bin/env python3
"""Tries the diary in Chromium, for what needs real pixels, real storage or a real clock."""
import random, sys, time

sys.dont_write_bytecode = True
from on_screen import check_shortcuts, lightness_and_hue, listed_weeks, load, open_site, reload
from on_screen import week_text


def check_haze(browser):
    """A wider miss washes out the bar down a window's middle, and leaves the color beside it."""
    def bar_lightness():
        # The bar is only two pixels wide, so this takes the darkest point across it.
        return [min(lightness_and_hue(browser.pixel_by_window(room, x, 7))[0]
                    for x in (26.5, 27, 27.5)) for room in (0, 3, 5)]

    load(browser, {"week": week_text([0, 10, 350, 5, 355, 15] * 7)})
    browser.wait_for("The building you remember")
    exact, near, far = bar_lightness()
    assert exact < near < far and far - exact > 0.15, (exact, near, far)
    assert abs(lightness_and_hue(browser.pixel_by_window(5, 20, 7))[1] - 15) <= 2
    browser.click("As it was", then="As it was")
    assert all(abs(lightness - exact) < 0.05 for lightness in bar_lightness())


def check_full_storage(browser):
    """Real storage, unlike the page tests', still takes a write that makes something shorter."""
    finished = week_text([0] * 42)
    load(browser, {"week": finished, "diary/1": finished}, is_full=True)
    browser.wait_for("storage is full")
    browser.click("Start a new week", then="Monday evening")
    reload(browser)
    assert listed_weeks(browser) == [2, 1]

    # Week 3 has no page yet. Erasing it ends the trouble, and so does making room for it.
    for erased, left in [([3], [2, 1]), ([1, 2], [3])]:
        load(browser, {"week": finished, "diary/1": finished, "diary/2": finished}, is_full=True)
        assert listed_weeks(browser) == [3, 2, 1]
        for number in erased:
            browser.click(f"Erase Week {number}", then=f"Erase Week {number}?")
            browser.click("Erase it", then="My diary")
        assert not browser.run("document.body.innerText.includes('storage is full')")
        reload(browser)
        assert listed_weeks(browser) == left


def check_a_long_diary(browser, weeks=30):
    dice = random.Random(1)
    load(browser, {f"diary/{number}": week_text([int(dice.gauss(0, 40)) % 360 for _ in range(42)])
                   for number in range(1, weeks + 1)})
    browser.wait_for("My diary")
    start = time.monotonic()
    browser.run("[...document.querySelectorAll('button')].at(-1).click()")
    while browser.run("document.querySelectorAll('[data-week]').length") != weeks:
        assert time.monotonic() < start + 60, "the diary never opened"
    browser.call("Page.captureScreenshot")
    seconds = time.monotonic() - start
    print(f"{weeks} weeks opened in {seconds:.2f} s")
    # The aim is about a second. This leaves room for a slow and busy machine.
    assert seconds < 5
    check_shortcuts(browser)


with open_site() as browser:
    check_haze(browser)
    check_full_storage(browser)
    check_a_long_diary(browser)
