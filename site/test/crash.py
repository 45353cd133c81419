#!/usr/bin/env python3
"""Kills Chromium five seconds after the page has shown something as done, and opens it again."""
import concurrent.futures, json, time

from harness.chromium import new_profile, serve_site, visit
from harness.game import erase_week, listed_weeks, load, week_text


def hurry(browser):
    """Makes the page's waits twenty times shorter, until it's reloaded."""
    browser.run("{ const wait = setTimeout; setTimeout = (then, ms, ...rest) => wait(then, ms / 20, ...rest) }")


def give_answers(browser, count):
    """Presses on through the screens as fast as they come, and stops with the last answer shown."""
    hurry(browser)
    deadline = time.monotonic() + 120
    while count:
        assert time.monotonic() < deadline, "the questions stopped coming"
        if browser.run("!!document.querySelector('.picker:focus')"):
            browser.press("ArrowRight")
            browser.press("Enter", "\r")
            count -= 1
        else:
            browser.run("document.querySelector('.hub, button.primary')?.click()")
        time.sleep(0.1)
    browser.wait_for("° apart")


def put_on_disk(address, profile, stored, is_full=False):
    """Chromium writes out its storage as it quits, but can miss a busy tab's last writes."""
    for _ in range(5):
        with visit(address + "nowhere", profile, shows="404") as browser:
            if browser.run("localStorage.length") == len(stored) + is_full:
                return
            load(browser, stored, is_full)
            browser.wait_for("404")
            browser.session = {}
            browser.call("Browser.close")
            browser.process.wait(60)
    raise AssertionError("the weeks never reached the disk")


def check_a_finished_week_and_an_erasure(address, profile):
    stored = {"diary/1": week_text([90] * 42), "week": week_text([0] * 30)}
    put_on_disk(address, profile, stored)
    with visit(address, profile, "Carry on with Saturday") as browser:
        give_answers(browser, 12)
        browser.click("Next", then="The building you remember")
        assert listed_weeks(browser) == [2, 1]
        erase_week(browser, 1)
        finished = json.loads(browser.run("localStorage['diary/2']"))
        time.sleep(5)

    with visit(address, profile, "The building you remember") as browser:
        assert listed_weeks(browser) == [2]
        assert json.loads(browser.run("localStorage['diary/2']")) == finished


def check_answers_and_giving_up(address, profile):
    with visit(address, profile, "Begin on Monday") as browser:
        give_answers(browser, 12)
        time.sleep(5)

    with visit(address, profile, "Carry on with Wednesday") as browser:
        browser.click("Start a new week", then="This erases your 12 answers.")
        browser.click("Erase and start", then="Monday evening")
        time.sleep(5)

    with visit(address, profile, "Begin on Monday") as browser:
        time.sleep(2)
        browser.wait_for("Begin on Monday")


def check_an_erasure_that_made_room(address, profile):
    """The crash may bring back the erased week's text, and with it the lack of room."""
    stored = {"diary/1": week_text([90] * 42), "diary/2": week_text([0] * 42)}
    put_on_disk(address, profile, stored, is_full=True)
    with visit(address, profile, "Begin on Monday") as browser:
        assert listed_weeks(browser) == [2, 1]
        erase_week(browser, 1)
        browser.click("Back", then="Begin on Monday")
        give_answers(browser, 12)
        time.sleep(5)

    with visit(address, profile, "Carry on with Wednesday") as browser:
        assert listed_weeks(browser) == [2]


def run(check):
    with new_profile() as profile:
        check(serve_site(), profile)


def main():
    with concurrent.futures.ThreadPoolExecutor() as pool:
        list(pool.map(run, [check_a_finished_week_and_an_erasure, check_answers_and_giving_up,
                            check_an_erasure_that_made_room]))


if __name__ == "__main__":
    main()
