#!/usr/bin/env python3
"""Plays the built site in Chromium, and reads its pixels.

The page tests see attributes, and have made-up random numbers. Only this sees what the style
sheets let through, the browser's own dice, and which keys are kept from the browser. It looks at
screens that stand still, so that a slow machine makes no difference.
"""
import json

from harness.chromium import lightness_and_hue
from harness.game import blocks, check_shortcuts, load_week, open_site, pixel_by_window


def play_a_glimpse(browser):
    """Answers Sunday's first glimpse, checks the picture, and returns the scene's lights."""
    load_week(browser, 36)
    for button in ["Carry on with Sunday", "Look up"]:
        browser.wait_for(button)
        check_shortcuts(browser)
        browser.press("Enter", "\r")

    # No silhouette or bar covers the point (20, 7), and an outline runs through (-7, 23).
    browser.wait_for("What color was that window?")
    outlined = [room for room in range(42)
                if lightness_and_hue(pixel_by_window(browser, room, -7, 23))[0] > 0.75]
    browser.press("ArrowRight")
    check_shortcuts(browser)
    assert blocks(browser, ".picker", "ArrowLeft", [])
    browser.press("Enter", "\r")
    browser.wait_for("° apart")
    check_shortcuts(browser)

    question = json.loads(browser.run("localStorage.week"))["answers"][36]["question"]
    lights = question["scene"]["lights"]
    assert len(lights) == 8 and outlined == [lights[question["asked"]]["room"]], (outlined, question)

    hues = {light["room"]: light["hue"] for light in lights}
    for room in range(42):
        lightness, hue = lightness_and_hue(pixel_by_window(browser, room, 20, 7))
        if room in hues:
            error = (hue - hues[room] + 180) % 360 - 180
            assert abs(error) <= 2 and abs(lightness - 0.75) <= 0.01, (room, lightness, hue, lights)
        else:
            assert lightness < 0.4, (room, lightness, lights)
    return lights


def check_the_ending(browser):
    load_week(browser, 42)
    browser.wait_for("The building you remember")
    check_shortcuts(browser)
    assert blocks(browser, "#door-3", "ArrowLeft", [])


def main():
    scenes = []
    for _ in range(2):
        with open_site() as browser:
            scenes.append(play_a_glimpse(browser))
            check_the_ending(browser)
    assert scenes[0] != scenes[1], "two players were dealt the same scene"


if __name__ == "__main__":
    main()
