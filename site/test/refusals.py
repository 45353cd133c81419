#!/usr/bin/env python3
"""Plays in a browser that refuses IndexedDB or the clipboard, which a page test can't arrange."""
import json

from harness.game import load_week, run_side_by_side


def texts(browser, selector):
    return browser.run(f"[...document.querySelectorAll({json.dumps(selector)})].map(it => it.innerText)")


def check_without_indexed_db(browser):
    """No backup can be made, and the page says so, but local storage still takes each answer."""
    browser.call("Page.enable")
    browser.call("Page.addScriptToEvaluateOnNewDocument", source="""
      IDBFactory.prototype.open = () => { throw new DOMException('It is off.', 'SecurityError') }""")
    load_week(browser, 8)
    browser.wait_for("storage is full")
    assert texts(browser, ".notice") == [
        "This browser's storage is full, or turned off. You can play on, but new answers may not be"
        " kept. Erasing old weeks from your diary makes room."]

    browser.click("Carry on with Tuesday", then="Look up")
    browser.click("Look up", then="What color was that window?")
    browser.press("ArrowRight")
    browser.press("Enter", "\r")
    browser.wait_for("° apart")
    assert texts(browser, ".caption") == [
        "This browser's storage is full, or turned off. New answers may not be kept."]

    browser.reload()
    browser.wait_for("Carry on with Tuesday")
    browser.click("Start a new week", then="This erases your 9 answers.")


def check_without_the_clipboard(browser):
    load_week(browser, 42)
    browser.wait_for("Copy my result")
    browser.run("navigator.clipboard.writeText = navigator.clipboard.write = () =>"
                " Promise.reject(new DOMException('It is refused.', 'NotAllowedError'))")
    browser.click("Copy my result", then="This browser wouldn't copy it.")


def main():
    run_side_by_side([(check_without_indexed_db,), (check_without_the_clipboard,)])


if __name__ == "__main__":
    main()
