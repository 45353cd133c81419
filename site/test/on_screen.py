#!/usr/bin/env python3
"""Plays the built site in Chromium, and reads its pixels.

The page tests see attributes, and have made-up random numbers. Only this sees what the style
sheets let through, the browser's own dice, and which keys are kept from the browser. It looks at
screens that stand still, so that a slow machine makes no difference.
"""
import base64, contextlib, functools, http.server, itertools, json, math, os, shutil, signal, socket
import struct, subprocess, tempfile, threading, time, zlib


class Browser:
    """A tab of a fresh Chromium, driven through its DevTools pipe."""

    def __init__(self, profile):
        ours, theirs = socket.socketpair()
        ours.settimeout(60)
        self.pipe, self.unread, self.ids, self.session = ours, b"", itertools.count(1), {}
        chromium = os.environ.get("CHROME_PATH") or shutil.which("chromium")
        # Root can't have Chromium's sandbox.
        flags = ["--no-sandbox"] if os.geteuid() == 0 else []
        self.process = subprocess.Popen(
            ["sh", "-c", 'exec "$@" 3<&0 4<&0 </dev/null', "sh", chromium, *flags, "--headless",
             "--remote-debugging-pipe", "--force-color-profile=srgb", "--window-size=1280,900",
             "--disable-background-networking", f"--user-data-dir={profile}"],
            stdin=theirs, stderr=subprocess.DEVNULL, start_new_session=True)
        theirs.close()
        tab = self.call("Target.createTarget", url="about:blank")
        self.session = self.call("Target.attachToTarget", flatten=True, **tab)

    def close(self):
        # It may have been asked to quit already.
        with contextlib.suppress(ProcessLookupError):
            os.killpg(self.process.pid, signal.SIGKILL)
        self.process.wait()

    def call(self, method, **params):
        request = {"id": next(self.ids), "method": method, "params": params, **self.session}
        self.pipe.sendall(json.dumps(request).encode() + b"\0")
        while True:
            while b"\0" not in self.unread:
                more = self.pipe.recv(65536)
                assert more, "Chromium has quit"
                self.unread += more
            message, self.unread = self.unread.split(b"\0", 1)
            reply = json.loads(message)
            if reply.get("id") == request["id"]:
                assert "result" in reply, reply
                return reply["result"]

    def run(self, script):
        return self.call("Runtime.evaluate", expression=script, returnByValue=True)["result"].get("value")

    def wait_for(self, text):
        """Waits until the page shows this text, and has stopped moving."""
        deadline = time.monotonic() + 60
        while not self.run(f"document.body?.innerText.includes({json.dumps(text)})"
                           " && document.getAnimations().every(it => it.playState != 'running')"):
            assert time.monotonic() < deadline, f"the page never showed {text!r}"
            time.sleep(0.1)
        # The page ignores a press that comes right after another.
        time.sleep(0.6)

    def press(self, key, text=""):
        self.call("Input.dispatchKeyEvent", type="keyDown", key=key, text=text)
        self.call("Input.dispatchKeyEvent", type="keyUp", key=key)

    def resize(self, width, height):
        self.call("Emulation.setDeviceMetricsOverride", width=width, height=height,
                  deviceScaleFactor=1, mobile=False)

    def set_font(self, size):
        """Changes the browser's own setting for the default size."""
        self.call("Page.enable")
        self.call("Page.setFontSizes", fontSizes={"standard": size})

    def click(self, label, then):
        self.run("[...document.querySelectorAll('button')].find(button =>"
                 f" (button.ariaLabel ?? button.innerText) == {json.dumps(label)}).click()")
        self.wait_for(then)

    def pixel_by_window(self, room, x, y):
        """The color at a point, in the drawing's units from a window's top left corner."""
        point = self.run(f"new DOMPoint({x}, {y}).matrixTransform(document.querySelector("
                         f"'.window[data-room=\"{room}\"]').getScreenCTM()).toJSON()")
        return self.pixel(point["x"], point["y"])

    def pixel(self, x, y):
        """The color at a point of the viewport. A screenshot's clip counts from the page's top."""
        clip = {"x": int(x), "y": int(y + self.run("scrollY")), "width": 1, "height": 1, "scale": 1}
        png = base64.b64decode(self.call("Page.captureScreenshot", clip=clip)["data"])
        start = png.index(b"IDAT")
        (size,) = struct.unpack(">I", png[start - 4:start])
        # A lone pixel is the same under any of PNG's filters.
        return zlib.decompressobj().decompress(png[start + 4:start + 4 + size])[1:4]


def lightness_and_hue(pixel):
    """Converts from sRGB to Oklab, by Björn Ottosson's matrices."""
    r, g, b = (c / 3294.6 if c <= 10 else ((c / 255 + 0.055) / 1.055) ** 2.4 for c in pixel)
    l = (0.4122214708 * r + 0.5363325363 * g + 0.0514459929 * b) ** (1 / 3)
    m = (0.2119034982 * r + 0.6806995451 * g + 0.1073969566 * b) ** (1 / 3)
    s = (0.0883024619 * r + 0.2817188376 * g + 0.6299787005 * b) ** (1 / 3)
    green_to_red = 1.9779984951 * l - 2.4285922050 * m + 0.4505937099 * s
    blue_to_yellow = 0.0259040371 * l + 0.7827717662 * m - 0.8086757660 * s
    return (0.2104542553 * l + 0.7936177850 * m - 0.0040720468 * s,
            math.degrees(math.atan2(blue_to_yellow, green_to_red)))


def week_text(picks):
    scenes = [[{"room": i, "hue": 45 * i} for i in range(2 + glimpse // 6)]
              for glimpse in range(len(picks))]
    return json.dumps({"answers": [
        {"question": {"scene": {"lights": lights}, "asked": 0}, "picked": picked}
        for lights, picked in zip(scenes, picks)]}, separators=(",", ":"))


def load(browser, stored, is_full=False):
    """Reloads the page with just these keys, and perhaps with no room for another character."""
    # Without the backup's stamp, the page would take this for a crash.
    browser.run("for (const key of Object.keys(localStorage))"
                " if (key != 'backup-stamp') localStorage.removeItem(key);"
                f"Object.assign(localStorage, {json.dumps(stored)})")
    if is_full:
        browser.run("localStorage.filler = ''; for (let size = 1 << 23; size; size >>= 1)"
                    " try { localStorage.filler += 'x'.repeat(size) } catch {}")
    reload(browser)


def reload(browser):
    browser.run("document.body.remove()")
    browser.call("Page.reload")


def load_week(browser, glimpses):
    load(browser, {"week": week_text([0] * glimpses)})


def blocks(browser, selector, key, held):
    """Whether any element that matches keeps a key from the browser."""
    event = {"key": key, "bubbles": True, "cancelable": True, **{name: True for name in held}}
    blocked = browser.run(f"[...document.querySelectorAll({json.dumps(selector)})].map(element =>"
                          f" !element.dispatchEvent(new KeyboardEvent('keydown', {json.dumps(event)})))")
    assert blocked, f"nothing matches {selector}"
    return any(blocked)


def check_shortcuts(browser):
    """No element of this screen blocks an arrow that's pressed with Alt, Ctrl or Meta."""
    for key in ["ArrowLeft", "ArrowRight", "ArrowUp", "ArrowDown"]:
        for modifier in ["altKey", "ctrlKey", "metaKey"]:
            for held in [[modifier], [modifier, "shiftKey"]]:
                assert not blocks(browser, "body *", key, held), f"{key} is blocked with {held}"


def play_a_glimpse(browser):
    """Answers Sunday's first glimpse, checks the picture, and returns the scene's lights."""
    load_week(browser, 36)
    for button in ["Carry on with Sunday", "Look up"]:
        browser.wait_for(button)
        check_shortcuts(browser)
        browser.press("Enter", "\r")

    # No silhouette or bar covers the point (20, 7), and an outline runs through (-7, 23).
    browser.wait_for("What color was that window?")
    outlined = [room for room in range(42)
                if lightness_and_hue(browser.pixel_by_window(room, -7, 23))[0] > 0.75]
    browser.press("ArrowRight")
    check_shortcuts(browser)
    assert blocks(browser, ".picker", "ArrowLeft", [])
    browser.press("Enter", "\r")
    browser.wait_for("° apart")
    check_shortcuts(browser)

    question = json.loads(browser.run("localStorage.week"))["answers"][36]["question"]
    lights = question["scene"]["lights"]
    assert len(lights) == 8 and outlined == [lights[question["asked"]]["room"]], (outlined, question)

    hues = {light["room"]: light["hue"] for light in lights}
    for room in range(42):
        lightness, hue = lightness_and_hue(browser.pixel_by_window(room, 20, 7))
        if room in hues:
            error = (hue - hues[room] + 180) % 360 - 180
            assert abs(error) <= 2 and abs(lightness - 0.75) <= 0.01, (room, lightness, hue, lights)
        else:
            assert lightness < 0.4, (room, lightness, lights)
    return lights


def check_the_ending(browser):
    load_week(browser, 42)
    browser.wait_for("The building you remember")
    check_shortcuts(browser)
    assert blocks(browser, "#door-3", "ArrowLeft", [])


class QuietHandler(http.server.SimpleHTTPRequestHandler):
    def log_message(self, *_):
        pass


def serve_site():
    """Returns the site's address."""
    handler = functools.partial(QuietHandler, directory=os.environ["SITE"])
    server = http.server.ThreadingHTTPServer(("127.0.0.1", 0), handler)
    threading.Thread(target=server.serve_forever, daemon=True).start()
    return f"http://127.0.0.1:{server.server_port}/"


def new_profile():
    return tempfile.TemporaryDirectory(ignore_cleanup_errors=True)


@contextlib.contextmanager
def visit(address, profile, shows):
    """A browser whose page shows this text. It's killed afterward, as a crash would."""
    browser = Browser(profile)
    try:
        browser.call("Page.navigate", url=address)
        browser.wait_for(shows)
        yield browser
    finally:
        browser.close()


@contextlib.contextmanager
def open_site():
    """A fresh browser, on the first screen."""
    with new_profile() as profile, visit(serve_site(), profile, "Begin on Monday") as browser:
        yield browser


def hurry(browser):
    """Makes the page's waits twenty times shorter, until it's reloaded."""
    browser.run("{ const wait = setTimeout; setTimeout = (then, ms, ...rest) => wait(then, ms / 20, ...rest) }")


def listed_weeks(browser):
    browser.wait_for("My diary")
    browser.click("My diary", then="My weeks")
    return browser.run("[...document.querySelectorAll('[data-week]')].map(it => +it.dataset.week)")


def main():
    scenes = []
    for _ in range(2):
        with open_site() as browser:
            scenes.append(play_a_glimpse(browser))
            check_the_ending(browser)
    assert scenes[0] != scenes[1], "two players were dealt the same scene"


if __name__ == "__main__":
    main()
