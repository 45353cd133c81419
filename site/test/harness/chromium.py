"""Serves the built site, and drives Chromium. It knows nothing of the game."""
import base64, contextlib, functools, http.server, itertools, json, math, os, shutil, signal, socket
import struct, subprocess, tempfile, threading, time, zlib


class Browser:
    """A tab of a fresh Chromium, driven through its DevTools pipe."""

    def __init__(self, profile):
        ours, theirs = socket.socketpair()
        ours.settimeout(60)
        self.pipe, self.unread, self.ids, self.session = ours, b"", itertools.count(1), {}
        chromium = os.environ.get("CHROME_PATH") or shutil.which("chromium")
        # Root can't have Chromium's sandbox.
        flags = ["--no-sandbox"] if os.geteuid() == 0 else []
        self.process = subprocess.Popen(
            ["sh", "-c", 'exec "$@" 3<&0 4<&0 </dev/null', "sh", chromium, *flags, "--headless",
             "--remote-debugging-pipe", "--force-color-profile=srgb", "--window-size=1280,900",
             "--disable-background-networking", f"--user-data-dir={profile}"],
            stdin=theirs, stderr=subprocess.DEVNULL, start_new_session=True)
        theirs.close()
        tab = self.call("Target.createTarget", url="about:blank")
        self.session = self.call("Target.attachToTarget", flatten=True, **tab)

    def close(self):
        # It may have been asked to quit already.
        with contextlib.suppress(ProcessLookupError):
            os.killpg(self.process.pid, signal.SIGKILL)
        self.process.wait()

    def call(self, method, **params):
        request = {"id": next(self.ids), "method": method, "params": params, **self.session}
        self.pipe.sendall(json.dumps(request).encode() + b"\0")
        while True:
            while b"\0" not in self.unread:
                more = self.pipe.recv(65536)
                assert more, "Chromium has quit"
                self.unread += more
            message, self.unread = self.unread.split(b"\0", 1)
            reply = json.loads(message)
            if reply.get("id") == request["id"]:
                assert "result" in reply, reply
                return reply["result"]

    def run(self, script):
        return self.call("Runtime.evaluate", expression=script, returnByValue=True)["result"].get("value")

    def wait_for(self, text):
        """Waits until the page shows this text, and has stopped moving."""
        deadline = time.monotonic() + 60
        while not self.run(f"document.body?.innerText.includes({json.dumps(text)})"
                           " && document.getAnimations().every(it => it.playState != 'running')"):
            assert time.monotonic() < deadline, f"the page never showed {text!r}"
            time.sleep(0.1)
        # The page ignores a press that comes right after another.
        time.sleep(0.6)

    def press(self, key, text=""):
        self.call("Input.dispatchKeyEvent", type="keyDown", key=key, text=text)
        self.call("Input.dispatchKeyEvent", type="keyUp", key=key)

    def press_with_mouse(self, x, y, linger=0):
        """Moves to a point, presses and lets go, and waits `linger` seconds after each."""
        for step in ["mouseMoved", "mousePressed", "mouseReleased"]:
            self.call("Input.dispatchMouseEvent", type=step, x=x, y=y, clickCount=1,
                      button="none" if step == "mouseMoved" else "left")
            time.sleep(linger)

    def reload(self):
        # Otherwise the next wait could be met by the old page.
        self.run("document.body.remove()")
        self.call("Page.reload")

    def resize(self, width, height):
        self.call("Emulation.setDeviceMetricsOverride", width=width, height=height,
                  deviceScaleFactor=1, mobile=False)

    def set_font(self, size):
        """Changes the browser's own setting for the default size."""
        self.call("Page.enable")
        self.call("Page.setFontSizes", fontSizes={"standard": size})

    def click(self, label, then):
        self.run("[...document.querySelectorAll('button')].find(button =>"
                 f" (button.ariaLabel ?? button.innerText) == {json.dumps(label)}).click()")
        self.wait_for(then)

    def box(self, selector):
        """Where the first match is in the viewport."""
        return self.run(f"document.querySelector({json.dumps(selector)}).getBoundingClientRect().toJSON()")

    def pixel(self, x, y):
        """The color at a point of the viewport. A screenshot's clip counts from the page's top."""
        clip = {"x": int(x), "y": int(y + self.run("scrollY")), "width": 1, "height": 1, "scale": 1}
        png = base64.b64decode(self.call("Page.captureScreenshot", clip=clip)["data"])
        start = png.index(b"IDAT")
        (size,) = struct.unpack(">I", png[start - 4:start])
        # A lone pixel is the same under any of PNG's filters.
        return zlib.decompressobj().decompress(png[start + 4:start + 4 + size])[1:4]


def lightness_and_hue(pixel):
    """Converts from sRGB to Oklab, by Björn Ottosson's matrices."""
    r, g, b = (c / 3294.6 if c <= 10 else ((c / 255 + 0.055) / 1.055) ** 2.4 for c in pixel)
    l = (0.4122214708 * r + 0.5363325363 * g + 0.0514459929 * b) ** (1 / 3)
    m = (0.2119034982 * r + 0.6806995451 * g + 0.1073969566 * b) ** (1 / 3)
    s = (0.0883024619 * r + 0.2817188376 * g + 0.6299787005 * b) ** (1 / 3)
    green_to_red = 1.9779984951 * l - 2.4285922050 * m + 0.4505937099 * s
    blue_to_yellow = 0.0259040371 * l + 0.7827717662 * m - 0.8086757660 * s
    return (0.2104542553 * l + 0.7936177850 * m - 0.0040720468 * s,
            math.degrees(math.atan2(blue_to_yellow, green_to_red)))


class QuietHandler(http.server.SimpleHTTPRequestHandler):
    def log_message(self, *_):
        pass


def serve_site():
    """Returns the site's address."""
    handler = functools.partial(QuietHandler, directory=os.environ["SITE"])
    server = http.server.ThreadingHTTPServer(("127.0.0.1", 0), handler)
    threading.Thread(target=server.serve_forever, daemon=True).start()
    return f"http://127.0.0.1:{server.server_port}/"


def new_profile():
    return tempfile.TemporaryDirectory(ignore_cleanup_errors=True)


@contextlib.contextmanager
def visit(address, profile, shows):
    """A browser whose page shows this text. It's killed afterward, as a crash would."""
    browser = Browser(profile)
    try:
        browser.call("Page.navigate", url=address)
        browser.wait_for(shows)
        yield browser
    finally:
        browser.close()
