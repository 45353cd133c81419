"""What the scripts share about the game: its saves, its screens and what they have to show."""
import concurrent.futures, contextlib, json

from .chromium import new_profile, serve_site, visit


@contextlib.contextmanager
def open_site():
    """A fresh browser, on the first screen."""
    with new_profile() as profile, visit(serve_site(), profile, "Begin on Monday") as browser:
        yield browser


def run_side_by_side(jobs):
    """Each job is a check and its other arguments, and gets a fresh browser."""
    def run(check, *arguments):
        with open_site() as browser:
            check(browser, *arguments)

    with concurrent.futures.ThreadPoolExecutor(4) as pool:
        list(pool.map(lambda job: run(*job), jobs))


def week_text(picks):
    """A saved week with these picks. Each scene's colors are 45° apart, and 0° is asked about."""
    scenes = [[{"room": i, "hue": 45 * i} for i in range(2 + glimpse // 6)]
              for glimpse in range(len(picks))]
    return json.dumps({"answers": [
        {"question": {"scene": {"lights": lights}, "asked": 0}, "picked": picked}
        for lights, picked in zip(scenes, picks)]}, separators=(",", ":"))


def load(browser, stored, is_full=False):
    """Reloads the page with just these keys, and perhaps with no room for another character."""
    # Without the backup's stamp, the page would take this for a crash.
    browser.run("for (const key of Object.keys(localStorage))"
                " if (key != 'backup-stamp') localStorage.removeItem(key);"
                f"Object.assign(localStorage, {json.dumps(stored)})")
    if is_full:
        browser.run("localStorage.filler = ''; for (let size = 1 << 23; size; size >>= 1)"
                    " try { localStorage.filler += 'x'.repeat(size) } catch {}")
    browser.reload()


def load_week(browser, glimpses):
    load(browser, {"week": week_text([0] * glimpses)})


def listed_weeks(browser):
    """Opens the diary, and returns the numbers of its weeks."""
    browser.wait_for("My diary")
    browser.click("My diary", then="My weeks")
    return browser.run("[...document.querySelectorAll('[data-week]')].map(it => +it.dataset.week)")


def erase_week(browser, number, then="My weeks"):
    browser.click(f"Erase Week {number}", then=f"Erase Week {number}?")
    browser.click("Erase it", then=then)


def pixel_by_window(browser, room, x, y):
    """The color at a point, in the drawing's units from a window's top left corner."""
    point = browser.run(f"new DOMPoint({x}, {y}).matrixTransform(document.querySelector("
                        f"'.window[data-room=\"{room}\"]').getScreenCTM()).toJSON()")
    return browser.pixel(point["x"], point["y"])


def blocks(browser, selector, key, held):
    """Whether any element that matches keeps a key from the browser."""
    event = {"key": key, "bubbles": True, "cancelable": True, **{name: True for name in held}}
    blocked = browser.run(f"[...document.querySelectorAll({json.dumps(selector)})].map(element =>"
                          f" !element.dispatchEvent(new KeyboardEvent('keydown', {json.dumps(event)})))")
    assert blocked, f"nothing matches {selector}"
    return any(blocked)


def check_shortcuts(browser):
    """No element of this screen blocks an arrow that's pressed with Alt, Ctrl or Meta."""
    for key in ["ArrowLeft", "ArrowRight", "ArrowUp", "ArrowDown"]:
        for modifier in ["altKey", "ctrlKey", "metaKey"]:
            for held in [[modifier], [modifier, "shiftKey"]]:
                assert not blocks(browser, "body *", key, held), f"{key} is blocked with {held}"


# JavaScript that lists what a player can't see well enough in play.
UNSEEN = """(() => {
  const faults = new Set(), page = document.documentElement
  const look = (name, least, part, points) => {
    const [left, right] = [Math.min, Math.max].map(pick => pick(...points.map(it => it.x)))
    if (right - left < least) faults.add(`${name} is too small`)
    for (const {x, y} of points) {
      if (x < 0 || y < 0 || x > page.clientWidth || y > page.clientHeight) faults.add(`${name} is out of view`)
      else if (!document.elementFromPoint(x, y)?.closest(part)) faults.add(`${name} is covered`)
    }
  }

  const windows = document.querySelectorAll('.dark-glass, .light')
  if (windows.length != 42) faults.add('windows are missing')
  for (const pane of windows) {
    const {left, right, top, bottom} = pane.getBoundingClientRect()
    look('a window', 12, '.building', [left, right].flatMap(x => [{x, y: top}, {x, y: bottom}]))
  }

  const ring = document.querySelector('.wheel').getScreenCTM()
  look('the wheel', 100, '.controls', Array.from({length: 24}, (_, step) =>
    new DOMPoint(0, -134).matrixTransform(ring.rotate(15 * step))))
  return [...faults]
})()"""
