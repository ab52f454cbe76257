#!/usr/bin/env python3
"""Works in the built page while a file of 200 print-size scans, in 350 MB, is opening, and
while a download is being made.

A page test can't, since it finishes all of a file's reading within one step.
"""
import base64
import json
import os
import random
import sys
import tempfile
import time
from contextlib import closing, contextmanager
from pathlib import Path

sys.dont_write_bytecode = True
from driver import Browser, serve

SCANS, SCAN_SIZE = 200, 1_300_000
STAR = "Favorite drawing of Ren"
OPENING = "Opening “Large”"

HOLD_READS = """(() => {
    const gate = new Promise(resolve => window.release = resolve)
    window.isHeld = false
    for (const name of ["arrayBuffer", "bytes", "text"]) {
        const read = Blob.prototype[name]
        Blob.prototype[name] = async function () { isHeld = true; await gate; return read.call(this) }
    }
})()"""

# Presses every control of every screen, and whatever saves or deletes in a dialog that it opens. It
# calls `click`, which also reaches a control that's covered. It gives the first to change the series.
PRESS_EVERYTHING = """(async () => {
    const all = selector => [...document.querySelectorAll(selector)]
    const name = control => control.ariaLabel ?? control.textContent
    const series = () => Object.values(localStorage).find(text => text.includes('"scenes":'))
    const press = async control => { control?.click(); await new Promise(resolve => setTimeout(resolve)) }
    const controls = ":is(main, .tools) :is(button, [type=checkbox], [role=menuitem])"
    const before = series()
    for (const link of all("nav a")) {
        await press(link)
        for (let at = 0; at < all(controls).length; at++) {
            const control = all(controls)[at]
            if (/Download|Search|Open a series file/.test(name(control))) continue
            await press(control)
            for (const answer of [/^Delete/, /^(Save|Replace)$/, /^Cancel$/]) {
                await press(all("dialog button").find(it => answer.test(name(it))))
            }
            if (series() != before) return `${name(control)}, under ${name(link)}`
        }
    }
    return "nothing"
})()"""


def write_file(path, count):
    panels = [
        {"id": f"{at}", "place": {"chapter": 1, "page": at, "number": 1}, "picture": f"scan{at}"}
        for at in range(count)
    ]
    series = {"title": "Large", "scenes": [{"id": "all", "title": "All", "panels": panels}]}
    with path.open("w") as file:
        file.write(f'{{"series":{json.dumps(series)},"pictures":{{')
        for at in range(count):
            scan = base64.b64encode(random.Random(at).randbytes(SCAN_SIZE)).decode()
            file.write(f'{"," if at else ""}\n"scan{at}":{{"content_type":"image/png","bytes":"{scan}"}}')
        file.write("\n}}")


@contextmanager
def held(browser, label):
    """Presses a button, and keeps the page's reads of files waiting, however fast the machine is."""
    browser.find(label)
    browser.evaluate(HOLD_READS)
    browser.click(label)
    browser.wait_for("a file to be read", lambda: browser.evaluate("isHeld"))
    yield
    browser.evaluate("release()")


def shows(browser, words):
    return words in browser.evaluate("document.body.innerText")


def saved(browser):
    """The saved series, or None while it's the untouched sample."""
    for text in browser.evaluate("Object.values(localStorage)"):
        if '"scenes":' in text:
            return json.loads(text)


def stars(series):
    return [panel["id"] for scene in series["scenes"] for panel in scene["panels"] if panel["favorites"]]


def is_starred(browser):
    return browser.evaluate(f"""document.querySelector('[aria-label="{STAR}"]')?.ariaPressed""") == "true"


def check_tab_waits(browser, path):
    browser.click(STAR)
    before = browser.wait_for("the star", lambda: saved(browser))
    browser.choose("Open a series file", path)
    with held(browser, "Replace"):
        for _ in range(3):
            browser.press("Escape", 27)
        assert shows(browser, OPENING), "the page doesn't say that it's opening the file"
        browser.click(STAR)
        browser.press("z", 90, has_ctrl=True)
        browser.click("Series")
        assert not shows(browser, "Start a new series…")
        assert saved(browser) == before and is_starred(browser) and shows(browser, OPENING)

    start = time.monotonic()
    browser.wait_for("the file", lambda: browser.title() == "Large" and not shows(browser, OPENING))
    print(f"The file opened in {time.monotonic() - start:.1f} s.")
    browser.click("Mark as inked")
    browser.find("Back to pencil")
    for _ in range(3):
        browser.click("Undo")
    browser.wait_for("Undo", lambda: browser.title() == "The Moon Lantern" and not stars(saved(browser)))


def check_page_asks_again(browser, path, url):
    first, second = browser.open_tab(url), browser.open_tab(url)
    browser.switch_to(first)
    browser.choose("Open a series file", path)
    with held(browser, "Replace"):
        browser.switch_to(second)
        browser.click(STAR)
        browser.switch_to(first)
        browser.wait_for("the other tab's star", lambda: is_starred(browser))

    browser.wait_for("a question", lambda: shows(browser, "Another tab") or browser.title() == "Large")
    assert browser.title() == "The Moon Lantern", "the file replaced another tab's work unasked"
    browser.click("Cancel")
    browser.wait_for("the tab to be free", lambda: not shows(browser, OPENING))
    assert stars(saved(browser)) == ["1.2.1"]
    for tab, was_starred in [(first, True), (second, False)]:
        browser.switch_to(tab)
        browser.wait_for("the series", lambda: is_starred(browser) == was_starred)
        assert browser.title() == "The Moon Lantern"
        browser.click(STAR)
        browser.wait_for("an edit", lambda: bool(stars(saved(browser))) != was_starred)


def check_nothing_gets_through(browser, path, url):
    browser.open_tab(url)
    for label in [STAR, "Back to pencil", "Undo"]:
        browser.click(label)
    browser.choose("Open a series file", path)
    with held(browser, "Replace"):
        culprit = browser.evaluate(PRESS_EVERYTHING)
        assert culprit == "nothing", f"the series was changed by {culprit}"

    browser.wait_for("the file", lambda: browser.title() == "Large")


def check_each_download_arrives(browser):
    def titles():
        files = browser.downloads.glob("*.json")
        return sorted(json.loads(file.read_bytes())["series"]["title"] for file in files)

    browser.click("Series")
    with held(browser, "Download this series"):
        for label in ["Series", "Download this series", "Undo", "Series", "Download this series", "Redo"]:
            browser.click(label)

    browser.wait_for("the first download", titles)
    browser.wait_for("the second download", lambda: len(titles()) > 1)
    assert titles() == ["Large", "The Moon Lantern"]


def main():
    url = serve(os.environ["SITE"]) + "?panel=1.2.1"
    with tempfile.TemporaryDirectory(ignore_cleanup_errors=True) as name:
        large, small = Path(name) / "large.json", Path(name) / "small.json"
        write_file(large, SCANS)
        write_file(small, 1)
        with closing(Browser(Path(name) / "profile", url)) as browser:
            check_tab_waits(browser, large)
            check_page_asks_again(browser, large, url)
            check_nothing_gets_through(browser, small, url)
            check_each_download_arrives(browser)


main()
