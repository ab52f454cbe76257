#!/usr/bin/env python3
"""Times a very long script through the built page in Chromium, and then a chapter on top of it.

    slow/large_script.py [PANELS]
"""
import json
import subprocess
import sys
import tempfile
import time
from contextlib import closing
from pathlib import Path

PROJECT = Path(__file__).resolve().parent.parent
sys.dont_write_bytecode = True
sys.path.append(str(PROJECT / "test"))
from driver import Browser, serve

CHAPTER_SIZE = 95


def script(chapter, count):
    lines = []
    for at in range(count):
        if at % 19 == 0:
            lines += [f"Scene: Scene {at // 19} of {chapter}", f"When: Day {at}", "Before: The fire"]
        lines += [
            f"{chapter}.{at // 5 + 1}.{at % 5 + 1} Something happens, for the {at}th time.",
            "With: Ren, Mio, Moon lantern, Workshop",
            "Says: And so it goes on.",
            f"- Ren: Cheek = bruise {at % 7}",
            f"- Moon lantern: to {['Mio', 'Ren', 'nobody'][at % 3] if at < count - 1 else 'The Heron'}",
            "",
        ]
    return "\n".join(lines)


def timed(browser, what, step, awaited):
    start = time.monotonic()
    step()
    browser.wait_for(what, lambda: browser.evaluate(awaited))
    print(f"{time.monotonic() - start:6.2f} s  {what}", flush=True)


def shows(words):
    return f"document.querySelector('.outcome').textContent.includes({json.dumps(words)})"


def paste(browser, text):
    browser.evaluate(f"""(field => {{
        field.value += {json.dumps(text)}
        field.dispatchEvent(new Event("input", {{bubbles: true}}))
    }})(document.querySelector("textarea"))""")


def fill(browser, chapter):
    browser.click("Fill with a chapter")
    browser.click(f"Chapter {chapter}")


def take_in(browser, chapter, count):
    print(f"A chapter of {count} panels:")
    is_empty = "document.querySelector('textarea').value == ''"
    timed(browser, "paste", lambda: paste(browser, script(chapter, count)), "true")
    timed(browser, "preview", lambda: browser.click("Preview"), shows(f"Panels · {count:,}"))
    timed(browser, "take in", lambda: browser.click("Take it in"), is_empty)
    timed(browser, "fill and preview", lambda: fill(browser, chapter), shows("Nothing would change."))
    timed(browser, "one more letter", lambda: paste(browser, " "), shows("The text has changed"))
    browser.click("Preview")
    timed(browser, "take in unchanged", lambda: browser.click("Take it in"), is_empty)


def main(count):
    subprocess.run(["stet", "build"], cwd=PROJECT, check=True, capture_output=True)
    url = serve(PROJECT / "site/tmp/site") + "?screen=script"
    with tempfile.TemporaryDirectory(ignore_cleanup_errors=True) as name:
        with closing(Browser(Path(name) / "profile", url)) as browser:
            browser.find("Preview")
            take_in(browser, 3, count)
            take_in(browser, 4, CHAPTER_SIZE)


main(int(sys.argv[1]) if sys.argv[1:] else 4000)
