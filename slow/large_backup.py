#!/usr/bin/env python3
"""Takes a series with many large scans through the built page in Chromium, into a file and back.

    slow/large_backup.py [SCANS]    # each is 4 MB, and needs some 20 MB of disk
"""
import base64
import json
import random
import subprocess
import sys
import tempfile
from contextlib import closing
from pathlib import Path

PROJECT = Path(__file__).resolve().parent.parent
sys.dont_write_bytecode = True
sys.path.append(str(PROJECT / "test"))
from driver import Browser, serve

SCAN_SIZE = 4 << 20
HAS_ROOM = "new Blob([new Uint8Array(600 << 20)]).slice(0, 1).text().then(() => true, () => false)"


def start(folder, url):
    browser = Browser(folder, url)

    # Until Chromium has finished starting up, it has room for only 500 MB of blobs.
    browser.wait_for("Chromium to start", lambda: browser.evaluate(HAS_ROOM))
    browser.call("HeapProfiler.collectGarbage")
    return browser


def open_file(browser, path):
    browser.choose("Open a series file", path)
    browser.click("Replace")
    browser.wait_for("the series", lambda: browser.title() == "Large")


def scan(number):
    return random.Random(number).randbytes(SCAN_SIZE)


def add_scans(browser, folder, count):
    panels = [{"id": f"{at}", "place": {"chapter": 1, "page": at, "number": 1}} for at in range(count)]
    series = {"title": "Large", "scenes": [{"id": "all", "title": "All", "panels": panels}]}
    (folder / "bare.json").write_text(json.dumps({"series": series}))
    open_file(browser, folder / "bare.json")
    for number in range(count):
        path = folder / f"{number}.png"
        path.write_bytes(scan(number))
        browser.choose("Add a scan", path)
        browser.find("Zoom")
        path.unlink()
        browser.click("Next panel")


def check_file(path, count):
    contents = json.loads(path.read_bytes())
    panels = contents["series"]["scenes"][0]["panels"]
    assert len(panels) == count
    for number, panel in enumerate(panels):
        assert base64.b64decode(contents["pictures"][panel["picture"]]["bytes"]) == scan(number)


def main(count):
    subprocess.run(["stet", "build"], cwd=PROJECT, check=True, capture_output=True)
    url = serve(PROJECT / "site/tmp/site")
    with tempfile.TemporaryDirectory(ignore_cleanup_errors=True) as name:
        folder = Path(name)
        with closing(start(folder / "first", url)) as first:
            add_scans(first, folder, count)
            backup = first.download()

        check_file(backup, count)
        with closing(start(folder / "second", url)) as second:
            open_file(second, backup)
            check_file(second.download(), count)

        print(f"All {count} scans came back from a file of {backup.stat().st_size >> 20} MB.")


if __name__ == "__main__":
    main(int(sys.argv[1]) if sys.argv[1:] else 110)
