#!/usr/bin/env python3
"""Takes a series with many large scans through the built page in Chromium, into a file and back.

    slow/large_backup.py [SCANS]    # each is 4 MB, and needs some 20 MB of disk
"""
import base64
import fcntl
import functools
import http.server
import json
import os
import random
import subprocess
import sys
import tempfile
import threading
import time
from contextlib import closing
from pathlib import Path

PROJECT = Path(__file__).resolve().parent.parent
SCAN_SIZE = 4 << 20
HAS_ROOM = "new Blob([new Uint8Array(600 << 20)]).slice(0, 1).text().then(() => true, () => false)"


class QuietHandler(http.server.SimpleHTTPRequestHandler):
    def log_message(self, *_):
        pass


class Browser:
    """One tab in a new profile, which is driven by the DevTools protocol."""

    def __init__(self, folder, url):
        self.downloads = folder / "downloads"
        self.downloads.mkdir(parents=True)
        (their_input, self.input), (self.output, their_output) = os.pipe(), os.pipe()
        theirs = [fcntl.fcntl(end, fcntl.F_DUPFD, 10) for end in (their_input, their_output)]
        os.close(their_output)
        self.process = subprocess.Popen(
            [os.environ.get("CHROME_PATH", "chromium"), "--headless", "--no-sandbox",
             "--remote-debugging-pipe", "--window-size=1400,900", f"--user-data-dir={folder}"],
            preexec_fn=lambda: (os.dup2(theirs[0], 3), os.dup2(theirs[1], 4)),
            close_fds=False,
            stderr=subprocess.DEVNULL,
        )
        for end in theirs:
            os.close(end)

        self.unread, self.session, self.chooser = b"", {}, None
        self.call("Browser.setDownloadBehavior", behavior="allow", downloadPath=str(self.downloads))
        tab = self.call("Target.createTarget", url=url)["targetId"]
        self.session = self.call("Target.attachToTarget", targetId=tab, flatten=True)
        self.call("Page.enable")
        self.call("Page.setInterceptFileChooserDialog", enabled=True)

        # Until Chromium has finished starting up, it has room for only 500 MB of blobs.
        self.wait_for("Chromium to start", lambda: self.evaluate(HAS_ROOM))
        self.call("HeapProfiler.collectGarbage")

    def close(self):
        self.process.terminate()
        self.process.wait()

    def call(self, method, **params):
        request = {"id": 1, "method": method, "params": params, **self.session}
        os.write(self.input, json.dumps(request).encode() + b"\0")
        while True:
            while b"\0" not in self.unread:
                self.unread += os.read(self.output, 1 << 16) or sys.exit("Chromium has gone.")
            text, self.unread = self.unread.split(b"\0", 1)
            message = json.loads(text)
            if message.get("method") == "Page.fileChooserOpened":
                self.chooser = message["params"]["backendNodeId"]
            if "id" in message:
                return message["result"]

    def evaluate(self, code):
        answer = self.call("Runtime.evaluate", expression=code, returnByValue=True, awaitPromise=True)
        return answer["result"].get("value")

    def wait_for(self, what, find):
        deadline = time.monotonic() + 240
        while time.monotonic() < deadline:
            screen = self.evaluate("document.body?.innerText") or ""
            if any(words in screen for words in ["Something went wrong", "couldn't", "isn't a series"]):
                sys.exit(f"FAILED: waiting for {what}, the page ends with {screen[-120:]!r}.")
            if found := find():
                return found
            time.sleep(0.05)
        sys.exit(f"FAILED: gave up waiting for {what}.")

    def find(self, label):
        return self.wait_for(label, lambda: self.evaluate(f"""(() => {{
            const box = [...document.querySelectorAll("button, [role=menuitem]")]
              .find(it => (it.ariaLabel ?? it.textContent).trim() == {json.dumps(label)})
              ?.getBoundingClientRect()
            return box?.width && [box.x + box.width / 2, box.y + box.height / 2]
        }})()"""))

    def click(self, label):
        x, y = self.find(label)
        for kind in ["mousePressed", "mouseReleased"]:
            self.call("Input.dispatchMouseEvent", type=kind, x=x, y=y, button="left", clickCount=1)

    def choose(self, label, path):
        self.chooser = None
        self.click(label)
        field = self.wait_for("the file chooser", lambda: self.chooser)
        self.call("DOM.setFileInputFiles", backendNodeId=field, files=[str(path)])

    def open_file(self, path):
        self.choose("Open a series file", path)
        self.click("Replace")
        self.wait_for("the series", lambda: self.evaluate("document.body.innerText.includes('Large')"))

    def download(self):
        self.click("Series")
        self.click("Download this series")
        return self.wait_for("the download", lambda: next(self.downloads.glob("*.json"), None))


def scan(number):
    return random.Random(number).randbytes(SCAN_SIZE)


def add_scans(browser, folder, count):
    panels = [{"id": f"{at}", "place": {"chapter": 1, "page": at, "number": 1}} for at in range(count)]
    series = {"title": "Large", "scenes": [{"id": "all", "title": "All", "panels": panels}]}
    (folder / "bare.json").write_text(json.dumps({"series": series}))
    browser.open_file(folder / "bare.json")
    for number in range(count):
        path = folder / f"{number}.png"
        path.write_bytes(scan(number))
        browser.choose("Add a scan", path)
        browser.find("Zoom")
        path.unlink()
        browser.click("Next panel")


def check_file(path, count):
    contents = json.loads(path.read_bytes())
    panels = contents["series"]["scenes"][0]["panels"]
    assert len(panels) == count
    for number, panel in enumerate(panels):
        assert base64.b64decode(contents["pictures"][panel["picture"]]["bytes"]) == scan(number)


def main(count):
    subprocess.run(["stet", "build"], cwd=PROJECT, check=True, capture_output=True)
    handler = functools.partial(QuietHandler, directory=PROJECT / "site/tmp/site")
    server = http.server.ThreadingHTTPServer(("127.0.0.1", 0), handler)
    threading.Thread(target=server.serve_forever, daemon=True).start()
    url = f"http://127.0.0.1:{server.server_port}/"
    with tempfile.TemporaryDirectory(ignore_cleanup_errors=True) as name:
        folder = Path(name)
        with closing(Browser(folder / "first", url)) as first:
            add_scans(first, folder, count)
            backup = first.download()

        check_file(backup, count)
        with closing(Browser(folder / "second", url)) as second:
            second.open_file(backup)
            check_file(second.download(), count)

        print(f"All {count} scans came back from a file of {backup.stat().st_size >> 20} MB.")


if __name__ == "__main__":
    main(int(sys.argv[1]) if sys.argv[1:] else 110)
