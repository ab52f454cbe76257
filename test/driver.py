"""Drives the built page in Chromium, for the scripts here and in slow/."""
import fcntl
import functools
import http.server
import json
import os
import subprocess
import sys
import threading
import time


class QuietHandler(http.server.SimpleHTTPRequestHandler):
    def log_message(self, *_):
        pass


def serve(site):
    """Returns the address of a server that lasts as long as the script."""
    handler = functools.partial(QuietHandler, directory=site)
    server = http.server.ThreadingHTTPServer(("127.0.0.1", 0), handler)
    threading.Thread(target=server.serve_forever, daemon=True).start()
    return f"http://127.0.0.1:{server.server_port}/"


class Browser:
    """A new profile, which is driven by the DevTools protocol. Steps go to the tab in `session`."""

    def __init__(self, folder, url):
        self.downloads = folder / "downloads"
        self.downloads.mkdir(parents=True)
        (their_input, self.input), (self.output, their_output) = os.pipe(), os.pipe()
        theirs = [fcntl.fcntl(end, fcntl.F_DUPFD, 10) for end in (their_input, their_output)]
        os.close(their_output)
        self.process = subprocess.Popen(
            [os.environ.get("CHROME_PATH", "chromium"), "--headless", "--no-sandbox",
             "--remote-debugging-pipe", "--window-size=1400,900", f"--user-data-dir={folder}"],
            preexec_fn=lambda: (os.dup2(theirs[0], 3), os.dup2(theirs[1], 4)),
            close_fds=False,
            stderr=subprocess.DEVNULL,
        )
        for end in theirs:
            os.close(end)

        self.unread, self.session, self.chooser = b"", {}, None
        self.call("Browser.setDownloadBehavior", behavior="allow", downloadPath=str(self.downloads))
        self.open_tab(url)

    def open_tab(self, url):
        self.session = {}
        tab = self.call("Target.createTarget", url=url)["targetId"]
        self.switch_to(self.call("Target.attachToTarget", targetId=tab, flatten=True))
        self.call("Page.enable")
        self.call("Page.setInterceptFileChooserDialog", enabled=True)
        return self.session

    def switch_to(self, session):
        self.session = session
        self.call("Page.bringToFront")

    def close(self):
        self.process.terminate()
        self.process.wait()

    def call(self, method, **params):
        request = {"id": 1, "method": method, "params": params, **self.session}
        os.write(self.input, json.dumps(request).encode() + b"\0")
        while True:
            while b"\0" not in self.unread:
                self.unread += os.read(self.output, 1 << 16) or sys.exit("Chromium has gone.")
            text, self.unread = self.unread.split(b"\0", 1)
            message = json.loads(text)
            if message.get("method") == "Page.fileChooserOpened":
                self.chooser = message["params"]["backendNodeId"]
            if "id" in message:
                return message["result"]

    def evaluate(self, code):
        answer = self.call("Runtime.evaluate", expression=code, returnByValue=True, awaitPromise=True)
        return answer["result"].get("value")

    def wait_for(self, what, find):
        deadline = time.monotonic() + 240
        while time.monotonic() < deadline:
            screen = self.evaluate("document.body?.innerText") or ""
            if any(words in screen for words in ["Something went wrong", "couldn't", "isn't a series"]):
                sys.exit(f"FAILED: waiting for {what}, the page ends with {screen[-120:]!r}.")
            if found := find():
                return found
            time.sleep(0.05)
        sys.exit(f"FAILED: gave up waiting for {what}.")

    def find(self, label):
        return self.wait_for(label, lambda: self.evaluate(f"""(() => {{
            const box = [...document.querySelectorAll("button, [role=menuitem]")]
              .find(it => (it.ariaLabel ?? it.textContent).trim() == {json.dumps(label)})
              ?.getBoundingClientRect()
            return box?.width && [box.x + box.width / 2, box.y + box.height / 2]
        }})()"""))

    def click(self, label):
        x, y = self.find(label)
        for kind in ["mousePressed", "mouseReleased"]:
            self.call("Input.dispatchMouseEvent", type=kind, x=x, y=y, button="left", clickCount=1)

    def press(self, key, code, has_ctrl=False):
        for kind in ["rawKeyDown", "keyUp"]:
            self.call("Input.dispatchKeyEvent", type=kind, key=key, windowsVirtualKeyCode=code,
                      modifiers=2 if has_ctrl else 0)

    def choose(self, label, path):
        self.chooser = None
        self.click(label)
        field = self.wait_for("the file chooser", lambda: self.chooser)
        self.call("DOM.setFileInputFiles", backendNodeId=field, files=[str(path)])

    def title(self):
        return self.evaluate("document.querySelector('header .title')?.textContent")

    def download(self):
        self.click("Series")
        self.click("Download this series")
        return self.wait_for("the download", lambda: next(self.downloads.glob("*.json"), None))
