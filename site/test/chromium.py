"""Plays the built site in Chromium, for what a device does to a page and a page test can't."""
import contextlib
import functools
import http.server
import json
import os
import shutil
import subprocess
import tempfile
import threading
import time


class Tab:
    """A tab, driven by Chromium's DevTools protocol over a pair of pipes."""

    def __init__(self, browser, url):
        self.browser, self.url = browser, url
        self.unread, self.calls, self.session = b"", 0, {}
        target = self.call("Target.createTarget", url="about:blank")
        self.session = self.call("Target.attachToTarget", **target, flatten=True)
        self.call("Page.enable")

    def call(self, method, **params):
        self.calls += 1
        request = {"id": self.calls, "method": method, "params": params, **self.session}
        self.browser.stdin.write(json.dumps(request).encode() + b"\0")
        while True:
            while b"\0" not in self.unread:
                more = self.browser.stdout.read(1 << 20)
                assert more, "Chromium has stopped"
                self.unread += more
            message, self.unread = self.unread.split(b"\0", 1)
            reply = json.loads(message)
            if reply.get("id") == self.calls:
                assert "result" in reply, (method, reply)
                return reply["result"]

    def run(self, script):
        reply = self.call("Runtime.evaluate", expression=script, returnByValue=True, awaitPromise=True)
        assert "exceptionDetails" not in reply, reply
        return reply["result"].get("value")

    def wait_for_frames(self):
        self.run("(async () => { for (let i = 0; i < 6; i++) await new Promise(requestAnimationFrame) })()")

    def start_game(self):
        """With reduced motion and no timer, the page changes only when it's told to."""
        stillness = {"name": "prefers-reduced-motion", "value": "reduce"}
        self.call("Emulation.setEmulatedMedia", features=[stillness])
        self.call("Page.navigate", url=self.url)
        deadline = time.monotonic() + 60
        while not self.run("document.querySelector('.stage-arriving') != null"):
            assert time.monotonic() < deadline, "the page didn't load"
            time.sleep(0.1)
        self.click("Look without a timer")

    def click(self, label):
        self.run(f"""[...document.querySelectorAll('button, label')]
            .find(control => control.textContent.trim() == {json.dumps(label)}).click()""")
        self.wait_for_frames()

    def loupe(self, side):
        return self.run(f"document.getElementById('picture-{side}').getBoundingClientRect().toJSON()")

    def press(self, key):
        code = {"Tab": 9, "End": 35, "Home": 36}[key]
        for kind in ["keyDown", "keyUp"]:
            self.call("Input.dispatchKeyEvent", type=kind, key=key, windowsVirtualKeyCode=code)
        self.wait_for_frames()

    def resize(self, width, height, is_mobile=True):
        """A desktop's scroll bar takes up room, and a phone's doesn't."""
        self.call(
            "Emulation.setDeviceMetricsOverride",
            width=width, height=height, deviceScaleFactor=1, mobile=is_mobile,
        )


class QuietFiles(http.server.SimpleHTTPRequestHandler):
    def log_message(self, *_):
        pass


@contextlib.contextmanager
def open_tab():
    files = functools.partial(QuietFiles, directory=os.environ["SITE"])
    server = http.server.ThreadingHTTPServer(("127.0.0.1", 0), files)
    threading.Thread(target=server.serve_forever, daemon=True).start()
    profile = tempfile.mkdtemp()

    # Chromium wants its pipes at 3 and 4. It can't have its own sandbox when it's run by root.
    command = [
        "sh", "-c", 'exec "$@" 3<&0 4>&1 </dev/null >/dev/null 2>&1', "sh",
        os.environ.get("CHROME_PATH", "chromium"),
        "--headless", "--disable-gpu", "--remote-debugging-pipe", f"--user-data-dir={profile}",
    ] + (["--no-sandbox"] if os.geteuid() == 0 else [])

    # Closing its pipes ends it.
    try:
        with subprocess.Popen(command, stdin=subprocess.PIPE, stdout=subprocess.PIPE, bufsize=0) as browser:
            yield Tab(browser, f"http://127.0.0.1:{server.server_port}/?seed=7")
    finally:
        shutil.rmtree(profile, ignore_errors=True)
