"""Serves the built site and drives Chromium at it, for what a page test can't see."""
import contextlib
import functools
import http.server
import json
import os
import shutil
import signal
import subprocess
import sys
import tempfile
import threading
import time


class QuietHandler(http.server.SimpleHTTPRequestHandler):
    def log_message(self, *_):
        pass


class Tab:
    def __init__(self, browser, port):
        self.browser, self.port = browser, port
        self.calls, self.unread, self.session = 0, b"", {}
        target = self.call("Target.createTarget", url="about:blank")
        self.session = self.call("Target.attachToTarget", flatten=True, **target)
        self.resize(1280, 800)

    def call(self, method, **params):
        """Makes a call in the DevTools protocol, whose messages each end with a zero byte."""
        self.calls += 1
        message = {"id": self.calls, "method": method, "params": params, **self.session}
        self.browser.stdin.write(json.dumps(message).encode() + b"\0")
        self.browser.stdin.flush()
        while True:
            while b"\0" not in self.unread:
                self.unread += self.browser.stdout.read1() or sys.exit("Chromium has gone")
            text, self.unread = self.unread.split(b"\0", 1)
            reply = json.loads(text)
            if reply.get("id") == self.calls:
                if "error" in reply:
                    raise RuntimeError(f"{method}: {reply['error']}")
                return reply["result"]

    def run(self, function, *arguments):
        """Calls a JavaScript function in the page, and gives its result."""
        reply = self.call("Runtime.evaluate", awaitPromise=True, returnByValue=True,
                          expression=f"({function})(...{json.dumps(arguments)})")
        if "exceptionDetails" in reply:
            raise AssertionError(reply["exceptionDetails"])
        return reply["result"].get("value")

    def wait_for(self, condition):
        deadline = time.monotonic() + 30
        while time.monotonic() < deadline:
            # A call is refused while one page gives way to the next.
            with contextlib.suppress(RuntimeError):
                if self.run(f"() => Boolean({condition})"):
                    return
            time.sleep(0.05)
        sys.exit(f"never came true: {condition}")

    def click(self, selector):
        self.run("selector => document.querySelector(selector).click()", selector)

    def resize(self, width, height):
        self.call("Emulation.setDeviceMetricsOverride",
                  width=width, height=height, deviceScaleFactor=1, mobile=False)

    def set_font_size(self, pixels):
        """Does what the font size in the browser's settings does."""
        self.call("Page.setFontSizes", fontSizes={"standard": pixels})
        self.wait_for(f"getComputedStyle(document.documentElement).fontSize == '{pixels}px'")

    def reduce_motion(self):
        """Does what the device's setting does, for as long as the tab is open."""
        self.call("Emulation.setEmulatedMedia",
                  features=[{"name": "prefers-reduced-motion", "value": "reduce"}])

    def visit(self, address):
        self.run("() => { window.hasBeenLeft = true }")
        self.call("Page.navigate", url=f"http://127.0.0.1:{self.port}{address}")
        self.wait_for("!window.hasBeenLeft && document.querySelector('.stage')")


@contextlib.contextmanager
def open_tab():
    signal.signal(signal.SIGALRM, lambda *_: sys.exit("timed out"))
    signal.alarm(300)
    handler = functools.partial(QuietHandler, directory=os.environ["SITE"])
    server = http.server.ThreadingHTTPServer(("127.0.0.1", 0), handler)
    threading.Thread(target=server.serve_forever, daemon=True).start()
    names = [os.environ.get("CHROME_PATH", ""), "chromium", "chromium-browser", "google-chrome"]
    program = next(filter(None, map(shutil.which, names)), None) or sys.exit("this needs Chromium")
    with tempfile.TemporaryDirectory(ignore_cleanup_errors=True) as profile:
        flags = ["--headless", "--remote-debugging-pipe", f"--user-data-dir={profile}",
                 "--disable-background-networking", "--disable-gpu"]
        if os.geteuid() == 0:
            flags.append("--no-sandbox")  # Chromium won't start as root without this.

        # Chromium reads the protocol from descriptor 3, and answers on 4.
        browser = subprocess.Popen(
            ["sh", "-c", 'exec "$@" 3<&0 4>&1 </dev/null >/dev/null 2>&1', "sh", program, *flags],
            stdin=subprocess.PIPE, stdout=subprocess.PIPE)
        try:
            yield Tab(browser, server.server_port)
        finally:
            browser.terminate()
            browser.wait()
