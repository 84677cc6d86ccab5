"""What the scripts in this folder share: a server for the built site, and a tab of Chromium on it."""
import contextlib
import http.server
import json
import os
import shutil
import signal
import subprocess
import sys
import tempfile
import threading
import time

LONGEST_SECONDS = 300


@contextlib.contextmanager
def open_tab(pages=None):
    """Serves the built site, and gives a blank tab. `pages` has the type and text of more paths."""
    signal.signal(signal.SIGALRM, lambda *_: sys.exit("failed: the page took too long"))
    signal.alarm(LONGEST_SECONDS)
    with serve(pages or {}) as site, start_chromium() as browser:
        yield Tab(browser, site)


def expect(what, found, wanted):
    if found != wanted:
        sys.exit(f"failed: {what}: expected {wanted}, but found {found}")
    print(f"ok: {what}")


@contextlib.contextmanager
def serve(pages):
    class Handler(http.server.SimpleHTTPRequestHandler):
        def __init__(self, *args):
            super().__init__(*args, directory=os.environ["SITE"])

        def do_GET(self):
            path = self.path.partition("?")[0]
            if path not in pages:
                return super().do_GET()
            content_type, body = pages[path]
            self.send_response(200)
            self.send_header("Content-Type", f"{content_type}; charset=utf-8")
            self.end_headers()
            self.wfile.write(body.encode())

        def log_message(self, *args):
            pass

    with http.server.ThreadingHTTPServer(("127.0.0.1", 0), Handler) as server:
        threading.Thread(target=server.serve_forever, daemon=True).start()
        try:
            yield f"http://127.0.0.1:{server.server_port}"
        finally:
            server.shutdown()


@contextlib.contextmanager
def start_chromium():
    names = [os.environ.get("CHROME_PATH", ""), "chromium", "chromium-browser", "google-chrome"]
    chromium = next(filter(shutil.which, names), None) or sys.exit("This test needs Chromium.")
    with tempfile.TemporaryDirectory(ignore_cleanup_errors=True) as profile:
        flags = ["--headless", "--disable-background-networking", f"--user-data-dir={profile}"]
        if os.geteuid() == 0:
            flags.append("--no-sandbox")  # Root can't have Chromium's sandbox.

        # Chromium reads its orders from descriptor 3, and answers on 4.
        command = ["sh", "-c", 'exec "$@" 3<&0 4>&1 >/dev/null 2>&1', "sh", chromium, *flags]
        pipes = {"stdin": subprocess.PIPE, "stdout": subprocess.PIPE}
        browser = subprocess.Popen([*command, "--remote-debugging-pipe"], start_new_session=True, **pipes)
        try:
            yield browser
        finally:
            os.killpg(browser.pid, signal.SIGKILL)
            browser.wait()


class Tab:
    """Speaks the DevTools protocol, in which each message ends with a zero byte."""

    def __init__(self, browser, site):
        self.browser, self.site, self.count, self.session = browser, site, 0, {}
        target = self.call("Target.createTarget", url="about:blank")
        self.session = self.call("Target.attachToTarget", flatten=True, **target)
        self.call("Emulation.setFocusEmulationEnabled", enabled=True)
        size = {"width": 1280, "height": 720, "deviceScaleFactor": 1, "mobile": False}
        self.call("Emulation.setDeviceMetricsOverride", **size)

    def call(self, method, **params):
        self.count += 1
        message = {"id": self.count, "method": method, "params": params, **self.session}
        self.browser.stdin.write(json.dumps(message).encode() + b"\0")
        self.browser.stdin.flush()
        while True:
            text = bytearray()
            while (byte := self.browser.stdout.read(1)) != b"\0":
                text += byte or sys.exit("Chromium has gone.")
            reply = json.loads(text)
            if reply.get("id") == self.count:
                return reply.get("result") if "result" in reply else sys.exit(f"{method}: {reply}")

    def visit(self, address):
        self.call("Page.navigate", url=self.site + address)

    def read(self, code):
        return self.call("Runtime.evaluate", expression=code, returnByValue=True)["result"].get("value")

    def wait_for(self, selector, more="true"):
        while not self.read(f"document.querySelector({selector!r}) !== null && {more}"):
            time.sleep(0.05)

    def text(self, selector):
        self.wait_for(selector)
        return self.read(f"document.querySelector({selector!r}).textContent")

    def settle(self):
        """Waits for the pointer's place to be drawn, and for colors to stop fading."""
        frames = "new Promise(done => requestAnimationFrame(() => requestAnimationFrame(done)))"
        self.call("Runtime.evaluate", expression=frames, awaitPromise=True)
        self.wait_for("main", "document.getAnimations().every(it => it.playState != 'running')")

    def move_to(self, selector):
        self.wait_for(selector)
        self.settle()
        box = self.read(f"document.querySelector({selector!r}).getBoundingClientRect().toJSON()")
        self.place = {"x": box["x"] + box["width"] / 2, "y": box["y"] + box["height"] / 2}
        self.nudge(0)

    def nudge(self, pixels):
        self.place["x"] += pixels
        self.call("Input.dispatchMouseEvent", type="mouseMoved", **self.place)

    def click(self, selector):
        self.move_to(selector)
        for kind in ["mousePressed", "mouseReleased"]:
            self.call("Input.dispatchMouseEvent", type=kind, button="left", clickCount=1, **self.place)

    def press(self, key):
        code, text = {"Enter": (13, "\r"), "Tab": (9, "")}.get(key, (0, key))
        self.call("Input.dispatchKeyEvent", type="keyDown", key=key, text=text, windowsVirtualKeyCode=code)
        self.call("Input.dispatchKeyEvent", type="keyUp", key=key, windowsVirtualKeyCode=code)
