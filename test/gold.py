#!/usr/bin/env python3
"""Reads the title's colors in Chromium, under a real pointer. A page test can't read a color."""
import functools
import http.server
import json
import os
import shutil
import signal
import subprocess
import sys
import tempfile
import threading
import time

GOLD = "rgb(255, 201, 60)"


class Tab:
    """Speaks the DevTools protocol, in which each message ends with a zero byte."""

    def __init__(self, browser):
        self.browser, self.count, self.session = browser, 0, {}
        target = self.call("Target.createTarget", url="about:blank")
        self.session = self.call("Target.attachToTarget", flatten=True, **target)
        self.call("Emulation.setFocusEmulationEnabled", enabled=True)
        size = {"width": 1280, "height": 720, "deviceScaleFactor": 1, "mobile": False}
        self.call("Emulation.setDeviceMetricsOverride", **size)

    def call(self, method, **params):
        self.count += 1
        message = {"id": self.count, "method": method, "params": params, **self.session}
        self.browser.stdin.write(json.dumps(message).encode() + b"\0")
        self.browser.stdin.flush()
        while True:
            text = bytearray()
            while (byte := self.browser.stdout.read(1)) != b"\0":
                text += byte or sys.exit("Chromium has gone.")
            reply = json.loads(text)
            if reply.get("id") == self.count:
                return reply.get("result") if "result" in reply else sys.exit(f"{method}: {reply}")

    def read(self, code):
        return self.call("Runtime.evaluate", expression=code, returnByValue=True)["result"].get("value")

    def wait_for(self, selector, more="true"):
        while not self.read(f"document.querySelector({selector!r}) !== null && {more}"):
            time.sleep(0.05)

    def text(self, selector):
        self.wait_for(selector)
        return self.read(f"document.querySelector({selector!r}).textContent")

    def settle(self):
        """Waits for the pointer's place to be drawn, and for colors to stop fading."""
        frames = "new Promise(done => requestAnimationFrame(() => requestAnimationFrame(done)))"
        self.call("Runtime.evaluate", expression=frames, awaitPromise=True)
        self.wait_for("main", "document.getAnimations().every(it => it.playState != 'running')")

    def move_to(self, selector):
        self.wait_for(selector)
        self.settle()
        box = self.read(f"document.querySelector({selector!r}).getBoundingClientRect().toJSON()")
        self.place = {"x": box["x"] + box["width"] / 2, "y": box["y"] + box["height"] / 2}
        self.nudge(0)

    def nudge(self, pixels):
        self.place["x"] += pixels
        self.call("Input.dispatchMouseEvent", type="mouseMoved", **self.place)

    def click(self, selector):
        self.move_to(selector)
        for kind in ["mousePressed", "mouseReleased"]:
            self.call("Input.dispatchMouseEvent", type=kind, button="left", clickCount=1, **self.place)

    def press(self, key):
        code, text = {"Enter": (13, "\r"), "Tab": (9, "")}.get(key, (0, key))
        self.call("Input.dispatchKeyEvent", type="keyDown", key=key, text=text, windowsVirtualKeyCode=code)
        self.call("Input.dispatchKeyEvent", type="keyUp", key=key, windowsVirtualKeyCode=code)

    def gold(self):
        self.settle()
        return self.read(f"""[...document.querySelectorAll("nav button")]
            .filter(button => getComputedStyle(button).backgroundColor == {GOLD!r})
            .map(button => button.ariaLabel ?? button.textContent)""")


def expect(what, found, wanted):
    if found != wanted:
        sys.exit(f"failed: {what}: expected {wanted}, but found {found}")
    print(f"ok: {what}")


def finish_market(tab):
    """Goes from the market's start to the title, with the pointer left over the Troll."""
    for letter in tab.text(".word"):
        tab.press(letter)
    tab.click(".recital footer button:nth-child(2)")
    tab.wait_for("#quest-troll:hover")


def play(tab, site):
    tab.call("Page.navigate", url=f"{site}/?market=2027-01-10")
    tab.click("#market")
    finish_market(tab)
    expect("a choice that the pointer rests on isn't gold", tab.gold(), ["Market Day"])
    tab.press("Enter")
    expect("Enter starts the gold one", tab.text(".word"), "praiseworthy")

    finish_market(tab)
    tab.nudge(3)
    expect("a choice that the pointer moves over is gold", tab.gold(), ["Face the Troll"])
    tab.press("Enter")
    expect("Enter starts that one", tab.text(".daylight").strip(), "60 s")

    # This date is long past, so "Today's market" is on offer.
    tab.call("Page.navigate", url=f"{site}/?market=2000-01-01")
    tab.move_to(".today")
    expect("the way to today's market isn't gold", tab.gold(), ["Market Day"])
    tab.move_to("#quest-troll")
    tab.press("Tab")
    expect("Tab takes the gold from under the pointer", tab.gold(), ["Face the Wizard"])
    tab.click(".mute")
    expect("none is gold while Enter would start none", tab.gold(), [])
    tab.move_to("#quest-wizard")
    expect("the pointer brings the gold back", tab.gold(), ["Face the Wizard"])


class Handler(http.server.SimpleHTTPRequestHandler):
    def log_message(self, *args):
        pass


names = [os.environ.get("CHROME_PATH", ""), "chromium", "chromium-browser", "google-chrome"]
chromium = next(filter(shutil.which, names), None) or sys.exit("This test needs Chromium.")
handler = functools.partial(Handler, directory=os.environ["SITE"])
server = http.server.ThreadingHTTPServer(("127.0.0.1", 0), handler)
threading.Thread(target=server.serve_forever, daemon=True).start()
signal.signal(signal.SIGALRM, lambda *_: sys.exit("failed: the page took too long"))
signal.alarm(300)
with tempfile.TemporaryDirectory(ignore_cleanup_errors=True) as profile:
    flags = ["--headless", "--disable-background-networking", f"--user-data-dir={profile}"]
    if os.geteuid() == 0:
        flags.append("--no-sandbox")  # Root can't have Chromium's sandbox.

    # Chromium reads its orders from descriptor 3, and answers on 4.
    command = ["sh", "-c", 'exec "$@" 3<&0 4>&1 >/dev/null 2>&1', "sh", chromium, *flags]
    pipes = {"stdin": subprocess.PIPE, "stdout": subprocess.PIPE}
    browser = subprocess.Popen([*command, "--remote-debugging-pipe"], start_new_session=True, **pipes)
    try:
        play(Tab(browser), f"http://127.0.0.1:{server.server_port}")
    finally:
        os.killpg(browser.pid, signal.SIGKILL)
        browser.wait()
