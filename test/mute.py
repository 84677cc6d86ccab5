#!/usr/bin/env python3
"""Runs mute.js in Chromium, beside the built site. A page test can't hear what a page plays."""
import http.server
import os
import pathlib
import queue
import shutil
import signal
import subprocess
import sys
import tempfile
import threading

site = pathlib.Path(os.environ["SITE"])
game = (site / "index.html").read_text(encoding="utf-8")
pages = {
    "/": ("text/html", game.replace("<head>", '<head><script src="/rig.js"></script>')),
    "/rig.js": ("text/javascript", "frameElement.rig(window)"),
    "/mute": ("text/html", '<body><script type="module" src="/mute.js"></script>'),
    "/mute.js": ("text/javascript", pathlib.Path(__file__).with_suffix(".js").read_text("utf-8")),
}
reports = queue.Queue()


class Handler(http.server.SimpleHTTPRequestHandler):
    def __init__(self, *args):
        super().__init__(*args, directory=site)

    def do_GET(self):
        path = self.path.partition("?")[0]
        if path in pages:
            self.reply(*pages[path])
        else:
            super().do_GET()

    def do_POST(self):
        report = self.rfile.read(int(self.headers["Content-Length"])).decode()
        self.reply("text/plain", "")
        reports.put(report)

    def reply(self, content_type, body):
        self.send_response(200)
        self.send_header("Content-Type", f"{content_type}; charset=utf-8")
        self.end_headers()
        self.wfile.write(body.encode())

    def log_message(self, *args):
        pass


def find_chromium():
    names = [os.environ.get("CHROME_PATH", ""), "chromium", "chromium-browser", "google-chrome"]
    return next(filter(shutil.which, names), None) or sys.exit("This test needs Chromium.")


server = http.server.ThreadingHTTPServer(("127.0.0.1", 0), Handler)
threading.Thread(target=server.serve_forever, daemon=True).start()
with tempfile.TemporaryDirectory(ignore_cleanup_errors=True) as profile:
    flags = ["--headless", "--disable-background-networking", f"--user-data-dir={profile}"]
    if os.geteuid() == 0:
        flags.append("--no-sandbox")  # Root can't have Chromium's sandbox.

    address = f"http://127.0.0.1:{server.server_port}/mute"
    browser = subprocess.Popen(
        [find_chromium(), *flags, address], stderr=subprocess.DEVNULL, start_new_session=True
    )
    try:
        report = reports.get(timeout=300)
    finally:
        os.killpg(browser.pid, signal.SIGKILL)
        browser.wait()

print(report)
sys.exit(0 if all(line.startswith("ok: ") for line in report.split("\n")) else 1)
