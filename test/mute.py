#!/usr/bin/env python3
"""Runs mute.js in Chromium, beside the built site. A page test can't hear what a page plays."""
import os
import pathlib
import sys

from chromium import open_tab

site = pathlib.Path(os.environ["SITE"])
game = (site / "index.html").read_text(encoding="utf-8")
pages = {
    "/": ("text/html", game.replace("<head>", '<head><script src="/rig.js"></script>')),
    "/rig.js": ("text/javascript", "frameElement.rig(window)"),
    "/mute": ("text/html", '<body><script type="module" src="/mute.js"></script>'),
    "/mute.js": ("text/javascript", pathlib.Path(__file__).with_suffix(".js").read_text("utf-8")),
}

with open_tab(pages) as tab:
    tab.visit("/mute")
    report = tab.text("#report")

print(report)
sys.exit(0 if all(line.startswith("ok: ") for line in report.split("\n")) else 1)
