#!/usr/bin/env python3
"""Presses Copy in a Chromium that refuses the clipboard. A page test's browser never does."""
from chromium import expect, open_tab

COPY = ".recital footer button:nth-child(3)"

# The page notes when the label changes, so that a slow machine can't miss one.
WATCH_LABEL = f"""
    window.labels = []
    const button = document.querySelector({COPY!r})
    new MutationObserver(() => labels.push([button.textContent, performance.now()]))
        .observe(button, {{ subtree: true, childList: true, characterData: true }})"""

with open_tab() as tab:
    tab.call("Browser.setPermission", permission={"name": "clipboard-write"}, setting="denied")
    tab.visit("/")
    tab.click("#quest-troll")
    for letter in tab.text(".word"):
        tab.press(letter)
    tab.wait_for(COPY)
    tab.read(WATCH_LABEL)
    tab.click(COPY)
    tab.wait_for(COPY, "labels.length >= 2")
    labels, times = zip(*tab.read("labels"))
    expect("Copy tells of the refusal, and then comes back", labels, ("Couldn’t copy", "Copy"))

    # A real timer can be late, so recital.tests has the exact time.
    expect("the refusal shows for two seconds", times[1] - times[0] > 1900, True)
