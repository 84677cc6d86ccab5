#!/usr/bin/env python3
"""Reads the title's colors in Chromium, under a real pointer. A page test can't read a color."""
from chromium import expect, open_tab

GOLD = "rgb(255, 201, 60)"


def gold(tab):
    """The choices that are gold."""
    tab.settle()
    return tab.read(f"""[...document.querySelectorAll("nav button")]
        .filter(button => getComputedStyle(button).backgroundColor == {GOLD!r})
        .map(button => button.ariaLabel ?? button.textContent)""")


def finish_market(tab):
    """Goes from the market's start to the title, with the pointer left over the Troll."""
    for letter in tab.text(".word"):
        tab.press(letter)
    tab.click(".recital footer button:nth-child(2)")
    tab.wait_for("#quest-troll:hover")


with open_tab() as tab:
    tab.visit("/?market=2027-01-10")
    tab.click("#market")
    finish_market(tab)
    expect("a choice that the pointer rests on isn't gold", gold(tab), ["Market Day"])
    tab.press("Enter")
    expect("Enter starts the gold one", tab.text(".word"), "praiseworthy")

    finish_market(tab)
    tab.nudge(3)
    expect("a choice that the pointer moves over is gold", gold(tab), ["Face the Troll"])
    tab.press("Enter")
    expect("Enter starts that one", tab.text(".daylight").strip(), "60 s")

    # This date is long past, so "Today's market" is on offer.
    tab.visit("/?market=2000-01-01")
    tab.move_to(".today")
    expect("the way to today's market isn't gold", gold(tab), ["Market Day"])
    tab.move_to("#quest-troll")
    tab.press("Tab")
    expect("Tab takes the gold from under the pointer", gold(tab), ["Face the Wizard"])
    tab.click(".mute")
    expect("none is gold while Enter would start none", gold(tab), [])
    tab.move_to("#quest-wizard")
    expect("the pointer brings the gold back", gold(tab), ["Face the Wizard"])
