#!/usr/bin/env python3
"""Every window from 320 by 240 up can show each part of a duel, by touch or with a mouse's scroll bars.

A page test would take seconds for each size, so this drives Chromium itself.
"""
import json, pathlib, random
from chromium import run_cases

# The smallest sizes, those on each side of a change of layout, and some at random.
widths = [320, 412, 567, 568, 640, 768, 769, 1280]
heights = [240, 320, 380, 480, 481, 800]
chance = random.Random(1)
sizes = [(width, height) for width in widths for height in heights]
sizes += [(chance.randint(320, 900), chance.randint(240, 700)) for _ in range(24)]


def placing(tab):
    tab.start_duel("A friend", desk="Wet lunch", opening="Place your own")
    tab.press("Put down")
    for label, amount in [("Forward", 220), ("Across", 0), ("Turn", 0)]:
        tab.slide(label, amount)
    tab.wait_for_text("Blocked by the pencil case")


# A phone's fonts may be wider than those that the page finds here.
def in_wide_fonts(tab):
    placing(tab)
    tab.run("document.documentElement.style = '--font-sans: DejaVu Sans; --font-heading: DejaVu Serif'")


def aiming(tab):
    tab.start_duel("A friend")
    tab.press("Red HB")
    tab.slide("Aim", -170)


# This is longer than a real flick's news is ever likely to be.
def long_news(tab):
    tab.start_duel("A friend")
    news = "Blue 2B paid 50 mm. Red 2B and Red HB and Red 2H and Blue 2B and Blue HB fell off!"
    tab.run(f"document.querySelector('.news p').textContent = '{news}'")


# Two pencils fall, and length settles it, which makes for the wordiest result.
def result(tab):
    moves = [(0, 180, 80), (3, 0, 80), (2, 340, 40), (4, 180, 1)] + [(1, 0, 1), (4, 180, 1)] * 10
    flicks = [dict(pencil=pencil, spot=0, heading=heading, strength=strength) for pencil, heading, strength in moves]
    duel = dict(setup=dict(layout="maths", computer=None, first="red"), flicks=flicks)
    tab.run(f"localStorage.duel = '{json.dumps(duel)}'; location.reload()")
    tab.wait_for_text("Absent: Red 2B, Blue 2B.")


def new_duel(tab):
    tab.press("New duel")


def rules(tab):
    tab.press("Rules")


def in_every_window(tab, prepare, is_touch):
    tab.call("Emulation.setTouchEmulationEnabled", enabled=is_touch)
    tab.call("Emulation.setEmulatedMedia", features=[{"name": "prefers-reduced-motion", "value": "reduce"}])
    tab.visit()
    prepare(tab)
    tab.run(pathlib.Path(__file__).with_suffix(".js").read_text())
    wrong = []
    for width, height in sizes:
        tab.call("Emulation.setDeviceMetricsOverride", width=width, height=height, deviceScaleFactor=1, mobile=is_touch)
        if (faults := tab.run("layoutFaults()")) != []:
            wrong.append(f"{width} by {height}: {faults}")
    assert not wrong, f"it's wrong at {len(wrong)} of {len(sizes)} sizes, such as " + "\n".join(wrong[:5])


parts = [placing, in_wide_fonts, aiming, long_news, result, new_duel, rules]
run_cases(*[(in_every_window, part, is_touch) for part in parts for is_touch in [True, False]])
