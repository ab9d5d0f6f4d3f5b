#!/usr/bin/env python3
"""Only the mouse's left button pulls a pencil or carries one. A page test can't drag with the others."""
from chromium import run_cases


def drag(tab, button, start, end):
    """Drags between two points, which are in millimeters from the desk's middle."""
    top = tab.run("document.querySelector('.desk-top').getBoundingClientRect().toJSON()")
    scale = top["width"] / 640
    for event, (x, y) in [("mousePressed", start), ("mouseMoved", end), ("mouseReleased", end)]:
        x, y = top["x"] + (x + 320) * scale, top["y"] + (y + 210) * scale
        tab.call("Input.dispatchMouseEvent", type=event, x=x, y=y, button=button, clickCount=1)
    tab.run("new Promise(done => requestAnimationFrame(() => requestAnimationFrame(done)))")


def begin(tab, opening):
    tab.call("Emulation.setDeviceMetricsOverride", width=1280, height=800, deviceScaleFactor=1, mobile=False)
    tab.visit()
    tab.start_duel("A friend", opening=opening)
    tab.wait_for("!document.querySelector('dialog')")


def pulling(tab):
    begin(tab, "Usual places")
    for button, left in [("right", 24), ("middle", 24), ("left", 23)]:
        drag(tab, button, (-180, 0), (-232, 0))
        shown = tab.texts(".controls h2, .bell p")
        assert shown == ["How to flick", f"{left} flicks until the bell"], f"{button}: {shown}"


def carrying(tab):
    begin(tab, "Place your own")
    usual, carried = ["115 mm", "138 mm left", "18° left"], ["70 mm", "100 mm left", "18° left"]
    for button, readings in [("right", usual), ("middle", usual), ("left", carried)]:
        drag(tab, button, (-205, -138), (-250, -100))
        assert tab.texts(".reading") == readings, f"{button}: {tab.texts('.reading')}"


run_cases((pulling,), (carrying,))
