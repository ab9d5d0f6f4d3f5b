#!/usr/bin/env python3
"""A mouse can be set to count two slow clicks as a double click, which a page test can't make."""
import time
from chromium import control, run_cases


def click(tab, label, count):
    x, y = tab.run(f"(box => [box.x + 20, box.y + 10])({control(label)}.getBoundingClientRect())")
    for event in ["mousePressed", "mouseReleased"]:
        tab.call("Input.dispatchMouseEvent", type=event, x=x, y=y, button="left", clickCount=count)


def slow_double_click(tab):
    tab.visit()
    tab.start_duel("A friend", opening="Place your own")
    for count, headline in [(1, "Blue to place 2B"), (2, "Blue to place 2B"), (1, "Red to place HB")]:
        click(tab, "Put down", count)
        time.sleep(1)
        assert tab.texts(".news strong") == [headline], tab.texts(".news strong")


run_cases((slow_double_click,))
