#!/usr/bin/env python3
"""The countdown turns red and bold with four flicks left. A page test can't read a color or a weight."""
from chromium import run_cases

ink, red = ["rgb(35, 42, 77)", "400"], ["rgb(194, 45, 36)", "700"]


def countdown(tab):
    tab.visit()
    tab.start_duel("A friend")
    flicks = [("Red 2H", 40), ("Blue 2B", 40)] + [("Red HB", 1), ("Blue HB", 1)] * 9
    for played, (name, strength) in enumerate(flicks, 1):
        tab.flick(name, strength)
        left = 24 - played
        tab.wait_for_text(f"{left} flicks until the bell")
        look = tab.run("(it => [it.color, it.fontWeight])(getComputedStyle(document.querySelector('.bell p')))")
        assert look == (ink if left >= 5 else red), f"with {left} left, it's {look}"


run_cases((countdown,))
