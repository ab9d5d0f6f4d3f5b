#!/usr/bin/env python3
"""Back can wake a frozen copy of the page, which mustn't take back the flicks played since.

Page tests have no back/forward cache, so this drives Chromium itself.
"""
import time
from chromium import run_cases

# The computer has begun to think once it's Blue's turn, and it shows its arrow with a price tag.
thinking, showing = ".news.blue", ".news.blue ~ .stage .tag"


def scene(tab):
    """The news, the notebook's figures, where everything lies, and what's saved."""
    return [
        tab.texts(".news > *, .team h2, .member .length, .bell p"),
        tab.run("[...document.querySelectorAll('[data-piece] > g')].map(it => it.getAttribute('transform'))"),
        tab.run("localStorage.duel"),
    ]


# The page watches for this itself, since the computer's arrow shows for less than a second.
def flick_until(tab, moment):
    tab.run(f"setInterval(() => window.has_come ||= !!document.querySelector('{moment}'), 20)")
    tab.flick("Red HB", 10)
    tab.wait_for("window.has_come")


def leave(tab):
    tab.run("window.is_first_visit = true")
    tab.visit("/icon.svg", host="localhost")


def go_back(tab, pages):
    tab.run(f"window.is_later_visit = true; history.go(-{pages})")
    tab.wait_for("!window.is_later_visit")


def expect_reload_to_find(tab, saved):
    tab.wait_for("!window.is_first_visit && document.querySelector('.news')")
    assert scene(tab) == saved, f"{scene(tab)[0]} in place of {saved[0]}"


def after_a_later_visit(tab, moment, delay):
    tab.visit()
    if moment:
        flick_until(tab, moment)
    leave(tab)
    tab.visit()
    tab.wait_for_text("Red to flick")
    tab.flick(tab.run("document.querySelector('.member:enabled').ariaLabel"), 10)
    tab.wait_for_text(f"{20 if moment else 22} flicks until the bell")
    tab.wait_for_text("Red to flick")
    saved = scene(tab)
    tab.browser.server.delay = delay
    go_back(tab, 2)
    expect_reload_to_find(tab, saved)


def left_while_the_computer_places(tab):
    tab.visit()
    tab.start_duel("Prefect", opening="Place your own")
    tab.press("Put down")
    time.sleep(1)
    leave(tab)
    with tab.browser.tab() as other:
        other.visit()
        other.start_duel("A friend", desk="Art")
        other.flick("Red HB", 40)
        other.flick("Blue HB", 40)
        other.wait_for_text("Red to flick")
        saved = scene(other)
    go_back(tab, 1)
    expect_reload_to_find(tab, saved)
    assert tab.texts(".member .length")[1::3] == ["146 mm", "146 mm"]


def already_behind(tab):
    tab.visit()
    tab.start_duel("A friend")
    with tab.browser.tab() as other:
        other.visit()
        other.flick("Red 2B", 40)
        other.flick("Blue 2H", 50)
        other.wait_for_text("Red to flick")
        assert tab.texts(".bell p") == ["24 flicks until the bell"]
        leave(tab)
        go_back(tab, 1)
        expect_reload_to_find(tab, scene(other))
    assert tab.texts(".member .length")[::5] == ["145 mm", "144 mm"]


# DevTools can't reach a page that's being reloaded, so it stops that itself.
def reload_is_stopped(tab):
    tab.visit()
    tab.start_duel("A friend")
    tab.run("addEventListener('pageshow', () => setTimeout(() => stop(), 500), { once: true })")
    leave(tab)
    tab.visit()
    tab.flick("Red 2B", 40)
    tab.wait_for_text("Blue to flick")
    saved = scene(tab)
    tab.browser.server.delay = 2.5
    go_back(tab, 2)
    tab.wait_for_text("Fetching the duel as it was last saved")
    assert tab.texts("button") == ["Try again"] and scene(tab) == [[], [], saved[2]]
    tab.press("Try again")
    expect_reload_to_find(tab, saved)


def nothing_is_newer(tab):
    tab.visit()
    flick_until(tab, showing)
    leave(tab)
    go_back(tab, 1)
    tab.wait_for_text("22 flicks until the bell")
    assert tab.run("window.is_first_visit"), "Chromium didn't keep the page, or it was reloaded"


run_cases(
    (after_a_later_visit, None, 0),
    (after_a_later_visit, thinking, 2.5),
    (after_a_later_visit, showing, 0),
    (after_a_later_visit, showing, 2.5),
    (left_while_the_computer_places,),
    (already_behind,),
    (reload_is_stopped,),
    (nothing_is_newer,),
)
