#!/usr/bin/env python3
"""Back can wake a frozen copy of the page, which mustn't take back the flicks played since.

Page tests have no back/forward cache, so this drives Chromium itself.
"""
import time
from chromium import run_cases


def scene(tab):
    """The news, the notebook's figures, where everything lies, and what's saved."""
    return [
        tab.texts(".news > *, .team h2, .member .length, .bell p"),
        tab.run("[...document.querySelectorAll('[data-piece] > g')].map(it => it.getAttribute('transform'))"),
        tab.run("localStorage.duel"),
    ]


def leave(tab):
    tab.run("window.is_first_visit = true")
    tab.visit("/icon.svg", host="localhost")


def go_back(tab, pages):
    tab.run(f"window.is_later_visit = true; history.go(-{pages})")
    tab.wait_for("!window.is_later_visit")


def expect_back_to_find(tab, pages, saved):
    go_back(tab, pages)
    tab.wait_for("!window.is_first_visit && document.querySelector('.news')")
    assert scene(tab) == saved, f"{scene(tab)[0]} in place of {saved[0]}"


def after_a_later_visit(tab, moment, delay):
    tab.visit()
    if moment:
        tab.flick("Red HB", 10)
        tab.wait_for(f"document.querySelector('.news.blue') && document.querySelector('{moment}')")
    leave(tab)
    tab.visit()
    tab.wait_for_text("Red to flick")
    tab.flick(tab.run("document.querySelector('.member:enabled').ariaLabel"), 10)
    tab.wait_for_text(f"{20 if moment else 22} flicks until the bell")
    tab.wait_for_text("Red to flick")
    tab.browser.server.delay = delay
    expect_back_to_find(tab, 2, scene(tab))


def left_while_the_computer_places(tab):
    tab.visit()
    tab.start_duel("Prefect", opening="Place your own")
    tab.press("Put down")
    time.sleep(1)
    leave(tab)
    with tab.browser.tab() as other:
        other.visit()
        other.start_duel("A friend", desk="Art")
        other.flick("Red HB", 40)
        other.flick("Blue HB", 40)
        other.wait_for_text("Red to flick")
        saved = scene(other)
    expect_back_to_find(tab, 1, saved)
    assert tab.texts(".member .length")[1::3] == ["146 mm", "146 mm"]


def already_behind(tab):
    tab.visit()
    tab.start_duel("A friend")
    with tab.browser.tab() as other:
        other.visit()
        other.flick("Red 2B", 40)
        other.flick("Blue 2H", 50)
        other.wait_for_text("Red to flick")
        assert tab.texts(".bell p") == ["24 flicks until the bell"]
        leave(tab)
        expect_back_to_find(tab, 1, scene(other))
    assert tab.texts(".member .length")[::5] == ["145 mm", "144 mm"]


# The computer has begun to think once it's Blue's turn, and it shows its arrow with a price tag.
thinking, showing = ".news", ".tag"
run_cases(
    (after_a_later_visit, None, 0),
    (after_a_later_visit, thinking, 2.5),
    (after_a_later_visit, showing, 0),
    (after_a_later_visit, showing, 2.5),
    (left_while_the_computer_places,),
    (already_behind,),
)
