#!/usr/bin/env python3
"""Back can wake a frozen copy of the page, which mustn't take back the flicks played since.

Page tests have no back/forward cache, so this drives Chromium itself.
"""
from chromium import Browser

with Browser() as browser, browser.tab() as tab:
    tab.visit()
    tab.wait_for_text("24 flicks until the bell")
    tab.visit("/icon.svg")
    tab.visit()
    tab.press("Red HB", "Flick")
    tab.wait_for_text("22 flicks until the bell")
    tab.run("window.is_later_visit = true; history.go(-2)")
    tab.wait_for("!window.is_later_visit")
    tab.wait_for_text("22 flicks until the bell")
