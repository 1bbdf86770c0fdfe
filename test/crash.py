#!/usr/bin/env python3
"""Kills Chromium after she changes the sheet, and looks at what's there when it starts again.

A page test can't kill its browser, so this is a script.
"""
import sys, tempfile, time

from chromium import Browser, becomes_true, serve_site

# Chromium puts off writing a site's local storage for longer than this.
SECONDS_BEFORE_CRASH = 3


def outlasts_crash(change):
    with tempfile.TemporaryDirectory(ignore_cleanup_errors=True) as profile:
        with Browser(profile, address) as browser:
            before = browser.sheet()
            change(browser)
            assert becomes_true(lambda: browser.sheet() != before), "nothing changed"
            time.sleep(SECONDS_BEFORE_CRASH)
            hers = browser.sheet()

        with Browser(profile, address) as browser:
            return becomes_true(lambda: browser.sheet() == hers)


def pick_camera(browser):
    browser.evaluate('document.querySelector("#kit-toggle").click()')
    assert becomes_true(lambda: browser.evaluate('!!document.querySelector(".cameras")'))
    browser.press("APS-C")


CHANGES = {
    "her lens": lambda browser: browser.press("135 mm"),
    "her kit": pick_camera,
    "her units": lambda browser: browser.press("Feet"),
    "her room": lambda browser: browser.enter(".side input", "4.37"),
    "the job's name": lambda browser: browser.enter(".sheet input", "Acme"),
}

address = serve_site()
lost = [name for name, change in CHANGES.items() if not outlasts_crash(change)]
if lost:
    sys.exit(f"A crash lost {', '.join(lost)}.")
