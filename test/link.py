#!/usr/bin/env python3
"""Opens what "Copy link" puts on the real clipboard, just as it is, in a browser with nothing saved.

A page test can only open a path on its own site, so this is a script.
"""
import tempfile

from chromium import Browser, becomes_true, serve_site

MARKS = '[...document.querySelectorAll("td.from-wall")].map(cell => cell.innerText)'


def expect_the_85_mm_sheet(browser):
    wanted = ["0.30 m", "1.30 m", "3.00 m", "3.70 m"]
    assert becomes_true(lambda: browser.evaluate(MARKS) == wanted), browser.sheet()
    assert browser.evaluate('document.querySelector(".stamp").textContent') == "Ready to tape"


def copy_link(address, options):
    """Goes to the address in a new browser, and chooses whatever the 85 mm sheet still lacks."""
    with tempfile.TemporaryDirectory(ignore_cleanup_errors=True) as profile:
        with Browser(profile, address) as browser:
            for option in options:
                browser.press(option)
            expect_the_85_mm_sheet(browser)

            browser.allow_clipboard()
            browser.press("Copy link")
            link = becomes_true(lambda: browser.evaluate("navigator.clipboard.readText()"))
            assert link and link.startswith(site), f"from {address}, the clipboard has {link}"
            return link


site = serve_site()
for path in ["", "index.html?x=1"]:
    link = copy_link(site + path, ["Head and shoulders", "85 mm", "1.80 m paper", "1.00 m gap"])

    # The first link has to open, and so does one that's copied after arriving by it.
    for _ in range(2):
        link = copy_link(link, [])
