#!/usr/bin/env python3
"""Kills Chromium soon after an edit, and checks that the edit is there when it's opened again.

A page test can't do this, since its browser always shuts down cleanly.
"""
import tempfile, time
from support.chromium import Browser, serve_site

SUMMARY = "document.querySelector('.orders hgroup p')?.textContent"


def expect_filled(browser, count):
    browser.expect(SUMMARY, f"{count} of 72 positions filled")


def clear_first_serving(browser):
    browser.run("document.querySelector('.place:not(.vacant)').focus()")
    browser.call("Input.dispatchKeyEvent", type="keyDown", key="Delete")


address = serve_site()
with tempfile.TemporaryDirectory(ignore_cleanup_errors=True) as profile:
    with Browser(profile) as browser:
        browser.open(address)
        expect_filled(browser, 72)
        # Chromium writes the first change to disk in five seconds, and holds back later ones.
        for filled in [71, 70]:
            clear_first_serving(browser)
            expect_filled(browser, filled)
            time.sleep(7)

    with Browser(profile) as browser:
        browser.open(address)
        expect_filled(browser, 70)
