#!/usr/bin/env python3
"""Prints the sheets and the key to PDF, and checks that nothing open over them changes the paper.

A page test can't do this, since it sees neither sheets of paper nor what's drawn behind a dialog.
"""
import base64, re, sys, tempfile, time
from support.chromium import Browser, serve_site


def click(browser, label):
    button = f"[...document.querySelectorAll('button')].find(it => it.innerText.trim() == {label!r})"
    browser.expect(f"!!{button}", True)
    browser.run(f"{button}.click()")


def expect_open(browser, selector):
    browser.expect(f"!!document.querySelector({selector!r})?.checkVisibility()", True)


def open_menu(browser):
    click(browser, "New")
    expect_open(browser, "[role=menu]")


def ask_question(browser):
    click(browser, "Blank study")
    expect_open(browser, "dialog")


def open_unknown_things(browser):
    """These stand for whatever the page or its widgets may come to draw, wherever that is."""
    browser.run("""
        for (const parent of document.querySelectorAll('body, .app, main, .printable')) {
            const add = (tag, more) => parent.insertAdjacentElement(
                'afterbegin', Object.assign(document.createElement(tag), {innerText: 'Oud'}, more));
            add('p');
            add('dialog').showModal();
            add('div', {popover: 'manual'}).showPopover();
        }""")
    browser.expect("document.querySelectorAll(':modal').length", 5)


def printout(browser):
    """The number of pages, and all that's drawn on them."""
    time.sleep(0.5)
    pdf = base64.b64decode(browser.call(
        "Page.printToPDF", printBackground=True, generateTaggedPDF=False)["data"])
    return len(re.findall(rb"/Type /Page\b", pdf)), re.findall(rb"stream\n(.*?)endstream", pdf, re.S)


address, failures = serve_site(), []
for screen, pages in [("Sheets", 24), ("Key", 2)]:
    with tempfile.TemporaryDirectory(ignore_cleanup_errors=True) as profile:
        with Browser(profile) as browser:
            browser.open(address)
            # The example is replaced without a question until it has been changed.
            for label in ["Session 1", "Pin the whole session", screen]:
                click(browser, label)
            expect_open(browser, ".paper")
            alone = printout(browser)
            if alone[0] != pages:
                failures.append(f"{screen} took {alone[0]} pages, and not {pages}.")
            for cover in [open_menu, ask_question, open_unknown_things]:
                cover(browser)
                if (covered := printout(browser)) != alone:
                    failures.append(
                        f"{screen} printed differently after {cover.__name__}: {covered[0]} pages.")

sys.exit("\n".join(failures) or 0)
