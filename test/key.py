#!/usr/bin/env python3
"""Checks that every word on the key is whole and uncovered, on screen and at the widths of paper.

A page test can't do this, since it measures elements and not the lines of text in them.
"""
import json, random, sys, tempfile
from support.chromium import Browser, serve_site

# Paper's widths are those within Chromium's margins.
MEDIA = [("A4", "print", 717), ("Letter", "print", 739)] + [
    (f"a window {width} wide", "screen", width) for width in [1280, 800, 660, 390, 320]]

# Lists each text that leaves the page or any box around it, or runs into another text or a mark.
FIND_HIDDEN = """(() => {
    const hidden = [], drawn = [], range = document.createRange();
    const page = {left: 0, right: document.documentElement.clientWidth, top: -1e9, bottom: 1e9};
    // A line's box is a little taller than its letters.
    const inked = r => ({left: r.left + 1, right: r.right - 1, top: r.top + 3, bottom: r.bottom - 3});
    const within = (a, b) => a.left >= b.left && a.right <= b.right && a.top >= b.top && a.bottom <= b.bottom;
    const meet = (a, b) => a.left < b.right && b.left < a.right && a.top < b.bottom && b.top < a.bottom;
    const key = document.querySelector('.key');
    const walker = document.createTreeWalker(key, NodeFilter.SHOW_TEXT);
    for (let node; node = walker.nextNode();) {
        if (!node.data.trim() || node.parentElement.closest('thead')) continue;
        const boxes = [page];
        for (let it = node.parentElement; key.contains(it); it = it.parentElement) {
            if (!['inline', 'contents'].includes(getComputedStyle(it).display)) boxes.push(it.getBoundingClientRect());
        }
        range.selectNodeContents(node);
        const lines = [...range.getClientRects()].filter(it => it.width > 2).map(inked);
        if (!lines.length || !lines.every(line => boxes.every(box => within(line, box)))) hidden.push(node.data);
        drawn.push(...lines.map(line => ({node, line})));
    }
    const marks = [...key.querySelectorAll('.letter, .badge, svg')].map(it => [it, it.getBoundingClientRect()]);
    for (const {node, line} of drawn) {
        if (drawn.some(it => it.node != node && meet(it.line, line))
            || marks.some(([mark, box]) => !mark.contains(node) && meet(box, line))) hidden.push(node.data);
    }
    return JSON.stringify([...new Set(hidden)]);
})()"""


def drawn_name(rng, number):
    letters = rng.choice(["W", "HYDROXCITNELA_0127", "abcdé", "Rose de mai-", "عودورد"])
    return "".join(rng.choices(letters, k=rng.choice([3, 12, 26, 40, 120]))).strip() + f"_{number}"


def drawn_study(positions):
    """A served session with every mark that a key can have."""
    rng = random.Random(positions)
    ids = range(10)
    return {
        "setup": {
            "title": "W" * 70, "sessions": 1, "positions": positions,
            "samples": [{"id": id, "name": drawn_name(rng, id)} for id in ids],
            "panelists": [
                {"id": id, "name": drawn_name(rng, id), "excluded": rng.sample(ids, 4)} for id in ids]},
        "servings": [
            [{"panelist": id, "session": 0, "position": at}, {"sample": sample, "code": 950 + 8 * id + at}]
            for id in ids[1:] for at, sample in enumerate(rng.sample(ids, positions))],
        "served": [[0, {"heavy": [0, 1, 2], "pause_minutes": 3, "pauses_after_all": False, "absent": [1]}]],
        "away": [{"panelist": 0, "session": 0}]}


def show_key(browser, study):
    browser.expect("!!document.querySelector('.place')", True)
    browser.run(f"""{{
        const field = document.querySelector('input[type=file]'), chosen = new DataTransfer();
        chosen.items.add(new File([{json.dumps(json.dumps(study))}], 'study.json'));
        field.files = chosen.files;
        field.dispatchEvent(new Event('change', {{bubbles: true}}));
    }}""")
    browser.expect("document.querySelector('h1').textContent", study["setup"]["title"])
    browser.run("document.querySelector('[role=tab]:last-of-type').click()")
    browser.expect("!!document.querySelector('.key .excluded-badge')", True)


address, failures = serve_site(), []
for positions in range(1, 9):
    with tempfile.TemporaryDirectory(ignore_cleanup_errors=True) as profile:
        with Browser(profile) as browser:
            browser.open(address)
            show_key(browser, drawn_study(positions))
            for name, media, width in MEDIA:
                browser.call("Emulation.setScrollbarsHidden", hidden=media == "print")
                browser.call("Emulation.setEmulatedMedia", media=media)
                browser.call("Emulation.setDeviceMetricsOverride",
                             width=width, height=900, deviceScaleFactor=1, mobile=False)
                browser.expect("innerWidth", width)
                if hidden := json.loads(browser.run(FIND_HIDDEN)):
                    failures.append(f"With {positions} positions, in {name}, {len(hidden)} texts are "
                                    f"cut off or covered, such as {min(hidden, key=len)!r}.")

sys.exit("\n".join(failures) or 0)
