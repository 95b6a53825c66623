#!/usr/bin/env python3
"""Kills Chromium soon after an edit, and checks that the edit is there when it's opened again.

A page test can't do this, since its browser always shuts down cleanly.
"""
import functools, http.server, json, os, select, shutil, signal, subprocess, sys, tempfile
import threading, time

CHROMIUM = os.environ.get("CHROME_PATH") or shutil.which("chromium")
SUMMARY = "document.querySelector('.orders hgroup p')?.textContent"


class QuietHandler(http.server.SimpleHTTPRequestHandler):
    def log_message(self, *_):
        pass


class Browser:
    """A Chromium with the page open, which is killed when the `with` block ends."""

    def __init__(self, profile):
        # The DevTools protocol goes over descriptors 3 and 4.
        self.process = subprocess.Popen(
            ["sh", "-c", 'exec "$@" 3<&0 4>&1 >/dev/null 2>&1', "sh", CHROMIUM, "--headless",
             "--no-sandbox", "--remote-debugging-pipe", f"--user-data-dir={profile}"],
            stdin=subprocess.PIPE, stdout=subprocess.PIPE, bufsize=0, start_new_session=True)
        self.calls, self.unread, self.session = 0, b"", {}

    def __enter__(self):
        return self

    def __exit__(self, *_):
        os.killpg(self.process.pid, signal.SIGKILL)
        self.process.wait()

    def call(self, method, **params):
        self.calls += 1
        message = {"id": self.calls, "method": method, "params": params, **self.session}
        self.process.stdin.write(json.dumps(message).encode() + b"\0")
        while True:
            while b"\0" not in self.unread:
                is_ready = select.select([self.process.stdout], [], [], 60)[0]
                self.unread += (is_ready and self.process.stdout.read(65536)) or sys.exit(
                    "Chromium stopped answering.")
            reply, self.unread = self.unread.split(b"\0", 1)
            if json.loads(reply).get("id") == self.calls:
                return json.loads(reply).get("result", {})

    def open(self, address):
        tab = self.call("Target.createTarget", url=address)
        self.session = self.call("Target.attachToTarget", **tab, flatten=True)

    def run(self, script):
        return self.call("Runtime.evaluate", expression=script).get("result", {}).get("value")

    def expect_filled(self, count):
        wanted, deadline = f"{count} of 72 positions filled", time.monotonic() + 20
        while self.run(SUMMARY) != wanted:
            if time.monotonic() > deadline:
                sys.exit(f"Expected {wanted!r}, but the page says {self.run(SUMMARY)!r}.")
            time.sleep(0.1)

    def clear_first_serving(self):
        self.run("document.querySelector('.place:not(.vacant)').focus()")
        self.call("Input.dispatchKeyEvent", type="keyDown", key="Delete")


if not CHROMIUM:
    with open(os.environ["SKIP_FILE"], "w") as reason:
        reason.write("It needs Chromium.")
    sys.exit(0)

handler = functools.partial(QuietHandler, directory=os.environ["SITE"])
server = http.server.ThreadingHTTPServer(("127.0.0.1", 0), handler)
threading.Thread(target=server.serve_forever, daemon=True).start()
address = f"http://127.0.0.1:{server.server_port}/"

with tempfile.TemporaryDirectory(ignore_cleanup_errors=True) as profile:
    with Browser(profile) as browser:
        browser.open(address)
        browser.expect_filled(72)
        # Chromium writes the first change to disk in five seconds, and holds back later ones.
        for filled in [71, 70]:
            browser.clear_first_serving()
            browser.expect_filled(filled)
            time.sleep(7)

    with Browser(profile) as browser:
        browser.open(address)
        browser.expect_filled(70)
