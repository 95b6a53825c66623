"""What the scripts share: the built site on a local port, and a real Chromium to open it in."""
import functools, http.server, json, os, select, shutil, signal, subprocess, sys, threading, time

CHROMIUM = os.environ.get("CHROME_PATH") or shutil.which("chromium")


class QuietHandler(http.server.SimpleHTTPRequestHandler):
    def log_message(self, *_):
        pass


class Browser:
    """A Chromium with the page open, which is killed when the `with` block ends."""

    def __init__(self, profile):
        # The DevTools protocol goes over descriptors 3 and 4.
        self.process = subprocess.Popen(
            ["sh", "-c", 'exec "$@" 3<&0 4>&1 >/dev/null 2>&1', "sh", CHROMIUM, "--headless",
             "--no-sandbox", "--remote-debugging-pipe", f"--user-data-dir={profile}"],
            stdin=subprocess.PIPE, stdout=subprocess.PIPE, bufsize=0, start_new_session=True)
        self.calls, self.unread, self.session = 0, b"", {}

    def __enter__(self):
        return self

    def __exit__(self, *_):
        os.killpg(self.process.pid, signal.SIGKILL)
        self.process.wait()

    def call(self, method, **params):
        self.calls += 1
        message = {"id": self.calls, "method": method, "params": params, **self.session}
        self.process.stdin.write(json.dumps(message).encode() + b"\0")
        while True:
            while b"\0" not in self.unread:
                is_ready = select.select([self.process.stdout], [], [], 60)[0]
                self.unread += (is_ready and self.process.stdout.read(65536)) or sys.exit(
                    "Chromium stopped answering.")
            reply, self.unread = self.unread.split(b"\0", 1)
            if json.loads(reply).get("id") == self.calls:
                return json.loads(reply).get("result", {})

    def open(self, address):
        tab = self.call("Target.createTarget", url=address)
        self.session = self.call("Target.attachToTarget", **tab, flatten=True)

    def run(self, script):
        return self.call("Runtime.evaluate", expression=script).get("result", {}).get("value")

    def expect(self, script, wanted):
        deadline = time.monotonic() + 20
        while self.run(script) != wanted:
            if time.monotonic() > deadline:
                sys.exit(f"Expected {wanted!r} of {script}, but got {self.run(script)!r}.")
            time.sleep(0.1)


def serve_site():
    """Returns the site's address, or skips the script if there's no Chromium."""
    if not CHROMIUM:
        with open(os.environ["SKIP_FILE"], "w") as reason:
            reason.write("It needs Chromium.")
        sys.exit(0)

    handler = functools.partial(QuietHandler, directory=os.environ["SITE"])
    server = http.server.ThreadingHTTPServer(("127.0.0.1", 0), handler)
    threading.Thread(target=server.serve_forever, daemon=True).start()
    return f"http://127.0.0.1:{server.server_port}/"
