#!/usr/bin/env python3
"""Kills Chromium after she changes the sheet, and looks at what's there when it starts again.

A page test can't kill its browser, so this drives one through the DevTools pipe.
"""
import fcntl, functools, http.server, json, os, shutil, signal, subprocess, sys, tempfile
import threading, time

# Chromium puts off writing a site's local storage for longer than this.
SECONDS_BEFORE_CRASH = 3


class QuietHandler(http.server.SimpleHTTPRequestHandler):
    def log_message(self, *_):
        pass


class Browser:
    """Has the page open for the length of a `with` block, and is then killed."""

    def __init__(self, profile):
        self.profile, self.session, self.call_count, self.unread = profile, None, 0, b""

    def __enter__(self):
        (its_input, self.commands), (self.replies, its_output) = os.pipe(), os.pipe()
        ends = [fcntl.fcntl(end, fcntl.F_DUPFD, 10) for end in (its_input, its_output)]
        self.process = subprocess.Popen(
            ["bash", "-c", f'exec "$@" 3<&{ends[0]} 4>&{ends[1]}', "-", chromium, "--headless",
             "--no-sandbox", "--disable-background-networking", "--remote-debugging-pipe",
             f"--user-data-dir={self.profile}"],
            pass_fds=ends, stderr=subprocess.DEVNULL, start_new_session=True)
        for end in [its_input, its_output, *ends]:
            os.close(end)

        tab = self.call("Target.createTarget", url=address)["targetId"]
        self.session = self.call("Target.attachToTarget", targetId=tab, flatten=True)["sessionId"]
        assert becomes_true(self.sheet), "the page didn't open"
        return self

    def __exit__(self, *_):
        os.killpg(self.process.pid, signal.SIGKILL)
        self.process.wait()

    def call(self, method, **params):
        self.call_count += 1
        command = {"id": self.call_count, "method": method, "params": params}
        if self.session:
            command["sessionId"] = self.session
        os.write(self.commands, json.dumps(command).encode() + b"\0")
        while True:
            while b"\0" not in self.unread:
                self.unread += os.read(self.replies, 65536) or sys.exit("Chromium has gone")
            message, self.unread = self.unread.split(b"\0", 1)
            if (reply := json.loads(message)).get("id") == self.call_count:
                return reply.get("result", {})

    def evaluate(self, code):
        return self.call("Runtime.evaluate", expression=code).get("result", {}).get("value")

    def sheet(self):
        """All that the sheet says, or None while the page is loading."""
        return self.evaluate("""document.querySelector(".sheet").innerText
            + document.querySelector(".sheet input").value""")

    def press(self, label):
        self.evaluate(f"""[...document.querySelectorAll("button")]
            .find(button => (button.ariaLabel ?? button.innerText) == "{label}").click()""")

    def enter(self, selector, text):
        self.evaluate(f'field = document.querySelector("{selector}"); field.focus(); field.select()')
        self.call("Input.insertText", text=text)
        self.evaluate("field.blur()")


def becomes_true(condition):
    deadline = time.monotonic() + 20
    while not condition() and time.monotonic() < deadline:
        time.sleep(0.1)
    return condition()


def outlasts_crash(change):
    with tempfile.TemporaryDirectory(ignore_cleanup_errors=True) as profile:
        with Browser(profile) as browser:
            before = browser.sheet()
            change(browser)
            assert becomes_true(lambda: browser.sheet() != before), "nothing changed"
            time.sleep(SECONDS_BEFORE_CRASH)
            hers = browser.sheet()

        with Browser(profile) as browser:
            return becomes_true(lambda: browser.sheet() == hers)


def pick_camera(browser):
    browser.evaluate('document.querySelector("#kit-toggle").click()')
    assert becomes_true(lambda: browser.evaluate('!!document.querySelector(".cameras")'))
    browser.press("APS-C")


CHANGES = {
    "her lens": lambda browser: browser.press("135 mm"),
    "her kit": pick_camera,
    "her units": lambda browser: browser.press("Feet"),
    "her room": lambda browser: browser.enter(".side input", "4.37"),
    "the job's name": lambda browser: browser.enter(".sheet input", "Acme"),
}

chromium = os.environ.get("CHROME_PATH") or shutil.which("chromium")
if not chromium:
    with open(os.environ["SKIP_FILE"], "w") as reason:
        reason.write("Chromium wasn't found.")
    sys.exit()

handler = functools.partial(QuietHandler, directory=os.environ["SITE"])
server = http.server.ThreadingHTTPServer(("127.0.0.1", 0), handler)
threading.Thread(target=server.serve_forever, daemon=True).start()
address = f"http://127.0.0.1:{server.server_port}/"

lost = [name for name, change in CHANGES.items() if not outlasts_crash(change)]
if lost:
    sys.exit(f"A crash lost {', '.join(lost)}.")
