"""Drives Chromium through the DevTools pipe, for the scripts in this folder."""
import fcntl, functools, http.server, json, os, shutil, signal, subprocess, sys, threading, time

CHROMIUM = os.environ.get("CHROME_PATH") or shutil.which("chromium")


class QuietHandler(http.server.SimpleHTTPRequestHandler):
    def log_message(self, *_):
        pass


class Browser:
    """Has the page open for the length of a `with` block, and is then killed."""

    def __init__(self, profile, address):
        self.profile, self.address = profile, address
        self.session, self.call_count, self.unread = None, 0, b""

    def __enter__(self):
        (its_input, self.commands), (self.replies, its_output) = os.pipe(), os.pipe()
        ends = [fcntl.fcntl(end, fcntl.F_DUPFD, 10) for end in (its_input, its_output)]
        self.process = subprocess.Popen(
            ["bash", "-c", f'exec "$@" 3<&{ends[0]} 4>&{ends[1]}', "-", CHROMIUM, "--headless",
             "--no-sandbox", "--disable-background-networking", "--remote-debugging-pipe",
             f"--user-data-dir={self.profile}"],
            pass_fds=ends, stderr=subprocess.DEVNULL, start_new_session=True)
        for end in [its_input, its_output, *ends]:
            os.close(end)

        tab = self.call("Target.createTarget", url=self.address)["targetId"]
        self.session = self.call("Target.attachToTarget", targetId=tab, flatten=True)["sessionId"]
        assert becomes_true(self.sheet), "the page didn't open"
        return self

    def __exit__(self, *_):
        os.killpg(self.process.pid, signal.SIGKILL)
        self.process.wait()

    def call(self, method, **params):
        self.call_count += 1
        command = {"id": self.call_count, "method": method, "params": params}
        if self.session:
            command["sessionId"] = self.session
        os.write(self.commands, json.dumps(command).encode() + b"\0")
        while True:
            while b"\0" not in self.unread:
                self.unread += os.read(self.replies, 65536) or sys.exit("Chromium has gone")
            message, self.unread = self.unread.split(b"\0", 1)
            if (reply := json.loads(message)).get("id") == self.call_count:
                return reply.get("result", {})

    def evaluate(self, code):
        reply = self.call("Runtime.evaluate", expression=code, awaitPromise=True, returnByValue=True)
        return reply.get("result", {}).get("value")

    def allow_clipboard(self):
        self.call("Emulation.setFocusEmulationEnabled", enabled=True)
        self.call("Browser.grantPermissions",
                  permissions=["clipboardReadWrite", "clipboardSanitizedWrite"])

    def sheet(self):
        """All that the sheet says, or None while the page is loading."""
        return self.evaluate("""document.querySelector(".sheet").innerText
            + document.querySelector(".sheet input").value""")

    def press(self, label):
        self.evaluate(f"""[...document.querySelectorAll("button")]
            .find(button => (button.ariaLabel ?? button.innerText) == "{label}").click()""")

    def enter(self, selector, text):
        self.evaluate(f'field = document.querySelector("{selector}"); field.focus(); field.select()')
        self.call("Input.insertText", text=text)
        self.evaluate("field.blur()")


def becomes_true(condition):
    deadline = time.monotonic() + 20
    while not condition() and time.monotonic() < deadline:
        time.sleep(0.1)
    return condition()


def serve_site():
    """Serves the built page until the script ends, and returns its address."""
    if not CHROMIUM:
        with open(os.environ["SKIP_FILE"], "w") as reason:
            reason.write("Chromium wasn't found.")
        sys.exit()

    handler = functools.partial(QuietHandler, directory=os.environ["SITE"])
    server = http.server.ThreadingHTTPServer(("127.0.0.1", 0), handler)
    threading.Thread(target=server.serve_forever, daemon=True).start()
    return f"http://127.0.0.1:{server.server_port}/"
