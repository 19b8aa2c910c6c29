"""Serves the built site, and drives a Chromium that can be killed, for the scripts beside this."""
import contextlib
import functools
import http.server
import json
import os
import shutil
import signal
import subprocess
import sys
import threading
import time

CHROMIUM = os.environ.get("CHROME_PATH") or shutil.which("chromium")
VERDICT_COUNT = "document.querySelectorAll('.piles b')[2]?.textContent"


class Site(http.server.SimpleHTTPRequestHandler):
    def log_message(self, *_):
        pass


def serve_or_skip():
    """Returns the site's address."""
    if not CHROMIUM:
        with open(os.environ["SKIP_FILE"], "w") as reason:
            reason.write("Chromium isn't installed")
        sys.exit(0)

    site = functools.partial(Site, directory=os.environ["SITE"])
    server = http.server.ThreadingHTTPServer(("127.0.0.1", 0), site)
    threading.Thread(target=server.serve_forever, daemon=True).start()
    return f"http://127.0.0.1:{server.server_port}/"


class Tab:
    """Drives a tab by the DevTools protocol, whose messages each end in a zero byte."""

    def __init__(self, process):
        self.process, self.last_id, self.session = process, 0, None
        target = self.call("Target.createTarget", url="about:blank")
        self.session = self.call("Target.attachToTarget", **target, flatten=True)["sessionId"]

    def call(self, method, **params):
        self.last_id += 1
        request = {"id": self.last_id, "method": method, "params": params}
        if self.session:
            request["sessionId"] = self.session
        self.process.stdin.write(json.dumps(request).encode() + b"\0")
        self.process.stdin.flush()
        while True:
            reply = json.loads(b"".join(iter(self.read_byte, b"\0")))
            if reply.get("id") == self.last_id:
                return reply.get("result", {})

    def read_byte(self):
        return self.process.stdout.read(1) or sys.exit("Chromium has ended")

    def run(self, script):
        reply = self.call("Runtime.evaluate", expression=script, returnByValue=True)
        if "exceptionDetails" in reply:
            sys.exit(f"{script} threw {reply['result'].get('description')}")
        return reply.get("result", {}).get("value")

    def expect(self, script, expected):
        for _ in range(3000):
            if (found := self.run(script)) == expected:
                return
            time.sleep(0.01)
        sys.exit(f"expected {script} to be {expected}, but it's {found}")

    def start_loading(self, url):
        self.run("document.body.replaceChildren()")
        self.call("Page.navigate", url=url)

    def wait_for_question(self):
        self.expect("!!document.querySelector('#question')", True)

    def wait_until_open(self):
        self.expect("!!document.querySelector('main:not([aria-busy=true])')", True)

    def open(self, url):
        self.start_loading(url)
        self.wait_until_open()

    def press(self, key):
        for kind in ["keyDown", "keyUp"]:
            self.call("Input.dispatchKeyEvent", type=kind, key=key)

    def click(self, selector):
        find = f"document.querySelector({json.dumps(selector)})"
        self.expect(f"!!{find}", True)
        self.run(f"{find}.click()")

    def expect_verdicts(self, count):
        self.expect(VERDICT_COUNT, str(count))

    def expect_text(self, selector, text):
        self.expect(f"document.querySelector({json.dumps(selector)})?.textContent", text)

    def give(self, keys):
        """Presses each key, and waits for it to give or undo a verdict."""
        for key in keys:
            count = int(self.run(VERDICT_COUNT))
            self.press(key)
            self.expect_verdicts(count - 1 if key == "u" else count + 1)

    def verdicts(self):
        """The title and the answer of each row of Verdicts, the oldest first."""
        self.click(".piles [role=tab]:nth-of-type(3)")
        rows = "[...document.querySelectorAll('#verdicts li:has(.title)')]"
        self.expect(f"{rows}.length == {VERDICT_COUNT}", True)
        return self.run(f"{rows}.map(row => row.innerText.replace(/\\s+/g, ' ').trim()).reverse()")


@contextlib.contextmanager
def start_and_then_kill(profile):
    flags = ["--headless", "--no-sandbox", "--remote-debugging-pipe", "--window-size=1280,1200",
             "--force-prefers-reduced-motion", f"--user-data-dir={profile}"]
    # Chromium reads requests from descriptor 3, and writes replies to 4.
    command = ["sh", "-c", 'exec "$@" 3<&0 4>&1 >/dev/null 2>&1', "sh", CHROMIUM, *flags]
    with subprocess.Popen(
        command, stdin=subprocess.PIPE, stdout=subprocess.PIPE, start_new_session=True
    ) as process:
        try:
            yield Tab(process)
        finally:
            os.killpg(process.pid, signal.SIGKILL)
