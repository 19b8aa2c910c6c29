#!/usr/bin/env python3
"""Gives verdicts on the built site, kills Chromium, and expects them back when it opens again.

A page test can't do this, since its browser never loses what it hasn't yet written to the disk.
"""
import contextlib
import functools
import http.server
import json
import os
import shutil
import signal
import subprocess
import sys
import tempfile
import threading
import time

CHROMIUM = os.environ.get("CHROME_PATH") or shutil.which("chromium")
VERDICT_COUNT = "document.querySelectorAll('.piles b')[2]?.textContent"


class Site(http.server.SimpleHTTPRequestHandler):
    def log_message(self, *_):
        pass


class Tab:
    """Drives a tab by the DevTools protocol, whose messages each end in a zero byte."""

    def __init__(self, process, url):
        self.process, self.last_id, self.session = process, 0, None
        target = self.call("Target.createTarget", url=url)
        self.session = self.call("Target.attachToTarget", **target, flatten=True)["sessionId"]

    def call(self, method, **params):
        self.last_id += 1
        request = {"id": self.last_id, "method": method, "params": params}
        if self.session:
            request["sessionId"] = self.session
        self.process.stdin.write(json.dumps(request).encode() + b"\0")
        self.process.stdin.flush()
        while True:
            reply = json.loads(b"".join(iter(self.read_byte, b"\0")))
            if reply.get("id") == self.last_id:
                return reply.get("result", {})

    def read_byte(self):
        return self.process.stdout.read(1) or sys.exit("Chromium has ended")

    def press(self, key):
        for kind in ["keyDown", "keyUp"]:
            self.call("Input.dispatchKeyEvent", type=kind, key=key)

    def expect_verdicts(self, count):
        for _ in range(200):
            shown = self.call("Runtime.evaluate", expression=VERDICT_COUNT).get("result", {})
            if shown.get("value") == str(count):
                return
            time.sleep(0.1)
        sys.exit(f"expected {count} verdicts, but the page shows {shown.get('value')}")


@contextlib.contextmanager
def open_and_then_kill(url, profile):
    flags = ["--headless", "--no-sandbox", "--remote-debugging-pipe",
             "--force-prefers-reduced-motion", f"--user-data-dir={profile}"]
    # Chromium reads requests from descriptor 3, and writes replies to 4.
    command = ["sh", "-c", 'exec "$@" 3<&0 4>&1 >/dev/null 2>&1', "sh", CHROMIUM, *flags]
    with subprocess.Popen(
        command, stdin=subprocess.PIPE, stdout=subprocess.PIPE, start_new_session=True
    ) as process:
        try:
            yield Tab(process, url)
        finally:
            os.killpg(process.pid, signal.SIGKILL)


def main():
    if not CHROMIUM:
        with open(os.environ["SKIP_FILE"], "w") as reason:
            reason.write("Chromium isn't installed")
        return

    site = functools.partial(Site, directory=os.environ["SITE"])
    server = http.server.ThreadingHTTPServer(("127.0.0.1", 0), site)
    threading.Thread(target=server.serve_forever, daemon=True).start()
    url = f"http://127.0.0.1:{server.server_port}/"

    with tempfile.TemporaryDirectory(ignore_cleanup_errors=True) as profile:
        count = 0
        for keys in ["jrnj", "uuj", ""]:
            with open_and_then_kill(url, profile) as tab:
                tab.expect_verdicts(count)
                for key in keys:
                    tab.press(key)
                    count += -1 if key == "u" else 1
                    tab.expect_verdicts(count)

                # Chromium keeps localStorage in memory for five seconds at least.
                time.sleep(3)


main()
