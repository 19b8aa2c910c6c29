#!/usr/bin/env python3
"""Gives verdicts on the built site, kills Chromium, and expects them back when it opens again.

A page test can't do this, since its browser never loses what it hasn't yet written to the disk.
"""
import tempfile
import time

from chromium import serve_or_skip, start_and_then_kill


def main():
    url = serve_or_skip()
    with tempfile.TemporaryDirectory(ignore_cleanup_errors=True) as profile:
        for count, keys in [(0, "jrnj"), (4, "uuj"), (3, "")]:
            with start_and_then_kill(profile) as tab:
                tab.open(url)
                tab.expect_verdicts(count)
                tab.give(keys)

                # Chromium keeps localStorage in memory for five seconds at least.
                time.sleep(3)


main()
