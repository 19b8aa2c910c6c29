#!/usr/bin/env python3
"""Gives a verdict in a browser that refuses IndexedDB, and expects it saved with no warning."""
import tempfile

from chromium import serve_or_skip, start_and_then_kill

REFUSE = """
    indexedDB.open = () => {
      window.wasRefused = true;
      throw new DOMException("IndexedDB is turned off", "SecurityError");
    };
"""


def expect_one_join(tab):
    tab.expect("window.wasRefused", True)
    tab.expect_text("#wired b", "476")
    tab.expect("document.querySelectorAll('[role=alert]').length", 0)


def main():
    url = serve_or_skip()
    with tempfile.TemporaryDirectory(ignore_cleanup_errors=True) as profile:
        with start_and_then_kill(profile) as tab:
            tab.call("Page.enable")
            tab.call("Page.addScriptToEvaluateOnNewDocument", source=REFUSE)
            tab.open(url)
            tab.give("j")
            expect_one_join(tab)
            tab.open(url)
            expect_one_join(tab)


main()
