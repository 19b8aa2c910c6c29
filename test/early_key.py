#!/usr/bin/env python3
"""Kills Chromium after 13 verdicts, and presses a key while the page opens again."""
import shutil
import sys
import tempfile
import time

from chromium import serve_or_skip, start_and_then_kill

# The key, the seconds from the start of loading or None for as soon as a question shows, and how
# many times the processor is slowed.
CASES = [("j", 0.15, 1), ("j", None, 1), ("j", 1.8, 6), ("u", None, 1)]


def crash(url, profile):
    with start_and_then_kill(profile) as tab:
        tab.open(url)
        tab.give("jjj")

        # Chromium writes these three to the disk meanwhile, and then holds the rest in memory.
        time.sleep(8)
        tab.give("jrjnjjrjjj")
        tab.expect_text("#wired b", "1,090")
        time.sleep(3)
        return tab.verdicts()


def press_early(tab, url, key, seconds, slowing):
    tab.call("Emulation.setCPUThrottlingRate", rate=slowing)
    started = time.monotonic()
    tab.start_loading(url)
    if seconds is None:
        tab.wait_for_question()
    else:
        time.sleep(max(0, started + seconds - time.monotonic()))
    tab.press(key)
    tab.wait_until_open()
    tab.call("Emulation.setCPUThrottlingRate", rate=1)
    time.sleep(0.5)


def main():
    url = serve_or_skip()
    with tempfile.TemporaryDirectory(ignore_cleanup_errors=True) as folder:
        given = crash(url, f"{folder}/crashed")
        for number, (key, seconds, slowing) in enumerate(CASES):
            profile = shutil.copytree(f"{folder}/crashed", f"{folder}/{number}", symlinks=True)
            with start_and_then_kill(profile) as tab:
                press_early(tab, url, key, seconds, slowing)
                settled = tab.verdicts()
                tab.open(url)
                for found in [settled, tab.verdicts()]:
                    is_ignored = found == given
                    is_taken = found == given[:-1] if key == "u" else found[:-1] == given
                    if not (is_ignored or is_taken):
                        sys.exit(f"{CASES[number]} left {found} of {given}")


main()
