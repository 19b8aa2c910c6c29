#!/usr/bin/env python3
"""Works every control on a page that's slow to open after a crash, and expects no verdict lost.

A crash leaves localStorage as it was a while ago, and Stet's copy in IndexedDB up to date. This
sets that up by hand, and holds that copy back, so that the page is opening for as long as it takes.
"""
import json
import sys
import tempfile
import time

from chromium import serve_or_skip, start_and_then_kill

HOLD_COPY = """
    const released = new Promise(release => window.release = release);
    const open = indexedDB.open.bind(indexedDB);
    indexedDB.open = (name, ...rest) => {
      const request = open(name, ...rest);
      if (!name.includes("unsent")) return request;
      request.addEventListener("success", event => {
        event.stopImmediatePropagation();
        released.then(() => request.dispatchEvent(new Event("success")));
      }, { once: true });
      return request;
    };
"""
NOTEBOOK = "localStorage[Object.keys(localStorage).find(key => key.endsWith('unsent/notebook'))]"
VERDICTS = ".piles [role=tab]:nth-of-type(3)"
SPECIMENS = "[aria-label^=Specimen]"


def open_specimen(tab, number):
    tab.click(SPECIMENS)
    tab.expect("document.activeElement.matches('dialog input')", True)
    tab.run("document.activeElement.select()")
    tab.call("Input.insertText", text=str(number))
    tab.click("dialog .primary")
    tab.expect("!document.querySelector('dialog')", True)


def click_each(*selectors):
    return lambda tab: [tab.click(selector) for selector in selectors]


def start_over(tab):
    click_each(SPECIMENS, "dialog .danger")(tab)
    time.sleep(0.5)
    tab.run("[...document.querySelectorAll('button')].find(it => it.innerText == 'Erase')?.click()")


# Each is aimed at what the page shows, which is no more than one verdict on specimen 4.
EARLY_STEPS = {
    "answering by key": lambda tab: [tab.press(key) for key in "jrn"],
    "answering by button": click_each(".answers .primary"),
    "opening a specimen": lambda tab: open_specimen(tab, 9),
    "undoing by key": lambda tab: tab.press("u"),
    "undoing a row": click_each(VERDICTS, "#verdicts [aria-label^=Undo]"),
    "changing a row": click_each(VERDICTS, ".answer", "[role=menuitemradio][aria-checked=false]"),
    "starting over": start_over,
}


def saved_verdicts(tab):
    entries = json.loads(tab.run(NOTEBOOK))["entries"]
    return [(specimen, verdict) for specimen, verdicts in entries for verdict in verdicts]


def note_storage(tab):
    time.sleep(1)  # Stet makes its copy a moment after a save.
    return tab.run("JSON.stringify(localStorage)")


def open_slowly(tab, url, storage):
    tab.run(f"localStorage.clear(); Object.assign(localStorage, {storage})")
    hold = tab.call("Page.addScriptToEvaluateOnNewDocument", source=HOLD_COPY)
    tab.start_loading(url)
    tab.wait_for_question()
    tab.call("Page.removeScriptToEvaluateOnNewDocument", **hold)


def says_it_is_still_opening(tab, url):
    tab.open(url)
    tab.give("j")
    open_slowly(tab, url, note_storage(tab))
    tab.press("j")
    tab.expect_text(".news", "The page was still opening, so that changed nothing.")
    tab.expect_text("#wired b", "476")

    # Start over closes its dialog, and opens none to ask.
    click_each(SPECIMENS, "dialog .danger")(tab)
    tab.expect("!document.querySelector('dialog')", True)
    tab.expect_verdicts(1)

    tab.run("release()")
    tab.wait_until_open()
    tab.give("j")
    tab.expect_text("#wired b", "594")


def loses_no_verdict(tab, url):
    tab.open(url)
    empty = note_storage(tab)
    tab.give("j")
    stale = note_storage(tab)
    tab.give("rj")
    open_specimen(tab, 7)
    tab.expect_verdicts(0)
    tab.give("nj")
    note_storage(tab)
    given = saved_verdicts(tab)

    trials = [(empty, name, given) for name in list(EARLY_STEPS)[:3]]
    trials += [(stale, name, given[1:]) for name in EARLY_STEPS]
    for storage, name, untouched in trials:
        open_slowly(tab, url, storage)
        tab.expect_verdicts(len(given) - len(untouched))
        EARLY_STEPS[name](tab)
        time.sleep(0.2)
        tab.run("release()")
        tab.wait_until_open()
        time.sleep(0.3)
        kept = saved_verdicts(tab)
        if [verdict for verdict in kept if verdict in untouched] != untouched:
            sys.exit(f"{name} left {kept} of {given}")

    # Once it's open, the page takes an answer again.
    tab.expect_verdicts(2)
    tab.give("j")


def main():
    url = serve_or_skip()
    for check in [says_it_is_still_opening, loses_no_verdict]:
        with tempfile.TemporaryDirectory(ignore_cleanup_errors=True) as profile:
            with start_and_then_kill(profile) as tab:
                tab.call("Page.enable")
                check(tab, url)


main()
