# Reviews

## 2027-01-09, at 0d2206c

One bug. The built site was tried in Chromium, with real key, mouse and touch events.

### Bug: after a crash, an answer given while the page opens loses the last verdicts for good

**Input.**

1. In a new browser profile, open specimen 4. Press J three times, and wait 8 seconds.
2. Press J R J N J J R J J J, which makes 13 verdicts. Wait 3 seconds, and kill the browser.
3. Start it again, open the page, and press J once while it's loading or just as it appears.

**The right answer.** All 13 verdicts are there, whether or not the early J counts. README.md says
that verdicts outlast a crash, and without that J all 13 do come back.

**What it did.** The page opened with 3 verdicts, and J made that 4. The other ten never came back,
even after a reload, and there was no warning.

The time for this is short. A key at 0.15, 0.25, 0.35 or 0.42 s after the page began to load lost
them, though at first the page was still blank. One at 0.5 s or later didn't. With the processor
slowed six times, a key at 0.6, 1.2 or 1.8 s lost them, and one at 2.4 s didn't. The script in test/
waits for the verdicts to come back before it presses a key, so it doesn't meet this.

### For the owner to decide

README.md names each of these gaps, or the layout that leads to it. Each was seen.

- **On a phone, a change that isn't saved looks saved.** At 375 pixels wide, join three times, fill
  the storage, and change the middle row to Reject. The row reads "Rejected", and the warning is 840
  pixels above the screen. After a reload the row reads "Joined". Should Verdicts show the warning?
- **A tab that's still on the previous version drops a verdict, with no warning.** In a new tab press
  N and R, and change the older row to Join. Press J in the old tab, and the Reject is gone from both.
- **A tab whose save has failed stays unsaved once another tab saves,** even after room is made. Its
  warning still blames the storage, and a reload took it from 8 verdicts to the other tab's 4.
- Two tabs that answer at the same instant lost one verdict in 6 tries of 6, and a triple click gave
  two. The owner has already chosen to keep both.

### Tried, with nothing wrong

- About 200 random verdicts, changes, undos and reloads, on a new, a half done and a finished
  specimen. After each, the three counts, the top of the queue with its routes, the wiring table and
  the saved text matched a separate model of the rules.
- All 9,999 specimens, in a native build of tissue/. Each has over 2,000 pieces, every true break as
  a candidate, and no two candidates with the same ends.
- Double clicks and taps on Join, on a row's Undo and on a menu's choice. A held Enter, keys with
  Ctrl or Alt, and J, R, N and U in an open menu and in the search.
- Changing rows on a phone, and by keyboard 40 rows down a list of 200. The rows stayed put.
- Full storage while switching specimens, text cut short twice, damage with full storage, Start over
  while another tab answers, and two tabs opened after a crash.
- A notebook of 132,000 verdicts, in which an answer took 0.1 to 0.5 s.

## 2027-01-09, a second review, at 006b6c8

One new bug, a small one that loses no data. The code is as it was, so the bug above is still open.
The released site was tried in headless Chromium, with no real phone or tablet.

### Bug: on a tablet or a phone, a change can scroll the page, and put another row under the finger

**Input.**

1. On a touch screen of 1024 by 768, open specimen 4 with no verdicts, and tap Join three times.
2. Choose List in the wiring panel, and open Verdicts. Swipe on the left to the end of the page.
3. Change the middle row, "KC3 + piece 1318", to Reject.

**The right answer.** The row stays where it is. The ticket says that Verdicts "doesn't scroll", and
README.md that "nothing scrolls, even on a phone".

**What it did.** The page scrolled by 54 pixels, in 3 tries of 3, and a row is 62 high. A tap on the
same spot, to change the answer back, opened the menu of "PN2 + piece 814".

It depends on the row, and on how far the page is scrolled. Most changes moved nothing. These did:

- The same three joins and change at 375 by 667, with List, and the page 200 pixels short of its
  end. It moved 54 pixels, which put the row's button off the bottom of the screen.
- With Table, at 1024 by 768. Press J 20 times, scroll Verdicts to its end and the page to 200 pixels
  short of its end, and change "KC2 + piece 1183" to Reject. It moved 45 pixels, and the same spot
  then opened "KC4 + piece 1366".
- By mouse in a window of 1000 by 700, with List, it moved 42 pixels.

### For the owner to decide

- **The released site doesn't open from a file, or from a folder of a web site.** It shows only a
  message. README.md says that it "needs no server". Should it say where the files have to be put?
- **On a phone, tapping the queue's top row seems to do nothing,** if that question is already on
  show. Any other row scrolls up to the picture, but this leaves the question 765 pixels out of sight.
- **On a phone held sideways, the question and its answers don't fit together.** At 667 by 375 the
  page opens with the answers off the screen, and scrolling to them hides the question's heading.
- **A wire in the diagram can seem to pass through a third cell.** On specimen 4, press J and N. The
  preview of MBO2 → APL runs behind KC4's label, and looks like MBO2 → KC4 → APL.

### Tried, with nothing wrong

- All of specimen 9999 by J, 2,185 joins. After each, the table added up to all the synapses, and
  the wired count rose by just what the heading and the preview had promised. Memory stayed at about
  10 MB. Then a reload, an undo and an answer on the finished specimen.
- A tab that came back by the Back button, or was unfrozen, after another tab had saved. Closing or
  reloading straight after a key, a crashed tab, and a browser that blocks all storage.
- A killed browser straight after a key, after Start over, after a change of specimen, with two tabs,
  with full storage, twice running, and with the clock put back. A reload just as it opened again.
- Sixteen odd specimen numbers, keys under each dialog, Caps Lock, and keys while a connection is on
  show. The list's sorting, search and CSV.
- J with a row's menu open: just as it opens, with the pointer off it, and after another tab's save.
- Pinches with two fingers on one spot, three fingers, a drag that ends off the picture, huge wheel
  turns, keys in mid flight, and windows from 320 to 3,840 pixels wide.
- Tabbing 120 rows down the queue, and answering and undoing its last row.
