# Reviews

## 2027-01-09, at 0d2206c

One bug. The built site was tried in Chromium, with real key, mouse and touch events.

### Bug: after a crash, an answer given while the page opens loses the last verdicts for good

**Input.**

1. In a new browser profile, open specimen 4. Press J three times, and wait 8 seconds.
2. Press J R J N J J R J J J, which makes 13 verdicts. Wait 3 seconds, and kill the browser.
3. Start it again, open the page, and press J once while it's loading or just as it appears.

**The right answer.** All 13 verdicts are there, whether or not the early J counts. README.md says
that verdicts outlast a crash, and without that J all 13 do come back.

**What it did.** The page opened with 3 verdicts, and J made that 4. The other ten never came back,
even after a reload, and there was no warning.

The time for this is short. A key at 0.15, 0.25, 0.35 or 0.42 s after the page began to load lost
them, though at first the page was still blank. One at 0.5 s or later didn't. With the processor
slowed six times, a key at 0.6, 1.2 or 1.8 s lost them, and one at 2.4 s didn't. The script in test/
waits for the verdicts to come back before it presses a key, so it doesn't meet this.

### For the owner to decide

README.md names each of these gaps, or the layout that leads to it. Each was seen.

- **On a phone, a change that isn't saved looks saved.** At 375 pixels wide, join three times, fill
  the storage, and change the middle row to Reject. The row reads "Rejected", and the warning is 840
  pixels above the screen. After a reload the row reads "Joined". Should Verdicts show the warning?
- **A tab that's still on the previous version drops a verdict, with no warning.** In a new tab press
  N and R, and change the older row to Join. Press J in the old tab, and the Reject is gone from both.
- **A tab whose save has failed stays unsaved once another tab saves,** even after room is made. Its
  warning still blames the storage, and a reload took it from 8 verdicts to the other tab's 4.
- Two tabs that answer at the same instant lost one verdict in 6 tries of 6, and a triple click gave
  two. The owner has already chosen to keep both.

### Tried, with nothing wrong

- About 200 random verdicts, changes, undos and reloads, on a new, a half done and a finished
  specimen. After each, the three counts, the top of the queue with its routes, the wiring table and
  the saved text matched a separate model of the rules.
- All 9,999 specimens, in a native build of tissue/. Each has over 2,000 pieces, every true break as
  a candidate, and no two candidates with the same ends.
- Double clicks and taps on Join, on a row's Undo and on a menu's choice. A held Enter, keys with
  Ctrl or Alt, and J, R, N and U in an open menu and in the search.
- Changing rows on a phone, and by keyboard 40 rows down a list of 200. The rows stayed put.
- Full storage while switching specimens, text cut short twice, damage with full storage, Start over
  while another tab answers, and two tabs opened after a crash.
- A notebook of 132,000 verdicts, in which an answer took 0.1 to 0.5 s.
