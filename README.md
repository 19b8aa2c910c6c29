# Join the Neuron Fragments

This page is a proofreading queue for a fruit fly's broken nerve cell tracings. It grows sixteen
made-up cells, breaks them into over 2,000 pieces, and asks you whether two loose ends are one
fiber. It asks first about the joins that would add the most to the wiring diagram.

## Running it

The page is written in Stet, whose web pages are experimental, and has only been tried in Chromium.
It needs Node 22.15 or later to build.

    stet run --watch     # serves it at http://127.0.0.1:8080
    stet test            # most page tests need Chromium
    stet test --scripts  # also tries crashes, and needs Python 3.10 or later
    stet prove
    stet release         # writes the site to site/dist

Any host of plain files will do. **Put the files of site/dist at the top of a web site,** as in
https://example.org/. From a folder of a site, or opened as a file, the page shows only a message.
Verdicts belong to that address, and don't follow the site to another.

## Proofreading

Run `stet run --watch`, and open the page in a browser that has no verdicts yet.

1. It asks "Does piece 1057 continue KC1?", and says that 310 of 3,350 synapses are wired.
2. Press J to join them. The news reads "Joined piece 1057 to KC1: 166 synapses wired, 3 other
   questions ruled out." Now 476 are wired.
3. Press U to undo that. The question is back, and 310 are wired.

Drag the picture to turn it, and scroll or pinch to zoom. Ends, Piece and Brain (keys 1, 2 and 3)
choose how much it shows. Weigh the direction, thickness and distance, and then answer Join (J),
Reject (R) or Not sure (N). You can also pick a question from the queue, Rivals or Leads to.

The table and the diagram mark in orange what the join would change. Click a number to see that
connection in 3D, or choose List to sort, search or download the figures. In Verdicts you can undo
or change any answer, and "Check my work" compares your answers with the cells as they were grown.

## Rules that must always hold

A *candidate* is a pair of loose ends that might be joined. A synapse is *wired* once the pieces on
both its sides lead to a cell body.

A *route* is one, two or three questions from the queue. The first joins a cell that has a body to a
loose cell, and each later one goes on from the cell just reached to a further loose cell. No end or
loose cell is used twice. Its *total* is the synapses that joining all of it would newly wire,
including those between its own pieces. Its *rate* is exactly the total divided by its length.

1. **A joined cell is a tree with at most one cell body,** and no end is joined twice. A join is
   refused only if it would break this rule, and the reason that's given is true.
2. **Joining or undoing never creates or loses a synapse.** The table counts each one once, from its
   row's cell to its column's, with a "loose" row and column for those that aren't wired. The wired
   total and List agree with it, and no join weakens a connection between two cells.
3. **Impossible candidates leave the queue, and return on undo.** Each candidate is listed just
   once. It's in Verdicts, newest first, if it has any answer, in Queue if it can be joined, and
   otherwise in Ruled out, with its reason. An undo keeps the other verdicts in order, and closes no
   open question. Undoing a verdict that was just given reopens exactly what it closed.
4. **A route keeps its promise.** Its questions can be joined one after another, and that wires
   exactly the total shown. The figure for a question's own join is exact too.
5. **The highest rate is first.** Each question shows the highest rate of any route that starts with
   it, and the queue runs from the highest down. Of equals, the one whose own join wires more is
   first.
6. **The order and the routes depend only on the specimen and the verdicts that stand,** whatever
   order those were given in, and whatever was undone or reloaded.
7. **A changed verdict keeps its place, and never changes, moves or removes another.** So a change
   is refused just when it's to Join and the other joins, older or newer, make that impossible.
8. **Changing a verdict and changing it straight back** is never refused on the way back, and leaves
   the verdicts, the wiring and the queue as they were.
9. **A reload gives back every verdict that the page saved,** with its answer and in its order. Even
   if the saved text was edited by hand, no verdict is made up.
10. **Saving or erasing one specimen's verdicts leaves the others'.** Start over erases only after a
    yes, and only the verdicts that it asked about. It knows them by question and answer, so one
    that another tab has since undone and given again is erased too.
11. **Nothing that's done while the page opens loses a verdict.** After a crash, the newest verdicts
    come back a moment after the page appears. Until they have, or the browser has said that there
    are none, the page ignores whatever would save. The news says so, until any verdicts come back.
12. **When a save fails, a warning is in sight until one works.** It stands above the answers. While
    that's scrolled away, a copy floats at the top of the screen, or at the bottom if it might cover
    the row that was just changed.
13. **Changing an answer never moves its row on the screen,** and nothing scrolls, even on a phone.
14. **A wire in the diagram never touches the label of any cell but its own two.**

## Other rules

**The queue**

- The candidates are every true break and some look-alikes, so a specimen can be mended completely.
  A few look-alikes fit as well as the truth, and how likely a join looks plays no part in the
  order.
- Of two routes with the same rate, a question shows the shorter. Any other tie is settled by the
  candidates' shuffled order, which for routes means the second question's and then the third's.
- A question between two loose cells starts no route, and has rate 0.
- A row reads "+166", or "+231 in 2" for a longer route. Its bar follows the rate, and ▲ and ▼ give
  the last change in the rate, rounded up.
- A verdict or an undo never scrolls the queue. The questions move, and the focus keeps its place.
- A question's *rivals* are just the other questions that want one of its ends.
- Ends and Piece draw rivals in purple and the route in green, which wins if a piece is both. Brain
  colors by cell, and rings only the question's own gap.
- An answer, the orange preview and the news are about the one question, and not its route.

**Changing an answer**

- After a change, the top of the queue is on show. Choosing the same answer does nothing. If a
  change is refused, the row's menu and the news give the reason.
- Undo (U) takes back the newest verdict in the list, and doesn't reverse a change.
- Each row is titled by the joins that are older than it, so later titles follow a change. A Reject
  or Not sure that a change has ruled out could then read "KC1 + KC3" or "KC1 + KC1". It names the
  pieces instead, as Ruled out does: "KC3 + KC1 (piece 1057)".
- On a phone or a tablet, the page and its wiring panel keep their heights from a change until the
  next verdict or pick, or until the window's width changes. Meanwhile a longer preview scrolls
  inside its panel, and more text around the picture takes its room from the picture.
- J, R and N don't answer the question on show while a row's menu is open, or while its button has
  been reached by Tab. After a change by mouse or touch, they work as usual.

**Saving**

- Verdicts and changes are saved in the browser, for each of 9,999 specimens, and outlast a crash.
- All tabs show the same specimen. Unless its own last save failed, a tab takes in what another has
  saved before it gives, changes or undoes a verdict. If the other tab has just settled that
  question, its verdict stands, and the page says so.
- Saved text that can't be read gets a warning, until the next save sets it aside as
  "notebook.unread".

## What's proved, and what's only tested

**Rules 1 to 10 are proved,** for any pieces, candidates and verdicts, and so is which questions are
rivals. For rule 11, it's proved that nothing is saved without asking whether the page has opened,
and being told that it has. The claims are in these files of site/src.

| Rule | Claims |
|-|-|
| 1 | rules/cells.stet |
| 2 | rules/wiring.stet, rules/connections.stet |
| 3 | rules/review.stet, rules/queue.stet, history.stet |
| 4, 5 and 6 | rules/queue.stet |
| 7 and 8 | rules/review.stet, rules/queue.stet |
| 9, 10 and 11 | notebook.stet, app.stet |

The proofs stop here:

- Only two are about the page itself: that Start over waits for a yes, and that a save asks first.
  The others are about functions. It's only tested that the page gives those the right values, shows
  their answers, saves after each change and drops verdicts in no other way.
- They don't cover the browser's storage, where a crash, a second tab or a lack of room can still
  lose any specimen's verdicts.
- They treat a piece as one unit, and say nothing of a call that panics. That each piece number is
  in range is checked at run time.
- They take it for granted that a specimen is grown again just as it was, that each verdict is on a
  candidate, that no two candidates have the same ends, and that an end is always on the same piece.

**Everything else is only tested,** including those four assumptions:

- Tests on generated specimens check that each piece is a tree, that only the first sixteen have a
  body, and that candidates and synapses name the right pieces. They also check random joins and
  undos on the fibers themselves. Digests pin five specimens, and a page test opens a notebook that
  the first version wrote.
- Ties in the queue are compared with a model that tries every route.
- Two long sessions compare the page and the saved text with a slow model after each of 126 steps.
  Other tests read back the evidence, the answer key, the menus, the diagram and the picture, and
  try two tabs, full storage and damaged text.
- Rules 12 and 13 are tried at nine sizes of window, and rule 14 on all 256 wires at their thickest.
- The scripts in test/ kill the browser, work the controls while the page opens, and refuse it
  IndexedDB. The page knows that it has opened because Stet holds a read of files until then. Stet's
  guides don't promise that, so run the scripts after a change of toolchain.

Speed is only measured by hand. In Chromium on a desktop, a verdict shows in about 40 to 100 ms, of
which looking ahead takes up to 20, even with 1,200 loose pieces joined into one. A change shows in
about 30 to 70 ms, even with all 5,376 of a specimen's questions answered.

## Limits

- **The tissue is made up,** and is no model of a real fly.
- **Two tabs can't safely save at the same instant.** A browser has no lock on its storage, so one
  of two verdicts given within about 5 ms can be lost, with no warning. None was at 50 ms.
- **Verdicts can't be exported.** The browser has the only copy, with room for about 140,000. What
  the first version saved is left in place, and counts toward that.
- **If a save fails and another tab then saves,** the first tab can't save again until a reload,
  which loses what it had warned about.
- **If the browser never answers for its IndexedDB,** the page shows but takes no verdicts, since no
  time limit would be safe on a slow machine. A browser that refuses IndexedDB is fine.
- **A tab loses its place when another tab saves,** and goes to the top of the queue.
- **Reload any tab that was opened before answers could be changed.** Its next save would lose a
  Reject or Not sure that an older row's join rules out.
- **Wires cross each other,** and several may share a gap between two labels. A wire stops getting
  thicker at about 640 synapses, so that it fits there.
- **A triple click answers two questions.** Only the second click is ignored, since ignoring the
  rest would stall someone who clicks twice a second on purpose.
- **A phone can't show everything at once.** The news is out of sight of Verdicts, and tapping the
  queue's row for the question that's already on show doesn't scroll up to it. If the phone is held
  sideways, the question and its answers don't fit together.
- **After an undo, the news may say that "a later join" rules the question out,** though that join
  is an older verdict which was changed since.

## The code

| In site/src | What it has |
|-|-|
| rules/ | Cells, verdicts, wiring, routes and the queue, with helper lemmas in rules/proofs/ |
| tissue/ | Growing a specimen, breaking it, and choosing its candidates |
| picture/ | The camera, the scenes, the canvas painter and the diagram's layout |
| history.stet, notebook.stet | The Verdicts and Ruled out lists, and what's saved |
| session.stet, viewer.stet | The page's state and actions, and in `begin_save`, when it may save |
| saving.stet | The browser's storage, its warnings, and the page's opening |
| holding.stet | Keeping a changed row still |
| views/ | The markup and its styles |
| testing/ | The screens, ways to open the page and steps that the page tests share |

A feature's tests are beside its code, or in a file that's named for it, such as two_tabs.tests. The
spec functions, model.tests, the long sessions' expected values and picture/clearance.tests look
like copies of the code. Keep them apart from it, or one slip would change both.

Saved verdicts name ends by number, so a change to tissue/ changes what they mean. If the digests in
tissue/specimen.tests stop matching, undo the change or convert what people have saved.

The page uses Stet's look, icons, tabs, dialogs, menus, tooltips, shortcuts, gestures and data
table. It leaves these parts:

- extra/data_table draws List, but not the wiring table, which is a heat map with headers on two
  sides. The queue and the verdicts are plain lists, whose order mustn't be changed.
- extra/undo only steps back in order, and here any verdict can be undone.
- extra/zoomable is for a flat picture, and this one turns in 3D.
- A row's answer is a Menu and not a Select, which takes U and the other keys while it has the
  focus.
- widgets/toasts would pile up at a verdict a second, and could cover a changed row.
- extra/panes lays its panes in one line, and these three go into two rows on a tablet.
