# Join the Neuron Fragments

A proofreading queue for a fruit fly's broken nerve cell tracings. The page grows sixteen cells of a
cartoon olfactory circuit, breaks them into over 2,000 pieces, and asks about one pair of loose ends
at a time. It looks up to three joins ahead, and asks first about the one that leads to the most
wiring for each verdict.

It's written in Stet, whose web pages are experimental. It has only been tried in
Chromium. It needs Node 22.15 or later to build.

    stet run --watch     # serves it at http://127.0.0.1:8080
    stet test            # most page tests need Chromium
    stet test --scripts  # also tries crashes, and needs Python 3.10 or later
    stet prove
    stet release         # writes the site to site/dist

It has no server of its own, so any host of plain files will do. **Put the files of site/dist at the
top of a web site,** so that the page's address is like https://example.org/. From a folder of a
site, or opened as a file, it shows only a message. Verdicts belong to that address, and don't follow
the site to another.

## Using it

- **Look.** Drag the picture to turn it, and scroll or pinch to zoom. Ends, Piece and Brain (keys 1,
  2 and 3) choose how much it shows. Purple fibers are rivals for the same ends, and green ones are
  further along the question's route.
- **Judge.** Weigh the direction, thickness and distance, and then Join (J), Reject (R) or say Not
  sure (N). You can also pick any question in the queue, one of its rivals, or one that it leads to.
- **Watch the wiring.** The table and the diagram mark in orange what the join would change. Click a
  number to see that connection in 3D. List has the same figures to sort, search or download. In the
  diagram, a wire never touches the label of any cell but its own two.
- **Change your mind.** Undo (U) takes back the last verdict. In Verdicts, you can take back any
  one, or press its answer to change it. "Check my work", there, compares them with the cells as
  they were grown.

Verdicts are saved in the browser, for each of 9,999 specimens, and outlast a crash. All tabs show
the same specimen. If another tab has just settled the question that you answer, its verdict stands,
and the page says so. Saved text that can't be read gets a warning, until the next save sets it
aside as "notebook.unread".

**When a verdict or a change fails to save, a warning is in sight,** until a save works. It stands
above the answers. While it's scrolled away, a copy floats at the top of the screen, or at the
bottom if it might cover the row that was just changed.

**Nothing that's done while the page opens loses a verdict.** After a crash, the newest verdicts
come back a moment after the page appears. Until they have, or the browser has said that there are
none, an answer, an undo, a change, Start over and opening another specimen are all ignored. The news
says so, until any verdicts come back.

## The order of the queue

- A synapse is *wired* once the pieces on both its sides lead to a cell body.
- A *route* is one, two or three questions from the queue. The first joins a cell that has a body to
  a loose cell, and each later one joins the loose cell just reached to a further one. No end or
  loose cell is used twice.
- A route's *total* is the synapses that joining all of it would newly wire, including those between
  its own pieces. Its *rate* is the total divided by its number of questions. Rates are compared
  exactly.
- A question's *best route* is the one with the highest rate that starts with it. Of equals it's the
  shortest, and then the shuffled order of the second question decides, and then of the third. A
  question between two loose cells starts no route, and has rate 0.
- The queue runs from the highest rate down. Of equals, the question whose own join wires more is
  first, and then the shuffled order decides. How likely a join looks plays no part.
- A row reads "+166", or "+231 in 2" if its best route is longer than one question. Its bar follows
  the rate, and ▲ and ▼ give the last change in the rate, rounded up.
- A verdict or an undo never scrolls the queue. The questions move, and the focus keeps its place.
- Ends and Piece draw the route in green, even where its piece is also a rival. Brain colors by
  cell, and rings only the question's own gap.
- An answer, the orange preview and the news are about the one question, and not its route.

Three things must always hold:

1. A route's questions can be joined one after another, and that wires exactly the total shown.
2. No route has a higher rate than the one shown for its first question, and no question stands
   above one with a higher rate.
3. The order and the routes depend only on the specimen and the verdicts that stand, whatever was
   undone or reloaded.

## Changing an answer

- A changed verdict keeps its place, and is saved like any other. The question on show becomes the
  top of the queue, but nothing scrolls, even on a phone. Choosing the same answer does nothing.
- Undo (U) takes back the newest verdict in the list, and doesn't reverse a change.
- Each row is titled by the joins that are older than it, so later titles follow a change.

Three things must always hold:

1. Changing one verdict never changes, moves or removes another.
2. Changing a verdict and changing it straight back leaves the wiring, the queue's order and the
   verdicts as they were.
3. Changing an answer never moves its row on the screen.

The ticket left these open:

- **A change to Join is refused if the other joins, older or newer, make it impossible.** It would
  have to remove one of them, or break a cell's rules. The row's menu and the news give the reason.
- **A Reject or Not sure stays, though an older verdict is changed to a join that rules its question
  out.** If its title would then read "KC1 + KC3" or "KC1 + KC1", it names the pieces as Ruled out
  does: "KC3 + KC1 (piece 1057)".
- On a phone or a tablet, the page and its wiring panel keep their heights from a change until the
  next verdict or pick, or until the window's width changes. Meanwhile a longer preview scrolls
  inside its panel, and more text around the picture takes its room from the picture.
- J, R and N don't answer the question on show while a row's menu is open, or while its button has
  been reached by Tab. After a change by mouse or touch, they work as usual.

## What the brief left open

- Synapses that aren't wired are in the table's "loose" row and column.
- A loose end takes part in one join at most.
- "Not sure" takes a question out of the queue until that verdict is undone.
- The candidates are every true break and some look-alikes, so a specimen can be mended completely.
  A few look-alikes fit as well as the truth. The tissue is made up, and is no model of a real fly.

## Limits

- **Two tabs can't safely save at the same instant.** A browser has no lock on its storage, so one
  of two verdicts given within about 5 ms can be lost, with no warning. None was at 50 ms.
- **Verdicts can't be exported.** The browser has the only copy, with room for about 140,000. What
  the first version saved is left in place, and counts toward that. If a save fails and another tab
  then saves, the first tab can't save again until a reload, which loses what it had warned about.
- **If the browser never answers for its IndexedDB,** the page shows but takes no verdicts, since no
  time limit would be safe on a slow machine. A browser that refuses IndexedDB is fine.
- **A tab loses its place when another tab saves.** It leaves a picked question or a connection, and
  goes to the top of the queue.
- **Wires cross each other,** and several may share a gap between two labels. One stops getting
  thicker at about 640 synapses, so that it fits there. The table has the exact figures.
- **On a phone, the news is out of sight of Verdicts,** since a change doesn't scroll the page.
- **Reload any tab that was opened before answers could be changed.** It would leave out a Reject or
  Not sure that an older row's join rules out, and its next save would lose that verdict.
- **A triple click answers two questions.** Only the second click is ignored, since ignoring the
  rest would stall someone who clicks twice a second on purpose.
- **On a phone, tapping the queue's row for the question that's already on show** doesn't scroll up
  to it, as any other row does.
- **On a phone held sideways,** the question and its answers don't fit on the screen together.
- **After an undo, the news may say that "a later join" rules the question out,** though that join
  is an older verdict which was changed since.

## The rules, and how they're checked

These are **proved**, for any pieces, candidates and verdicts. The files are in site/src.

- **A joined cell is a tree with at most one cell body.** No join closes a loop among the pieces,
  no chain of joins links two bodies, and no end is joined twice. A join is refused only for one of
  those reasons, and the reason that's given is true. (rules/cells.stet)
- **Joining or undoing never creates or loses a synapse.** The table always adds up to the number
  of synapses, and each entry counts just those from its row's cell to its column's. The wired total
  is right too, and no join weakens a connection between two cells. The list of connections has
  each connected pair once, with the table's figure. (rules/wiring.stet, rules/connections.stet)
- **Impossible candidates leave the queue, and return on undo.** The queue holds just those that
  have no verdict and can be joined. Undoing a verdict, however old, keeps all the others in order
  and closes no open question. Undoing a verdict that was just given reopens exactly what it closed.
  (rules/review.stet, rules/queue.stet)
- **Changing one verdict never changes, moves or removes another.** It gets the new answer in its
  old place, and the cells have just the joins that then stand. A change is refused only if it's to
  Join and the other joins make that impossible. (rules/review.stet)
- **Changing a verdict and changing it straight back** is never refused on the way back, and leaves
  the verdicts, the cells and the queue's order and routes as they were. (rules/review.stet,
  rules/queue.stet)
- **A route never promises what you can't have.** Its questions are all in the queue, each is still
  possible once those before it are joined, and joining them wires exactly its total. The figure for
  a question's own join is right too. (rules/queue.stet)
- **The highest rate is first.** No route has a higher rate than the one given for its first
  question. No question stands above one with a higher rate, or with the same rate and a join that
  wires more. (rules/queue.stet)
- **A question's rivals** are just the other questions that want one of its ends. (rules/queue.stet)
- **The order and the routes depend only on the specimen and the verdicts that stand,** and not on
  the order that those were given in, or on what was undone. (rules/queue.stet)
- **Each candidate is in just one of Queue, Ruled out and Verdicts,** and is there once. Ruled out
  holds just those that have no verdict and can't be joined, each with a true reason. Verdicts has
  every verdict with its answer, the newest first. (history.stet)
- **A reload gives back every verdict in the saved text, with its answer and in its order,** and so
  the same cells, whatever was undone or changed before. Even if that text was edited by hand, no
  verdict is made up: each is on a candidate, and has the answer that the text gives. (notebook.stet)
- **Saving or erasing one specimen's verdicts leaves the other specimens'.** (notebook.stet)
- **Start over erases only after a yes, and only the verdicts that it asked about.** It knows them by
  question and answer, so one that another tab has since undone and given again is erased too.
  (notebook.stet, app.stet)
- **Nothing is saved without first asking whether the page has opened,** and being told that it has.
  That the answer is right is only tested. (app.stet)

Where the proofs stop:

- **Nothing else is proved about the browser's storage.** A crash, a second tab or full storage can still
  lose verdicts, of any specimen. See Limits.
- Apart from those last two, the proofs are about functions, and not the page. It's only tested that
  the page gives them the right values, shows their answers, saves after each change and drops
  verdicts in no other way.
- They treat a piece as one unit, and say nothing of a call that panics. That each piece number is
  in range is **checked at run time**.
- They take four things for granted, which are only tested. A specimen is grown again just as it
  was, each verdict is on a candidate, no two candidates have the same ends, and an end is on the
  same piece in every candidate.

The rest is **only tested**:

- That each piece is itself a tree, that only the first sixteen have a body, and that candidates and
  synapses name the pieces that they're on. Random joins and undos are also checked on the fibers
  themselves, on generated specimens.
- That saved verdicts keep their meaning. Digests pin the ends, candidates and synapses of five
  specimens, and a page test opens a notebook as the first version wrote it.
- Which of two equal routes is shown, and the shuffled order of equal questions. The queue is
  compared with a model that tries every route, on small crowded specimens and on a real one in
  which 501 loose pieces are joined into one (rules/queue.tests).
- The evidence, the answer key, what questions are called, and which join is previewed.
- That verdicts outlast a browser that's killed (test/killed_browser.py), even with a key pressed as
  the page loads (test/early_key.py), or any control worked before they're back
  (test/slow_opening.py). The page knows that they're back because Stet holds a read of files until
  then. Its guides don't promise that, so run the scripts after a change of toolchain.
- Two tabs. Unless its own last save failed, a tab takes in what another has saved before it gives,
  changes or undoes a verdict.
- Full storage and damaged text. Through a mix of both, the page shows as many verdicts as are
  saved, or else a warning (warnings.tests). The one for a failed save is in sight, and clear of
  the changed row, at nine sizes of window (views/verdicts.tests).
- A row's menu by mouse, keyboard and touch, the news of a change, and that the row stays where it
  is, in random changes at nine sizes of window (views/verdicts.tests).
- That each of the diagram's 256 possible wires keeps clear of the other labels, at its thickest
  (picture/circuit.tests).
- That verdicts and undos don't scroll the queue (views/worklist.tests).
- What the page shows. Two long sessions (long_sessions.tests) mix joins, rejections, picks, changes
  and undos of old verdicts, and reloads. After each of their 126 steps, they compare the table, the
  totals, the question, its route and preview, some rows of each list and the saved text with a slow
  model of the rules (model.tests). Other page tests read back the diagram and points of the
  picture.

Speed is only measured by hand. In Chromium on a desktop, a verdict shows in about 40 to 100 ms,
even with 1,200 loose pieces joined into one. Looking ahead takes up to about 20 ms of that. A
change shows in about 30 to 70 ms, even with all 5,376 of a specimen's questions answered.

## The code

| In site/src | |
|-|-|
| rules/ | Cells, verdicts, the wiring table, routes and the queue, with their claims |
| tissue/ | Growing a specimen, breaking it, and choosing its candidates |
| picture/ | The camera, the scenes, the canvas painter and the diagram's layout |
| history.stet, notebook.stet | The Verdicts and Ruled out lists, and what's saved, with their claims |
| session.stet, viewer.stet | The page's state |
| views/ | The markup and its styles |

Saved verdicts name ends by number, so a change to tissue/ changes what they mean. If the digests in
tissue/specimen.tests stop matching, undo the change or convert what people have saved.

The page uses Stet's look, icons, tabs, dialogs, menus, tooltips, shortcuts, gestures and data table.
It leaves these parts:

- extra/data_table draws the list of connections, but not the wiring table, which is a heat map with
  headers on two sides. The queue and the verdicts are plain lists, whose order mustn't be changed.
- extra/undo only steps back in order, and here any verdict can be undone.
- extra/zoomable is for a flat picture, and this one turns in 3D.
- A row's answer is a Menu and not a Select, which takes U and the other keys while it has the focus.
- widgets/toasts would pile up at a verdict a second, so there's one line of news. A toast could also
  cover a changed row, so the warning floats by itself.
- extra/panes lays its panes in one line, and these three go into two rows on a tablet.
