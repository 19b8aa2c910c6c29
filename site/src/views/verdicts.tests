// Changing an answer where it stands, on the cases that the owner worked out and some harder ones.
import json
import random
import test_tabs { BoundingBox, BrowserTab, css, role, wait }
import ../model
import ../news { unsaved }
import ../notebook { Notebook, entries_of }
import ../rules/queue { rank }
import ../rules/review { Review }
import ../testing/pages { notebook_on, open_page, open_verdicts_after }
import ../testing/screens { Screen, desktop, phone, screens, tablet }
import ../testing/steps {
  change, change_in_place, choice, menu_of, open_pile, outcomes, pick_row, pick_title, pile_sizes,
  row_at, row_of, shown_news, shown_question, shown_wired, verdict_count, verdict_titles,
}
import ../tissue/specimen { first_specimen, generate }

with test_tabs

test "Not sure can be changed to Join" {
  set_time_limit(120s)
  tab = open_verdicts_after("n")
  expect shown_wired(tab) == "310"
  change(tab, "KC1 + piece 1057", "Join")
  expect shown_news(tab) == "Changed to Join: 166 synapses wired, 3 other questions ruled out."
  expect shown_wired(tab) == "476" and pile_sizes(tab) == ["5,372", "3", "1"]
  expect shown_question(tab) == "Does piece 1318 continue KC3?" and outcomes(tab) == ["Joined"]
}

test "Join can be changed to Reject, and choosing that again does nothing" {
  set_time_limit(120s)
  tab = open_verdicts_after("j")
  for _ in 0..2 {
    open_pile(tab, :verdicts)
    change(tab, "KC1 + piece 1057", "Reject")
    expect shown_news(tab) == "Changed to Reject: 166 synapses loose again, 3 other questions back."
    expect shown_wired(tab) == "310" and pile_sizes(tab) == ["5,375", "0", "1"]
    open_pile(tab, :queue)
    expect tab.texts(css("#queue li"))[..2]
      == ["KC3 + piece 1057 back +166", "MBO2 + piece 1057 back +166"]
  }
}

test "a changed verdict keeps its place through a reload, and Undo takes back the newest" {
  set_time_limit(120s)
  tab = open_verdicts_after("jjj")
  expect shown_wired(tab) == "694"
  change(tab, "KC3 + piece 1318", "Not sure")
  expect shown_news(tab) == "Changed to Not sure: 118 synapses loose again, 3 other questions back."
  for _ in 0..2 {
    expect verdict_titles(tab) == ["PN2 + piece 814", "KC3 + piece 1318", "KC1 + piece 1057"]
    expect outcomes(tab) == ["Joined", "Not sure", "Joined"] and shown_wired(tab) == "576"
    tab.reload()
    open_pile(tab, :verdicts)
  }

  tab.click("Undo")
  expect verdict_titles(tab) == ["KC3 + piece 1318", "KC1 + piece 1057"]
    and shown_wired(tab) == "476"
}

test "Check my work follows a change" {
  set_time_limit(120s)
  tab = open_verdicts_after("jjj")
  tab.click("Check my work")
  expect tab.texts(css("#score")) == ["2 of 3 right"]
  change(tab, "PN2 + piece 814", "Reject")
  expect tab.texts(css("#score")) == ["3 of 3 right"] and shown_wired(tab) == "594"
  change(tab, "PN2 + piece 814", "Not sure")
  expect tab.texts(css("#score")) == ["2 of 2 right"] and shown_wired(tab) == "594"
  expect shown_news(tab) == "Changed to Not sure."
}

test "a later join stays when an older one is changed, and its title follows" {
  set_time_limit(120s)
  tab = open_page(saved: notebook_on(1))
  pick_row(tab, 8)
  for _ in 0..2 { tab.press("j") }
  open_pile(tab, :verdicts)
  expect verdict_titles(tab) == ["PN3 + piece 860", "PN3 + piece 792"] and shown_wired(tab) == "506"

  change(tab, "PN3 + piece 792", "Reject")
  expect verdict_titles(tab) == ["piece 792 + piece 860", "PN3 + piece 792"]
  expect outcomes(tab) == ["Joined", "Rejected"] and shown_wired(tab) == "275"
  open_pile(tab, :queue)
  expect tab.texts(css("#queue li"))[0] == "MBO1 + piece 792 back +231"

  open_pile(tab, :verdicts)
  change(tab, "PN3 + piece 792", "Join")
  expect shown_news(tab) == "Changed to Join: 231 synapses wired, 6 other questions ruled out."
  expect verdict_titles(tab) == ["PN3 + piece 860", "PN3 + piece 792"] and shown_wired(tab) == "506"
}

test "a change goes to the top of the queue, from a picked question or a connection" {
  set_time_limit(120s)
  tab = open_verdicts_after("n")
  open_pile(tab, :queue)
  pick_title(tab, "MBO2 + piece 1057")
  open_pile(tab, :verdicts)
  change(tab, "KC1 + piece 1057", "Not sure")
  expect shown_question(tab) == "Does piece 1057 continue MBO2?"
  change(tab, "KC1 + piece 1057", "Reject")
  expect shown_question(tab) == "Does piece 1057 continue KC3?"
    and shown_news(tab) == "Changed to Reject."
  tab.click("ORN1 → PN2: 15 synapses")
  change(tab, "KC1 + piece 1057", "Join")
  expect shown_question(tab) == "Does piece 1318 continue KC3?"
}

test "a change to a join that's impossible is refused, and the menu and the news say why" {
  set_time_limit(120s)
  tab = open_verdicts_after("rj")
  saved = tab.stored(:unsent, "notebook")
  change(tab, "KC1 + piece 1057", "Join One of its ends is already joined")
  expect shown_news(tab) == "Can’t change to Join: one of its ends is already joined."
  expect outcomes(tab) == ["Joined", "Rejected"] and tab.stored(:unsent, "notebook") == saved

  change(tab, "KC3 + piece 1057", "Reject")
  change(tab, "KC1 + piece 1057", "Join")
  expect shown_news(tab) == "Changed to Join: 166 synapses wired, 2 other questions ruled out."
}

test "a newer rejection outlasts a change that rules its question out, and a reload" {
  set_time_limit(120s)
  tab = open_verdicts_after("nr")
  change(tab, "KC1 + piece 1057", "Join")
  tab.reload()
  open_pile(tab, :verdicts)
  expect outcomes(tab) == ["Rejected", "Joined"] and pile_sizes(tab) == ["5,372", "2", "2"]
  expect verdict_titles(tab) == ["KC3 + KC1 (piece 1057)", "KC1 + piece 1057"]
  change(tab, "KC1 + piece 1057", "Not sure")
  expect verdict_titles(tab) == ["KC3 + piece 1057", "KC1 + piece 1057"]
  expect outcomes(tab) == ["Rejected", "Not sure"] and pile_sizes(tab) == ["5,374", "0", "2"]
}

test "keys that are pressed on a row's menu don't answer the question on show, and U still undoes" {
  set_time_limit(120s)
  tab = open_verdicts_after("jr")
  menu = menu_of("KC3 + piece 1318")
  tab.press_in("Undo KC3 + piece 1318", "shift+tab")
  for key in ["j", "r", "n", "enter"] { tab.press(key) }
  expect tab.is_focused(choice("Reject")) and tab.is_checked(choice("Reject"))
  for key in ["j", "r", "u", "escape"] { tab.press(key) }
  expect outcomes(tab) == ["Rejected", "Joined"] and tab.is_focused(menu)

  for key in ["enter", "n", "enter", "j"] { tab.press(key) }
  expect outcomes(tab) == ["Not sure", "Joined"] and tab.is_focused(menu)
  tab.press("u")
  expect outcomes(tab) == ["Joined"]
}

test "after a change by mouse, the keys answer the question on show, until Tab comes back" {
  set_time_limit(120s)
  tab = open_verdicts_after("j")
  change(tab, "KC1 + piece 1057", "Reject")
  for key in ["n", "tab", "shift+tab", "j"] { tab.press(key) }
  expect outcomes(tab) == ["Not sure", "Rejected"] and tab.is_focused(menu_of("KC1 + piece 1057"))
}

test "a double click on a choice doesn't reach the row beneath it" {
  set_time_limit(120s)
  tab = open_verdicts_after("jjj")
  tab.click(menu_of("PN2 + piece 814"))
  tab.double_click(choice("Reject"))
  expect outcomes(tab) == ["Rejected", "Joined", "Joined"] and tab.count(role(:menu)) == 0
}

// Shows the end of Verdicts on specimen 1, after 100 answers by the key.
fn open_long_list(screen: Screen) -> BrowserTab {
  specimen = generate(1)
  var review = Review(specimen.piece_count, model.body_count)
  for _ in 0..100 {
    top = rank(review, specimen.candidates, specimen.synapses)[0].join
    review.decide(top, if specimen.is_true(top) { :join } else { :reject })
  }

  tab = open_page(screen: screen, saved: notebook_on(1, entries_of(review)))
  expect shown_wired(tab) == "1,830"
  open_pile(tab, :verdicts)
  for _ in 0..2 {
    tab.scroll_by(css(".scroller"), 0.0, 1_000_000.0)
    wait(100ms)
  }

  tab
}

fn expect_changed_in_place(tab: BrowserTab, was_at: BoundingBox, window_height: F64) {
  wait(100ms)
  row = row_at(:verdicts, 98)
  expect tab.texts(css("{row} .title, {row} .outcome")) == ["KC3 + piece 1264", "Not sure"]
  expect shown_wired(tab) == "1,645" and verdict_count(tab) == "100"
  menu = menu_of("KC3 + piece 1264")
  expect tab.is_focused(menu) and tab.bounding_box(menu) == was_at
  expect tab.bounding_box(css(".scroller")).y <= was_at.y
  expect 0.0 <= was_at.y and was_at.y + was_at.height <= window_height
}

test "far down a long list, the keyboard changes a row and stays on it" {
  set_time_limit(120s)
  tab = open_long_list(desktop)
  tab.focus(css("{row_at(:verdicts, 100)} .answer"))
  for _ in 0..4 { tab.press("shift+tab") }
  was_at = tab.bounding_box(menu_of("KC3 + piece 1264"))
  for key in ["enter", "down", "down", "enter"] { tab.press(key) }
  expect_changed_in_place(tab, was_at, 800.0)
}

test "far down a long list on a phone, a touch changes a row and the page stays on it" {
  set_time_limit(120s)
  tab = open_long_list(Screen { ..phone, is_still: false })
  tab.tap(menu_of("KC3 + piece 1264"))
  was_at = tab.bounding_box(menu_of("KC3 + piece 1264"))
  choices = tab.bounding_box(role(:menu))
  expect choices.x + choices.width <= 375.0 and choices.y + choices.height <= 667.0
  tab.tap(choice("Not sure"))
  expect_changed_in_place(tab, was_at, 667.0)
  expect not tab.overflows_horizontally(css("html"))
    and not tab.overflows_horizontally(css(".scroller"))
}

test "on a small screen a row stays put though the preview changes, and Undo goes to the question" {
  set_time_limit(120s)
  for screen in [phone, tablet] {
    tab = open_verdicts_after("jj", screen: Screen { ..screen, is_still: false })
    tab.scroll_by(css(".wiring"), 0.0, 5000.0)
    menu = menu_of("KC1 + piece 1057")
    var previews = List<F64>()
    for label in ["Not sure", "Join"] {
      tab.tap(menu)
      was_at = tab.bounding_box(menu)
      tab.tap(choice(label))
      wait(100ms)
      expect tab.bounding_box(menu) == was_at and tab.bounding_box(css("#question")).y < 0.0
      previews.push(tab.bounding_box(css(".changes")).height)
    }

    expect previews[0] != previews[1]
    tab.tap("Undo KC1 + piece 1057")
    expect tab.bounding_box(css("#question")).y >= 0.0
  }
}

test "a row stays put beside the list of connections, which the change sorts again" {
  set_time_limit(120s)
  for (screen, short_by) in [
    (tablet, 0.0),
    (Screen { width: 1000, height: 700, is_touch: false }, 0.0),
    (phone, 200.0),
  ] {
    tab = open_verdicts_after("jjj", screen: screen)
    screen.press(tab, "List")
    screen.scroll(tab, short_by)
    change_in_place(tab, "KC3 + piece 1318", "Reject", screen)
    expect shown_wired(tab) == "576"
    change_in_place(tab, "KC3 + piece 1318", "Join", screen)
    expect shown_wired(tab) == "694"
  }
}

test "a row at the end of Verdicts stays put beside the table" {
  set_time_limit(120s)
  tab = open_verdicts_after("j".repeat(20), screen: tablet)
  expect shown_wired(tab) == "1,342"
  tablet.scroll(tab, 200.0)
  change_in_place(tab, "KC2 + piece 1183", "Reject", tablet)
  expect shown_wired(tab) == "1,276"
}

// The titles of the rows whose buttons can be pressed without scrolling.
fn titles_in_sight(tab: BrowserTab, screen: Screen) -> List<Text> {
  list = tab.bounding_box(css(".scroller"))
  (top, bottom) = (max(list.y, 0.0), min(list.y + list.height, F64(screen.height)))
  verdict_titles(tab).filter(title => {
    button = tab.bounding_box(menu_of(title))
    top <= button.y and button.y + button.height <= bottom
  })
}

// Makes changes at random. A change can sort List again, rewrap the titles, the totals and the
// question's rivals, or bring a warning, and most of that is above its row.
fn change_at_random(screen: Screen, seed: Int) {
  tab = open_verdicts_after("j".repeat(8), screen: screen)
  tab.click("Check my work")
  var rng = random.new(seed)
  for _ in 0..5 {
    tab.click(["Table", "List"][rng.below(2)])
    tab.click("Ends")
    screen.scroll(tab, F64(rng.below(2) * rng.below(250)))
    for _ in 0..3 {
      tab.set_storage_full(rng.below(3) == 0)
      label = ["Join", "Reject", "Not sure"][rng.below(3)]
      in_sight = titles_in_sight(tab, screen)
      title = in_sight[rng.below(in_sight.size)]
      change_in_place(tab, title, label, screen)
      row = tab.bounding_box(css(row_of(title)))
      expect expect_saved_or_warned(tab, screen).all(warning => not warning.overlaps(row))
    }
  }
}

test "at any size and scroll, no change moves or covers its row, or goes unsaved without a warning" {
  set_time_limit(5m)
  seed = each(0..screens.size)
  change_at_random(screens[seed], seed)
}

// The warnings that are wholly on the screen.
fn warnings_in_sight(tab: BrowserTab, screen: Screen) -> List<BoundingBox> {
  warning = css(".alert", text: unsaved)
  if tab.count(warning) == 0 { return [] }
  tab.bounding_boxes(warning).filter(it => screen.shows_whole(it))
}

// Expects Verdicts to show what's saved, or else one warning in sight, which this returns.
fn expect_saved_or_warned(tab: BrowserTab, screen: Screen) -> List<BoundingBox> {
  notebook = json.decode<Notebook>(tab.stored(:unsent, "notebook") else "")
  saved = notebook.entries_for(first_specimen).map(it => "{outcome_of(it.answer)}").reversed()
  warnings = warnings_in_sight(tab, screen)
  expect outcomes(tab) == saved or warnings.size == 1
  warnings
}

test "a change that isn't saved gets a warning in sight of its row, until a save works" {
  set_time_limit(120s)
  for screen in [phone, tablet] {
    tab = open_verdicts_after("jjj", screen: screen)
    tab.set_storage_full(true)
    screen.scroll(tab, 0.0)
    change_in_place(tab, "KC3 + piece 1318", "Reject", screen)
    (row, warnings) =
      (tab.bounding_box(css(row_of("KC3 + piece 1318"))), warnings_in_sight(tab, screen))
    expect warnings.size == 1 and not warnings[0].overlaps(row) and screen.shows_whole(row)
    expect tab.count(role(:alert)) == 1

    tab.set_storage_full(false)
    change_in_place(tab, "KC3 + piece 1318", "Not sure", screen)
    expect tab.count(css(".alert")) == 0
    tab.reload()
    open_pile(tab, :verdicts)
    expect outcomes(tab) == ["Joined", "Not sure", "Joined"] and shown_wired(tab) == "576"
  }
}

test "at any size, a verdict or an undo that isn't saved gets a warning in sight" {
  set_time_limit(5m)
  screen = screens[each(0..screens.size)]
  tab = open_verdicts_after("", screen: screen)

  // These come between the taps on Verdicts and on Undo, which might otherwise make a double tap.
  for key in ["r", "j", "j"] { tab.press(key) }
  tab.set_storage_full(true)

  // A later join has ruled this question out, so the one on show stays and the page doesn't scroll.
  screen.press(tab, "Undo KC1 + piece 1057")
  wait(100ms)
  expect verdict_count(tab) == "2"
  expect expect_saved_or_warned(tab, screen).size == 1
  for key in ["j", "r", "n", "u"] {
    screen.scroll(tab, 0.0)
    tab.press(key)
    wait(100ms)
    expect expect_saved_or_warned(tab, screen).size == 1
  }
}

test "at the end of a wide, low window, a row stays put though its change ends a warning" {
  set_time_limit(120s)
  screen = Screen { width: 1130, height: 500, is_touch: false }
  tab = open_verdicts_after("j", screen: screen)
  tab.set_storage_full(true)
  tab.press("j")
  tab.scroll_by(css(".news"), 0.0, 1000.0)
  wait(100ms)
  expect tab.bounding_box(css("main")).y < 0.0
  tab.set_storage_full(false)
  change_in_place(tab, "KC3 + piece 1318", "Reject", screen)
}

test "on a phone held sideways, the warning makes way for a row at the top of the screen" {
  set_time_limit(120s)
  screen = Screen { width: 667, height: 375 }
  tab = open_verdicts_after("jjj", screen: screen)
  tab.set_storage_full(true)
  screen.scroll(tab, 0.0)
  change_in_place(tab, "PN2 + piece 814", "Reject", screen)
  (row, warnings) =
    (tab.bounding_box(css(row_of("PN2 + piece 814"))), warnings_in_sight(tab, screen))
  expect row.y < 50.0 and warnings.size == 1 and not warnings[0].overlaps(row)
}

test "the heights that a change holds are let go when the window's width changes" {
  set_time_limit(120s)
  screen = Screen { width: 1440, height: 900, is_touch: false }
  tab = open_verdicts_after("jjj", screen: screen)
  change_in_place(tab, "KC3 + piece 1318", "Reject", screen)
  tab.resize(800, 900)
  wait(100ms)
  panels = tab.bounding_boxes(css("#bench, .wiring")).map(it => it.height)
  tab.reload()
  expect tab.bounding_boxes(css("#bench, .wiring")).map(it => it.height) == panels
}
