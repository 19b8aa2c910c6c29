// A row of Verdicts stays where it is on the screen when its answer is changed.
import random
import test_tabs { BoundingBox, BrowserTab, css, role, wait }
import ./model
import ./notebook { entries_of }
import ./rules/queue { rank }
import ./rules/review { Review }
import ./testing/pages { notebook_on, open_page, open_verdicts_after }
import ./testing/screens { Screen, desktop, phone, screens, tablet }
import ./testing/steps {
  change_in_place, choice, menu_of, open_pile, queue_button, row_at, row_of, shown_question,
  shown_wired, verdict_count, verdict_titles,
}
import ./testing/warnings { expect_saved_or_warned }
import ./tissue/specimen { generate }

with test_tabs

test "on a small screen a row stays put though the preview changes, and Undo goes to the question" {
  set_time_limit(120s)
  for screen in [phone, tablet] {
    tab = open_verdicts_after("jj", screen: Screen { ..screen, is_still: false })
    tab.scroll_by(css(".wiring"), 0.0, 5000.0)
    menu = menu_of("KC1 + piece 1057")
    var previews = List<F64>()
    for label in ["Not sure", "Join"] {
      tab.tap(menu)
      was_at = tab.bounding_box(menu)
      tab.tap(choice(label))
      wait(100ms)
      expect tab.bounding_box(menu) == was_at and tab.bounding_box(css("#question")).y < 0.0
      previews.push(tab.bounding_box(css(".changes")).height)
    }

    expect previews[0] != previews[1]
    tab.tap("Undo KC1 + piece 1057")
    expect tab.bounding_box(css("#question")).y >= 0.0
  }
}

test "a row stays put beside the list of connections, which the change sorts again" {
  set_time_limit(120s)
  for (screen, short_by) in [
    (tablet, 0.0),
    (Screen { width: 1000, height: 700, is_touch: false }, 0.0),
    (phone, 200.0),
  ] {
    tab = open_verdicts_after("jjj", screen: screen)
    screen.press(tab, "List")
    screen.scroll(tab, short_by)
    change_in_place(tab, "KC3 + piece 1318", "Reject", screen)
    expect shown_wired(tab) == "576"
    change_in_place(tab, "KC3 + piece 1318", "Join", screen)
    expect shown_wired(tab) == "694"
  }
}

test "a row at the end of Verdicts stays put beside the table" {
  set_time_limit(120s)
  tab = open_verdicts_after("j".repeat(20), screen: tablet)
  expect shown_wired(tab) == "1,342"
  tablet.scroll(tab, 200.0)
  change_in_place(tab, "KC2 + piece 1183", "Reject", tablet)
  expect shown_wired(tab) == "1,276"
}

test "at the end of a wide, low window, a row stays put though its change ends a warning" {
  set_time_limit(120s)
  screen = Screen { width: 1130, height: 500, is_touch: false }
  tab = open_verdicts_after("j", screen: screen)
  tab.set_storage_full(true)
  tab.press("j")
  tab.scroll_by(css(".news"), 0.0, 1000.0)
  wait(100ms)
  expect tab.bounding_box(css("main")).y < 0.0
  tab.set_storage_full(false)
  change_in_place(tab, "KC3 + piece 1318", "Reject", screen)
}

test "on a phone, a pick after a change scrolls up to its question" {
  set_time_limit(120s)
  tab = open_page(screen: phone)
  for _ in 0..3 {
    tab.tap(role(:button, "Join"))
    wait(1s)  // A quicker tap would be the second of a double tap.
  }

  open_pile(tab, :verdicts)
  phone.scroll(tab, 0.0)
  change_in_place(tab, "KC3 + piece 1318", "Reject", phone)
  heading = tab.bounding_box(css("#question"))
  expect shown_wired(tab) == "576" and heading.y + heading.height < 0.0

  open_pile(tab, :queue)
  tab.tap(queue_button(2))
  wait(100ms)
  expect shown_question(tab) == "Does piece 1691 continue MBO2?"
  expect phone.shows_whole(tab.bounding_box(css("#question")))
}

test "the heights that a change holds are let go when the window's width changes" {
  set_time_limit(120s)
  screen = Screen { width: 1440, height: 900, is_touch: false }
  tab = open_verdicts_after("jjj", screen: screen)
  change_in_place(tab, "KC3 + piece 1318", "Reject", screen)
  tab.resize(800, 900)
  wait(100ms)
  panels = tab.bounding_boxes(css("#bench, .wiring")).map(it => it.height)
  tab.reload()
  expect tab.bounding_boxes(css("#bench, .wiring")).map(it => it.height) == panels
}

// Shows the end of Verdicts on specimen 1, after 100 answers by the key.
fn open_long_list(screen: Screen) -> BrowserTab {
  specimen = generate(1)
  var review = Review(specimen.piece_count, model.body_count)
  for _ in 0..100 {
    top = rank(review, specimen.candidates, specimen.synapses)[0].join
    review.decide(top, if specimen.is_true(top) { :join } else { :reject })
  }

  tab = open_page(screen: screen, saved: notebook_on(1, entries_of(review)))
  expect shown_wired(tab) == "1,830"
  open_pile(tab, :verdicts)
  for _ in 0..2 {
    tab.scroll_by(css(".scroller"), 0.0, 1_000_000.0)
    wait(100ms)
  }

  tab
}

fn expect_changed_in_place(tab: BrowserTab, was_at: BoundingBox, window_height: F64) {
  wait(100ms)
  row = row_at(:verdicts, 98)
  expect tab.texts(css("{row} .title, {row} .outcome")) == ["KC3 + piece 1264", "Not sure"]
  expect shown_wired(tab) == "1,645" and verdict_count(tab) == "100"
  menu = menu_of("KC3 + piece 1264")
  expect tab.is_focused(menu) and tab.bounding_box(menu) == was_at
  expect tab.bounding_box(css(".scroller")).y <= was_at.y
  expect 0.0 <= was_at.y and was_at.y + was_at.height <= window_height
}

test "far down a long list, the keyboard changes a row and stays on it" {
  set_time_limit(120s)
  tab = open_long_list(desktop)
  tab.focus(css("{row_at(:verdicts, 100)} .answer"))
  for _ in 0..4 { tab.press("shift+tab") }
  was_at = tab.bounding_box(menu_of("KC3 + piece 1264"))
  for key in ["enter", "down", "down", "enter"] { tab.press(key) }
  expect_changed_in_place(tab, was_at, 800.0)
}

test "far down a long list on a phone, a touch changes a row and the page stays on it" {
  set_time_limit(120s)
  tab = open_long_list(Screen { ..phone, is_still: false })
  tab.tap(menu_of("KC3 + piece 1264"))
  was_at = tab.bounding_box(menu_of("KC3 + piece 1264"))
  choices = tab.bounding_box(role(:menu))
  expect choices.x + choices.width <= 375.0 and choices.y + choices.height <= 667.0
  tab.tap(choice("Not sure"))
  expect_changed_in_place(tab, was_at, 667.0)
  expect not tab.overflows_horizontally(css("html"))
    and not tab.overflows_horizontally(css(".scroller"))
}

// The titles of the rows whose buttons can be pressed without scrolling.
fn titles_in_sight(tab: BrowserTab, screen: Screen) -> List<Text> {
  list = tab.bounding_box(css(".scroller"))
  (top, bottom) = (max(list.y, 0.0), min(list.y + list.height, F64(screen.height)))
  verdict_titles(tab).filter(title => {
    button = tab.bounding_box(menu_of(title))
    top <= button.y and button.y + button.height <= bottom
  })
}

// Makes changes at random. A change can sort List again, rewrap the titles, the totals and the
// question's rivals, or bring a warning, and most of that is above its row.
fn change_at_random(screen: Screen, seed: Int) {
  tab = open_verdicts_after("j".repeat(8), screen: screen)
  tab.click("Check my work")
  var rng = random.new(seed)
  for _ in 0..5 {
    tab.click(["Table", "List"][rng.below(2)])
    tab.click("Ends")
    screen.scroll(tab, F64(rng.below(2) * rng.below(250)))
    for _ in 0..3 {
      tab.set_storage_full(rng.below(3) == 0)
      label = ["Join", "Reject", "Not sure"][rng.below(3)]
      in_sight = titles_in_sight(tab, screen)
      title = in_sight[rng.below(in_sight.size)]
      change_in_place(tab, title, label, screen)
      row = tab.bounding_box(css(row_of(title)))
      expect expect_saved_or_warned(tab, screen).all(warning => not warning.overlaps(row))
    }
  }
}

test "at any size and scroll, no change moves or covers its row, or goes unsaved without a warning" {
  set_time_limit(5m)
  seed = each(0..screens.size)
  change_at_random(screens[seed], seed)
}
