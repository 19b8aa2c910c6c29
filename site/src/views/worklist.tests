import random
import test_tabs { BrowserTab, css, open_tab, wait }
import ../model
import ../rules/cells { Join }
import ../testing/pages { notebook_on, open_after, open_page }
import ../testing/screens { Screen, desktop }
import ../testing/steps {
  open_pile, outcomes, pick_title, pile_sizes, queue_button, queue_titles, shown_news,
  shown_question, shown_wired, verdict_titles,
}
import ../tissue/specimen { Specimen, first_specimen, generate }

with test_tabs

fn expect_queue(tab: BrowserTab, specimen: Specimen, joins: [Join], dismissed: [Join] = []) {
  top = model.queue(specimen, joins, dismissed: dismissed)[..15]
  expect queue_titles(tab)[..15] == top.map(it => model.title(specimen, joins, it.join))
  expect tab.texts(css("#queue .gain"))[..15] == top.map(it => it.figure())
}

test "each verdict reorders the queue" {
  set_time_limit(120s)
  specimen = generate(first_specimen)
  tab = open_tab("/")
  expect_queue(tab, specimen, [])
  first = model.queue(specimen, [])[0].join
  tab.click("Join")
  expect_queue(tab, specimen, [first])
  second = model.queue(specimen, [first])[0].join
  tab.click("Reject")
  expect_queue(tab, specimen, [first], dismissed: [second])
}

test "a question whose rate has changed says by how much" {
  set_time_limit(120s)
  specimen = generate(first_specimen)
  before = model.queue(specimen, [])
  join = before[6].join
  rates_before = Map.of(before, it => (it.join, it.rate()))
  changes = model.queue(specimen, [join])[..13]
    .map(it => it.rate() - rates_before[it.join])
    .filter(change => change != 0.0)
  expect changes == [66, -17]

  tab = open_tab("/")
  expect tab.count(css(".moved")) == 0
  pick_title(tab, model.title(specimen, [], join))
  tab.click("Join")
  expect tab.texts(css(".moved"))[..2] == ["▲ 66", "▼ 17"]
}

test "a question can be answered out of turn, and then the top one is next" {
  tab = open_tab("/")
  pick_title(tab, "KC3 + piece 1318")
  expect shown_question(tab) == "Does piece 1318 continue KC3?"
  expect tab.texts(css("#queue [aria-current=true] .title")) == ["KC3 + piece 1318"]
  tab.click("Reject")
  expect shown_question(tab) == "Does piece 1057 continue KC1?"
}

test "a rival can be compared with the question, and leads back to it" {
  tab = open_tab("/")
  tab.click(css(".rivals button", text: "KC3 + piece 1057"))
  expect shown_question(tab) == "Does piece 1057 continue KC3?"
  tab.click(css(".rivals button", text: "KC1 + piece 1057"))
  expect shown_question(tab) == "Does piece 1057 continue KC1?"
}

// How far the queue is scrolled, once it has had time to move.
fn scrolled(tab: BrowserTab) -> F64 {
  wait(100ms)
  tab.bounding_box(css(".scroller")).y - tab.bounding_box(css("#queue")).y
}

// This has room for fourteen rows, so a test needn't scroll the queue to click one of them.
const tall_desktop = Screen { ..desktop, width: 1440, height: 900 }

test "the queue stays at its top when U sends the row that was clicked far down" {
  set_time_limit(120s)
  tab = open_page(screen: tall_desktop, saved: notebook_on(1))
  tab.click(queue_button(8))
  expect shown_question(tab) == "Does piece 792 continue PN3?"
  tab.press("j")
  tab.click(queue_button(1))
  expect shown_question(tab) == "Does piece 860 continue PN3?"
  tab.press("u")
  expect shown_question(tab) == "Does piece 792 continue PN3?"
  expect shown_wired(tab) == "275"
  expect scrolled(tab) == 0.0 and queue_titles(tab)[0] == "MBO1 + piece 860"
  for _ in 0..2 { tab.press("j") }
  expect scrolled(tab) == 0.0
}

test "no verdict or undo scrolls the queue, wherever it is and whichever row has the focus" {
  set_time_limit(5m)
  tab = open_page(screen: tall_desktop, saved: notebook_on(1))
  var rng = random.new(1)
  for distance in [0.0, 20.0, 250.0, 700.0, 30_000.0] {
    tab.scroll_by(css(".scroller"), 0.0, distance)
    was_at = scrolled(tab)
    keys = ["j", "j", "j", "r", "n", "u", "u", "u"]
    for key in rng.sample(keys, keys.size) {
      row = queue_button((was_at / 36.0).to_int_clamped(0, 5000) + 2 + rng.below(12))
      match rng.below(3) {
        0 => tab.click(row)
        1 => tab.focus(row)
        else => {}
      }

      tab.press(key)
      expect scrolled(tab) == was_at
    }
  }

  expect scrolled(tab) == 30_970.0
}

test "tabbing down the queue scrolls it" {
  set_time_limit(120s)
  tab = open_page(screen: tall_desktop, saved: notebook_on(1))
  tab.focus(queue_button(1))
  for _ in 0..40 { tab.press("tab") }
  expect scrolled(tab) > 0.0 and tab.is_focused(queue_button(41))
  expect tab.bounding_box(queue_button(41)).overlaps(tab.bounding_box(css(".scroller")))
}

test "questions that a join makes impossible leave the queue, and return when it's undone" {
  tab = open_tab("/")
  at_first = queue_titles(tab)[..10].list()
  expect at_first.has("KC3 + piece 1057") and pile_sizes(tab) == ["5,376", "0", "0"]
  expect tab.is_disabled("Undo")

  tab.click("Join")
  expect not queue_titles(tab).has("KC3 + piece 1057")
  expect pile_sizes(tab) == ["5,372", "3", "1"]
  open_pile(tab, :ruled_out)
  expect tab.texts(css("#ruled-out .title")).has("KC3 + KC1 (piece 1057)")
  expect tab.texts(css("#ruled-out small")).sorted() == [
    "It would link two cell bodies",
    "One of its ends is already joined",
    "One of its ends is already joined",
  ]

  tab.click("Undo")
  expect shown_news(tab) == "Undid the join: 166 synapses loose again, 3 other questions back."
  expect tab.count(css("#ruled-out li")) == 0 and pile_sizes(tab) == ["5,376", "0", "0"]
  open_pile(tab, :queue)
  expect queue_titles(tab)[..10] == at_first
  expect tab.texts(css(".moved"))[..2] == ["back", "back"]
}

test "a ruled out title names a joined piece by its cell, and then by its number" {
  tab = open_tab("/")
  expect tab.texts(css("#queue li"))[14] == "KC2 + piece 1183 +65"
  pick_title(tab, "KC2 + piece 1183")
  tab.click("Join")
  open_pile(tab, :ruled_out)
  titles = tab.texts(css("#ruled-out .title"))
  expect titles.has("KC2 (piece 1183) + piece 1553") and titles.has("KC3 + KC2 (piece 1183)")
}

test "an early verdict can be undone without the later ones" {
  set_time_limit(120s)
  specimen = generate(first_specimen)
  second = model.queue(specimen, [model.queue(specimen, [])[0].join])[0].join
  tab = open_tab("/")
  tab.click("Join")
  tab.click("Join")
  open_pile(tab, :verdicts)
  expect verdict_titles(tab) == ["KC3 + piece 1318", "KC1 + piece 1057"]
  tab.click("Undo KC1 + piece 1057")
  expect verdict_titles(tab) == ["KC3 + piece 1318"]
  expect shown_question(tab) == "Does piece 1057 continue KC1?"
  expect shown_wired(tab) == "{model.wired(specimen, [second])}"
  open_pile(tab, :queue)
  expect_queue(tab, specimen, [second])
}

test "a rejected question whose end has since been joined doesn't return to the queue" {
  tab = open_tab("/")
  tab.click("Reject")
  tab.click("Join")
  open_pile(tab, :verdicts)
  expect outcomes(tab) == ["Joined", "Rejected"]
  tab.click("Undo KC1 + piece 1057")
  expect shown_news(tab) == "Undid the verdict, but a later join rules that question out."
  expect not tab.has_text(css("#question"), "1057")
}

test "a double click on a row's Undo takes back one verdict" {
  tab = open_tab("/")
  tab.click("Join")
  tab.click("Join")
  open_pile(tab, :verdicts)
  tab.double_click("Undo KC3 + piece 1318")
  expect verdict_titles(tab) == ["KC1 + piece 1057"]
}

// The ends in these six questions are one fiber, one fiber, two, two, one and two.
test "the answer key stays hidden until it's asked for, and then marks each mistake" {
  tab = open_tab("/")
  for answer in ["Join", "Join", "Reject", "Not sure", "Reject"] { tab.click(answer) }
  pick_title(tab, "MBO2 + piece 1691")
  tab.click("Join")
  open_pile(tab, :verdicts)
  expect tab.count(css(".truth")) == 0 and tab.count(css("#score")) == 0

  tab.click("Check my work")
  expect tab.texts(css("#score")) == ["3 of 5 right"] and tab.count(css(".mistake")) == 2
  expect tab.texts(css(".truth")) == [
    "✗ they were two fibers",
    "✗ they were one fiber",
    "they were two fibers",
    "✓ right",
    "✓ right",
    "✓ right",
  ]
  tab.click("Undo MBO2 + piece 1691")
  expect tab.texts(css("#score")) == ["3 of 4 right"]
}

// Whether two candidates link the same two pieces, by different ends.
fn are_parallel(x: Join, y: Join) -> Bool {
  (x.a.piece, x.b.piece) == (y.a.piece, y.b.piece) and x.a != y.a and x.b != y.b
}

test "a second join between the same two pieces is ruled out as a loop" {
  set_time_limit(120s)
  candidates = generate(first_specimen).candidates
  join =
    candidates.first_where(x => candidates.any(y => are_parallel(x, y))) else panic("there's none")
  tab = open_after([join], :join)
  open_pile(tab, :ruled_out)
  expect tab.texts(css("#ruled-out small")).has("It would make a loop")
}

// These rates are in sixths.
test movement_between {
  some(30), 48 => some("▲ 3")
  some(48), 30 => some("▼ 3")
  some(2), 3   => some("▲ 1")
  some(39), 30 => some("▼ 2")
  some(30), 30 => none
  none, 30     => some("back")
}

// The first gap is at x = 0.3 and y = 3.1, and the map is centered on (1, 6) and is 116 µm high.
test "the map rings the place that the question is about" {
  tab = open_tab("/")
  wait(50ms)
  map = css(".locator canvas")
  box = tab.bounding_box(map)
  scale = box.height / 116.0
  (x, y) = (box.width / 2.0 - 0.7 * scale, box.height / 2.0 + 3.0 * scale)
  color = tab.color_at(map, x + 6.0 + 1.5 * scale, y)
  expect color.a > 100 and min(color.r, color.g) > 200
}
