import random
import test_tabs { BrowserTab, css, open_tab, wait }
import ../model
import ../testing/pages { notebook_on, open_page }
import ../testing/screens { Screen, desktop }
import ../testing/steps {
  chosen_views, expect_top_of_queue, pick_row, pick_title, queue_button, queue_titles,
  shown_question, shown_wired,
}
import ../tissue/specimen { first_specimen, generate }

with test_tabs

test "each verdict reorders the queue" {
  set_time_limit(120s)
  specimen = generate(first_specimen)
  tab = open_tab("/")
  expect_top_of_queue(tab, specimen, [])
  first = model.queue(specimen, [])[0].join
  tab.click("Join")
  expect_top_of_queue(tab, specimen, [first])
  second = model.queue(specimen, [first])[0].join
  tab.click("Reject")
  expect_top_of_queue(tab, specimen, [first], dismissed: [second])
}

test "a question whose rate has changed says by how much" {
  set_time_limit(120s)
  specimen = generate(first_specimen)
  before = model.queue(specimen, [])
  join = before[6].join
  rates_before = Map.of(before, it => (it.join, it.rate()))
  changes = model.queue(specimen, [join])[..13]
    .map(it => it.rate() - rates_before[it.join])
    .filter(change => change != 0.0)
  expect changes == [66, -17]

  tab = open_tab("/")
  expect tab.count(css(".moved")) == 0
  pick_title(tab, model.title(specimen, [], join))
  tab.click("Join")
  expect tab.texts(css(".moved"))[..2] == ["▲ 66", "▼ 17"]
}

// How far the queue is scrolled, once it has had time to move.
fn scrolled(tab: BrowserTab) -> F64 {
  wait(100ms)
  tab.bounding_box(css(".scroller")).y - tab.bounding_box(css("#queue")).y
}

// These tests click up to fourteen rows down, which mustn't itself scroll the queue.
const tall_desktop = Screen { ..desktop, width: 1440, height: 900 }

test "the queue stays at its top when U sends the row that was clicked far down" {
  set_time_limit(120s)
  tab = open_page(screen: tall_desktop, saved: notebook_on(1))
  tab.click(queue_button(8))
  expect shown_question(tab) == "Does piece 792 continue PN3?"
  tab.press("j")
  tab.click(queue_button(1))
  expect shown_question(tab) == "Does piece 860 continue PN3?"
  tab.press("u")
  expect shown_question(tab) == "Does piece 792 continue PN3?"
  expect shown_wired(tab) == "275"
  expect scrolled(tab) == 0.0 and queue_titles(tab)[0] == "MBO1 + piece 860"
  for _ in 0..2 { tab.press("j") }
  expect scrolled(tab) == 0.0
}

test "no verdict or undo scrolls the queue, wherever it is and whichever row has the focus" {
  set_time_limit(5m)
  tab = open_page(screen: tall_desktop, saved: notebook_on(1))
  var rng = random.new(1)
  for distance in [0.0, 20.0, 250.0, 700.0, 30_000.0] {
    tab.scroll_by(css(".scroller"), 0.0, distance)
    was_at = scrolled(tab)
    keys = ["j", "j", "j", "r", "n", "u", "u", "u"]
    for key in rng.sample(keys, keys.size) {
      row = queue_button((was_at / 36.0).to_int_clamped(0, 5000) + 2 + rng.below(12))
      match rng.below(3) {
        0 => tab.click(row)
        1 => tab.focus(row)
        else => {}
      }

      tab.press(key)
      expect scrolled(tab) == was_at
    }
  }

  expect scrolled(tab) == 30_970.0
}

test "tabbing down the queue scrolls it" {
  set_time_limit(120s)
  tab = open_page(screen: tall_desktop, saved: notebook_on(1))
  tab.focus(queue_button(1))
  for _ in 0..40 { tab.press("tab") }
  expect scrolled(tab) > 0.0 and tab.is_focused(queue_button(41))
  expect tab.bounding_box(queue_button(41)).overlaps(tab.bounding_box(css(".scroller")))
}

// These rates are in sixths.
test movement_between {
  some(30), 48 => some("▲ 3")
  some(48), 30 => some("▼ 3")
  some(2), 3   => some("▲ 1")
  some(39), 30 => some("▼ 2")
  some(30), 30 => none
  none, 30     => some("back")
}

// The first gap is at x = 0.3 and y = 3.1, and the map is centered on (1, 6) and is 116 µm high.
test "the map rings the place that the question is about" {
  tab = open_tab("/")
  wait(50ms)
  map = css(".locator canvas")
  box = tab.bounding_box(map)
  scale = box.height / 116.0
  (x, y) = (box.width / 2.0 - 0.7 * scale, box.height / 2.0 + 3.0 * scale)
  color = tab.color_at(map, x + 6.0 + 1.5 * scale, y)
  expect color.a > 100 and min(color.r, color.g) > 200
}

test "a click on the map shows the whole brain, and keeps a picked question" {
  set_time_limit(120s)
  tab = open_tab("/")
  expect queue_titles(tab)[11] == "MBO1 + piece 1082"
  pick_row(tab, 12)
  expect tab.is_visible("No connection between two cells would change yet.")
  tab.click("Show the whole brain")
  expect chosen_views(tab) == ["Brain"] and shown_question(tab) == "Does piece 1082 continue MBO1?"
}
