import test_tabs { BrowserTab, css, open_tab, role }
import ../testing/pages { open_after, open_at }
import ../testing/steps { shown_question }
import ../tissue/specimen { first_specimen, generate }

with test_tabs

test rating_of {
  1.0  => :good
  0.8  => :good
  0.79 => :fair
  0.5  => :fair
  0.49 => :poor
}

// The ends are 1.21 µm apart with radii of 0.247 and 0.222, and the sharper turn's cosine is 0.954.
test "the evidence is that of the two ends in the question" {
  tab = open_tab("/")
  expect shown_question(tab) == "Does piece 1057 continue KC1?"
  expect tab.texts(css(".reading")) == ["18° turn", "90% alike", "1.2 µm gap"]
  expect tab.texts(css(".rating")) == ["good", "good", "good"]

  // The rival's ends are less alike, and much further apart.
  tab.click("Reject")
  expect tab.texts(css(".reading")) == ["25° turn", "80% alike", "1.9 µm gap"]
  expect tab.texts(css(".rating")) == ["good", "good", "poor"]
}

test "a double click answers one question" {
  tab = open_tab("/")
  tab.double_click("Join")
  expect tab.texts(css("#loose")) == ["2,256 loose pieces"]
}

test "a rival can be compared with the question, and leads back to it" {
  tab = open_tab("/")
  tab.click(css(".rivals button", text: "KC3 + piece 1057"))
  expect shown_question(tab) == "Does piece 1057 continue KC3?"
  tab.click(css(".rivals button", text: "KC1 + piece 1057"))
  expect shown_question(tab) == "Does piece 1057 continue KC1?"
}

fn expect_whole(tab: BrowserTab, buttons: Str) {
  bench = tab.bounding_box(css("#bench"))
  for i, box in tab.bounding_boxes(css(buttons)) {
    expect bench.x <= box.x and box.x + box.width <= bench.x + bench.width
    expect not tab.overflows_horizontally(css("{buttons}:nth-of-type({i + 1})"))
  }
}

test "six rivals can each be read whole, and don't move the answers" {
  set_time_limit(120s)
  crowded =
    generate(first_specimen).candidates.first_where(it => (it.a.id, it.b.id) == (1765, 7419))
  tab = open_at(crowded else panic("it's gone"))
  expect tab.count(css(".rivals button")) == 6
  for (width, height) in [(1130, 700), (800, 1100), (320, 568), (375, 667)] {
    tab.resize(width, height)
    expect_whole(tab, ".rivals button")
    expect not tab.overflows_horizontally(css("html"))
    expect tab.bounding_box(css("#picture")).height >= 200.0
  }

  answers_at = tab.bounding_box(css(".answers")).y - tab.bounding_box(css("#bench")).y
  tab.click("Reject")
  expect tab.count(css(".rivals button")) == 2
  expect tab.bounding_box(css(".answers")).y - tab.bounding_box(css("#bench")).y == answers_at
}

test "a specimen can be finished, and the last verdict undone" {
  set_time_limit(120s)
  tissue = generate(first_specimen)
  true_joins = tissue.candidates.filter(join => tissue.is_true(join))
  tab = open_after(true_joins, :join)
  expect tab.is_visible("Every question is answered")
    and tab.is_visible("Every piece has found a cell body.")
  expect tab.texts(css("#wired")) == ["3,350 of 3,350 synapses wired"]
    and not tab.is_visible(role(:button, "Join"))
  tab.click("Open another specimen")
  tab.click("Cancel")
  tab.click("Undo")
  expect tab.is_visible(role(:button, "Join"))
}

test "rejecting everything leaves the pieces loose, and says so" {
  candidates = generate(first_specimen).candidates
  tab = open_after(candidates, :reject)
  expect tab.is_visible("2,257 pieces found no cell body. Undo a verdict to ask it again.")
  expect tab.is_visible("No questions are left.")
}
