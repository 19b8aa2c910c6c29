import test_tabs { BrowserTab, css, open_tab, role }
import ./model
import ./testing/pages { open_at }
import ./testing/steps {
  open_pile, outcomes, pick_title, shown_news, shown_question, shown_stake, shown_wired,
}
import ./tissue/specimen { first_specimen, generate }

with test_tabs

test "the first question is the one that would wire the most" {
  specimen = generate(first_specimen)
  gain = model.queue(specimen, [])[0].gain
  tab = open_tab("/")
  expect shown_stake(tab) == "Joining them would wire {gain} synapses."
  expect tab.texts(css("#wired")) == ["{model.wired(specimen, [])} of 3,350 synapses wired"]
  expect tab.texts(css("#loose")) == ["2,257 loose pieces"]
  expect tab.value(css("progress")) == "310" and tab.attribute(css("progress"), "max") == "3350"
}

// The ends are 1.21 µm apart with radii of 0.247 and 0.222, and the sharper turn's cosine is 0.954.
test "the evidence is that of the two ends in the question" {
  tab = open_tab("/")
  expect shown_question(tab) == "Does piece 1057 continue KC1?"
  expect tab.texts(css(".reading")) == ["18° turn", "90% alike", "1.2 µm gap"]
  expect tab.texts(css(".rating")) == ["good", "good", "good"]

  // The rival's ends are less alike, and much further apart.
  tab.click("Reject")
  expect tab.texts(css(".reading")) == ["25° turn", "80% alike", "1.9 µm gap"]
  expect tab.texts(css(".rating")) == ["good", "good", "poor"]
}

test "joining wires the synapses that it promised, and says what it ruled out" {
  specimen = generate(first_specimen)
  join = model.queue(specimen, [])[0].join
  expect model.possible(specimen, [join]).size == specimen.candidates.size - 1 - 3
  tab = open_tab("/")
  tab.click("Join")
  expect tab.texts(css("#wired")) == ["{310 + 166} of 3,350 synapses wired"]
  expect tab.texts(css("#loose")) == ["2,256 loose pieces"]
  expect shown_news(tab)
    == "Joined piece 1057 to KC1: 166 synapses wired, 3 other questions ruled out."
}

test "any other answer wires nothing, and moves on to the piece's rival" {
  for (answer, news) in [
    ("Reject", "Kept piece 1057 apart from KC1."),
    ("Not sure", "Set aside piece 1057 and KC1."),
  ] {
    tab = open_tab("/", browser: answer)
    tab.click(answer)
    expect shown_news(tab) == news
    expect shown_question(tab) == "Does piece 1057 continue KC3?"
    expect tab.texts(css("#wired")) == ["310 of 3,350 synapses wired"]
  }
}

test "a double click answers one question" {
  tab = open_tab("/")
  tab.double_click("Join")
  expect tab.texts(css("#loose")) == ["2,256 loose pieces"]
}

test "keys answer and undo, and one that's held down answers once" {
  tab = open_tab("/")
  tab.key_down("j")
  tab.key_repeat("j")
  tab.key_up("j")
  tab.press("r")
  tab.press("n")
  open_pile(tab, :verdicts)
  expect outcomes(tab) == ["Not sure", "Rejected", "Joined"]
  for _ in 0..4 { tab.press("u") }
  expect shown_wired(tab) == "310" and tab.is_disabled("Undo")
  tab.press("3")
  expect tab.attribute("Brain", "aria-pressed") == "true"
}

test "keys give no verdicts behind a dialog" {
  tab = open_tab("/")
  tab.press("?")
  expect tab.is_visible("How to proofread")
  tab.press("j")
  tab.click("Got it")
  expect tab.is_disabled("Undo")
  tab.press("j")
  expect tab.is_enabled("Undo")
}

test "the keyboard can find out all that hovering over a cell's name tells" {
  tab = open_tab("/")
  names = tab.texts(css(".matrix tbody abbr"))
  tips = names.map(name => tab.attribute(css(".matrix tbody abbr", text: name), "data-tip"))
  expect names.size == 16 and tips[9] == "Kenyon cell"
  tab.press("?")
  lines = tab.texts(css("dialog li"))
  for i, name in names {
    expect lines.any(line => line.contains(name) and line.ends_with(tips[i] else "no tip"))
  }
}

test "Help explains routes, their figure and their color" {
  tab = open_tab("/")
  tab.click("Help")
  expect tab.texts(css("dialog em")) == ["wired", "route"]
  expect tab.has_text(css("dialog"), "“+231 in 2” means")
  expect tab.texts(css(".legend .further")) == ["Further pieces on its route, and their gaps"]
}

test "Help says how to change an answer" {
  tab = open_tab("/")
  tab.click("Help")
  expect tab.is_visible("Changing an answer")
  expect tab.has_text(css("dialog"), "press a row’s answer and choose another")
}

test "a phone shows the picture and the answers at once, with nothing cut off" {
  tab = open_tab("/")
  tab.resize(375, 667)
  expect not tab.overflows_horizontally(css("html"))
    and not tab.overflows_horizontally(css(".wiring"))
  join = tab.bounding_box(role(:button, "Join"))
  expect join.y + join.height <= 667.0 and tab.bounding_box(css("#picture")).height >= 280.0

  pick_title(tab, "KC3 + piece 1318")
  expect tab.bounding_box(css("#question")).y >= 0.0
}

fn expect_whole(tab: BrowserTab, buttons: Str) {
  bench = tab.bounding_box(css("#bench"))
  for i, box in tab.bounding_boxes(css(buttons)) {
    expect bench.x <= box.x and box.x + box.width <= bench.x + bench.width
    expect not tab.overflows_horizontally(css("{buttons}:nth-of-type({i + 1})"))
  }
}

test "six rivals can each be read whole, and don't move the answers" {
  set_time_limit(120s)
  crowded =
    generate(first_specimen).candidates.first_where(it => (it.a.id, it.b.id) == (1765, 7419))
  tab = open_at(crowded else panic("it's gone"))
  expect tab.count(css(".rivals button")) == 6
  for (width, height) in [(1130, 700), (800, 1100), (320, 568), (375, 667)] {
    tab.resize(width, height)
    expect_whole(tab, ".rivals button")
    expect not tab.overflows_horizontally(css("html"))
    expect tab.bounding_box(css("#picture")).height >= 200.0
  }

  answers_at = tab.bounding_box(css(".answers")).y - tab.bounding_box(css("#bench")).y
  tab.click("Reject")
  expect tab.count(css(".rivals button")) == 2
  expect tab.bounding_box(css(".answers")).y - tab.bounding_box(css("#bench")).y == answers_at
}

test "random clicking and typing breaks nothing" {
  set_time_limit(120s)
  tab = open_tab("/")
  tab.set_frame_rate(2)
  tab.run_random_steps(60)
  expect tab.is_visible("Join the Neuron Fragments")
}
