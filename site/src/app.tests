import test_tabs { css, open_tab, role }
import ./model
import ./testing/steps { open_pile, outcomes, pick_title, shown_stake, shown_wired }
import ./tissue/specimen { first_specimen, generate }

with test_tabs

test "the first question is the one that would wire the most" {
  specimen = generate(first_specimen)
  gain = model.queue(specimen, [])[0].gain
  tab = open_tab("/")
  expect shown_stake(tab) == "Joining them would wire {gain} synapses."
  expect tab.texts(css("#wired")) == ["{model.wired(specimen, [])} of 3,350 synapses wired"]
  expect tab.texts(css("#loose")) == ["2,257 loose pieces"]
  expect tab.value(css("progress")) == "310" and tab.attribute(css("progress"), "max") == "3350"
}

test "keys answer and undo, and one that's held down answers once" {
  tab = open_tab("/")
  tab.key_down("j")
  tab.key_repeat("j")
  tab.key_up("j")
  tab.press("r")
  tab.press("n")
  open_pile(tab, :verdicts)
  expect outcomes(tab) == ["Not sure", "Rejected", "Joined"]
  for _ in 0..4 { tab.press("u") }
  expect shown_wired(tab) == "310" and tab.is_disabled("Undo")
  tab.press("3")
  expect tab.attribute("Brain", "aria-pressed") == "true"
}

test "keys give no verdicts behind a dialog" {
  tab = open_tab("/")
  tab.press("?")
  expect tab.is_visible("How to proofread")
  tab.press("j")
  tab.click("Got it")
  expect tab.is_disabled("Undo")
  tab.press("j")
  expect tab.is_enabled("Undo")
}

test "a phone shows the picture and the answers at once, with nothing cut off" {
  tab = open_tab("/")
  tab.resize(375, 667)
  expect not tab.overflows_horizontally(css("html"))
    and not tab.overflows_horizontally(css(".wiring"))
  join = tab.bounding_box(role(:button, "Join"))
  expect join.y + join.height <= 667.0 and tab.bounding_box(css("#picture")).height >= 280.0

  pick_title(tab, "KC3 + piece 1318")
  expect tab.bounding_box(css("#question")).y >= 0.0
}

test "random clicking and typing breaks nothing" {
  set_time_limit(120s)
  tab = open_tab("/")
  tab.set_frame_rate(2)
  tab.run_random_steps(60)
  expect tab.is_visible("Join the Neuron Fragments")
}
