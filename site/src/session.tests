// Answering and undoing, and which question is on show afterwards.
import test_tabs { css, open_tab }
import ./model
import ./testing/steps { pick_title, shown_news, shown_question, shown_stake, shown_wired }
import ./tissue/specimen { first_specimen }

with test_tabs

test "joining wires the synapses that it promised, and says what it ruled out" {
  tissue = generate(first_specimen)
  join = model.queue(tissue, [])[0].join
  expect model.possible(tissue, [join]).size == tissue.candidates.size - 1 - 3
  tab = open_tab("/")
  tab.click("Join")
  expect tab.texts(css("#wired")) == ["{310 + 166} of 3,350 synapses wired"]
  expect tab.texts(css("#loose")) == ["2,256 loose pieces"]
  expect shown_news(tab)
    == "Joined piece 1057 to KC1: 166 synapses wired, 3 other questions ruled out."
}

test "any other answer wires nothing, and moves on to the piece's rival" {
  for (answer, expected_news) in [
    ("Reject", "Kept piece 1057 apart from KC1."),
    ("Not sure", "Set aside piece 1057 and KC1."),
  ] {
    tab = open_tab("/", browser: answer)
    tab.click(answer)
    expect shown_news(tab) == expected_news
    expect shown_question(tab) == "Does piece 1057 continue KC3?"
    expect tab.texts(css("#wired")) == ["310 of 3,350 synapses wired"]
  }
}

test "a question can be answered out of turn, and then the top one is next" {
  tab = open_tab("/")
  pick_title(tab, "KC3 + piece 1318")
  expect shown_question(tab) == "Does piece 1318 continue KC3?"
  expect tab.texts(css("#queue [aria-current=true] .title")) == ["KC3 + piece 1318"]
  tab.click("Reject")
  expect shown_question(tab) == "Does piece 1057 continue KC1?"
}

test "an undo leaves a connection, and asks its question again" {
  set_time_limit(120s)
  tab = open_tab("/")
  for key in ["j", "n", "j"] { tab.press(key) }
  tab.click("MBO2 → MBO2: 72 synapses")
  expect shown_stake(tab)
    == "72 synapses from this mushroom body output neuron to itself, which hints at a wrong join."

  tab.press("u")
  expect shown_question(tab) == "Does piece 1318 continue MBO2?" and shown_wired(tab) == "476"
  expect shown_news(tab) == "Undid the join: 118 synapses loose again."
  tab.press("u")
  expect shown_question(tab) == "Does piece 1318 continue KC3?"
  expect shown_news(tab) == "Undid the verdict, and the question is open again."
}
