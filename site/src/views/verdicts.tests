// The lists of Verdicts and Ruled out: a row's menu and Undo, the answer key, and the reasons.
import test_tabs { css, open_tab, role }
import ../model
import ../rules/cells { Join }
import ../testing/pages { open_after, open_verdicts_after }
import ../testing/steps {
  change, choice, expect_top_of_queue, menu_of, open_pile, outcomes, pick_title, pile_sizes,
  queue_titles, shown_news, shown_question, shown_wired, verdict_titles,
}
import ../tissue/specimen { first_specimen, generate }

with test_tabs

test "keys that are pressed on a row's menu don't answer the question on show, and U still undoes" {
  set_time_limit(120s)
  tab = open_verdicts_after("jr")
  menu = menu_of("KC3 + piece 1318")
  tab.press_in("Undo KC3 + piece 1318", "shift+tab")
  for key in ["j", "r", "n", "enter"] { tab.press(key) }
  expect tab.is_focused(choice("Reject")) and tab.is_checked(choice("Reject"))
  for key in ["j", "r", "u", "escape"] { tab.press(key) }
  expect outcomes(tab) == ["Rejected", "Joined"] and tab.is_focused(menu)

  for key in ["enter", "n", "enter", "j"] { tab.press(key) }
  expect outcomes(tab) == ["Not sure", "Joined"] and tab.is_focused(menu)
  tab.press("u")
  expect outcomes(tab) == ["Joined"]
}

test "after a change by mouse, the keys answer the question on show, until Tab comes back" {
  set_time_limit(120s)
  tab = open_verdicts_after("j")
  change(tab, "KC1 + piece 1057", "Reject")
  for key in ["n", "tab", "shift+tab", "j"] { tab.press(key) }
  expect outcomes(tab) == ["Not sure", "Rejected"] and tab.is_focused(menu_of("KC1 + piece 1057"))
}

test "a double click on a choice doesn't reach the row beneath it" {
  set_time_limit(120s)
  tab = open_verdicts_after("jjj")
  tab.click(menu_of("PN2 + piece 814"))
  tab.double_click(choice("Reject"))
  expect outcomes(tab) == ["Rejected", "Joined", "Joined"] and tab.count(role(:menu)) == 0
}

test "an early verdict can be undone without the later ones" {
  set_time_limit(120s)
  specimen = generate(first_specimen)
  second = model.queue(specimen, [model.queue(specimen, [])[0].join])[0].join
  tab = open_tab("/")
  tab.click("Join")
  tab.click("Join")
  open_pile(tab, :verdicts)
  expect verdict_titles(tab) == ["KC3 + piece 1318", "KC1 + piece 1057"]
  tab.click("Undo KC1 + piece 1057")
  expect verdict_titles(tab) == ["KC3 + piece 1318"]
  expect shown_question(tab) == "Does piece 1057 continue KC1?"
  expect shown_wired(tab) == "{model.wired(specimen, [second])}"
  open_pile(tab, :queue)
  expect_top_of_queue(tab, specimen, [second])
}

test "a rejected question whose end has since been joined doesn't return to the queue" {
  tab = open_tab("/")
  tab.click("Reject")
  tab.click("Join")
  open_pile(tab, :verdicts)
  expect outcomes(tab) == ["Joined", "Rejected"]
  tab.click("Undo KC1 + piece 1057")
  expect shown_news(tab) == "Undid the verdict, but a later join rules that question out."
  expect not tab.has_text(css("#question"), "1057")
}

test "a double click on a row's Undo takes back one verdict" {
  tab = open_tab("/")
  tab.click("Join")
  tab.click("Join")
  open_pile(tab, :verdicts)
  tab.double_click("Undo KC3 + piece 1318")
  expect verdict_titles(tab) == ["KC1 + piece 1057"]
}

// The ends in these six questions are one fiber, one fiber, two, two, one and two.
test "the answer key stays hidden until it's asked for, and then marks each mistake" {
  tab = open_tab("/")
  for answer in ["Join", "Join", "Reject", "Not sure", "Reject"] { tab.click(answer) }
  pick_title(tab, "MBO2 + piece 1691")
  tab.click("Join")
  open_pile(tab, :verdicts)
  expect tab.count(css(".truth")) == 0 and tab.count(css("#score")) == 0

  tab.click("Check my work")
  expect tab.texts(css("#score")) == ["3 of 5 right"] and tab.count(css(".mistake")) == 2
  expect tab.texts(css(".truth")) == [
    "✗ they were two fibers",
    "✗ they were one fiber",
    "they were two fibers",
    "✓ right",
    "✓ right",
    "✓ right",
  ]
  tab.click("Undo MBO2 + piece 1691")
  expect tab.texts(css("#score")) == ["3 of 4 right"]
}

test "Check my work follows a change" {
  set_time_limit(120s)
  tab = open_verdicts_after("jjj")
  tab.click("Check my work")
  expect tab.texts(css("#score")) == ["2 of 3 right"]
  change(tab, "PN2 + piece 814", "Reject")
  expect tab.texts(css("#score")) == ["3 of 3 right"] and shown_wired(tab) == "594"
  change(tab, "PN2 + piece 814", "Not sure")
  expect tab.texts(css("#score")) == ["2 of 2 right"] and shown_wired(tab) == "594"
  expect shown_news(tab) == "Changed to Not sure."
}

test "questions that a join makes impossible leave the queue, and return when it's undone" {
  tab = open_tab("/")
  at_first = queue_titles(tab)[..10].list()
  expect at_first.has("KC3 + piece 1057") and pile_sizes(tab) == ["5,376", "0", "0"]
  expect tab.is_disabled("Undo")

  tab.click("Join")
  expect not queue_titles(tab).has("KC3 + piece 1057")
  expect pile_sizes(tab) == ["5,372", "3", "1"]
  open_pile(tab, :ruled_out)
  expect tab.texts(css("#ruled-out .title")).has("KC3 + KC1 (piece 1057)")
  expect tab.texts(css("#ruled-out small")).sorted() == [
    "It would link two cell bodies",
    "One of its ends is already joined",
    "One of its ends is already joined",
  ]

  tab.click("Undo")
  expect shown_news(tab) == "Undid the join: 166 synapses loose again, 3 other questions back."
  expect tab.count(css("#ruled-out li")) == 0 and pile_sizes(tab) == ["5,376", "0", "0"]
  open_pile(tab, :queue)
  expect queue_titles(tab)[..10] == at_first
  expect tab.texts(css(".moved"))[..2] == ["back", "back"]
}

test "a ruled out title names a joined piece by its cell, and then by its number" {
  tab = open_tab("/")
  expect tab.texts(css("#queue li"))[14] == "KC2 + piece 1183 +65"
  pick_title(tab, "KC2 + piece 1183")
  tab.click("Join")
  open_pile(tab, :ruled_out)
  titles = tab.texts(css("#ruled-out .title"))
  expect titles.has("KC2 (piece 1183) + piece 1553") and titles.has("KC3 + KC2 (piece 1183)")
}

// Whether two candidates link the same two pieces, by different ends.
fn are_parallel(x: Join, y: Join) -> Bool {
  (x.a.piece, x.b.piece) == (y.a.piece, y.b.piece) and x.a != y.a and x.b != y.b
}

test "a second join between the same two pieces is ruled out as a loop" {
  set_time_limit(120s)
  candidates = generate(first_specimen).candidates
  join =
    candidates.first_where(x => candidates.any(y => are_parallel(x, y))) else panic("there's none")
  tab = open_after([join], :join)
  open_pile(tab, :ruled_out)
  expect tab.texts(css("#ruled-out small")).has("It would make a loop")
}
