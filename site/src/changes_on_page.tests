// What changing a verdict's answer does to the wiring, the queue and the other verdicts.
import test_tabs { css, open_tab }
import ./testing/pages { notebook_on, open_page, open_verdicts_after }
import ./testing/steps {
  change, open_pile, outcomes, pick_row, pick_title, pile_sizes, queue_titles, shown_news,
  shown_question, shown_wired, verdict_titles,
}

with test_tabs

test "Not sure can be changed to Join" {
  set_time_limit(120s)
  tab = open_verdicts_after("n")
  expect shown_wired(tab) == "310"
  change(tab, "KC1 + piece 1057", "Join")
  expect shown_news(tab) == "Changed to Join: 166 synapses wired, 3 other questions ruled out."
  expect shown_wired(tab) == "476" and pile_sizes(tab) == ["5,372", "3", "1"]
  expect shown_question(tab) == "Does piece 1318 continue KC3?" and outcomes(tab) == ["Joined"]
}

test "Join can be changed to Reject, and choosing that again does nothing" {
  set_time_limit(120s)
  tab = open_verdicts_after("j")
  for _ in 0..2 {
    open_pile(tab, :verdicts)
    change(tab, "KC1 + piece 1057", "Reject")
    expect shown_news(tab) == "Changed to Reject: 166 synapses loose again, 3 other questions back."
    expect shown_wired(tab) == "310" and pile_sizes(tab) == ["5,375", "0", "1"]
    open_pile(tab, :queue)
    expect tab.texts(css("#queue li"))[..2]
      == ["KC3 + piece 1057 back +166", "MBO2 + piece 1057 back +166"]
  }
}

test "a changed verdict keeps its place through a reload, and Undo takes back the newest" {
  set_time_limit(120s)
  tab = open_verdicts_after("jjj")
  expect shown_wired(tab) == "694"
  change(tab, "KC3 + piece 1318", "Not sure")
  expect shown_news(tab) == "Changed to Not sure: 118 synapses loose again, 3 other questions back."
  for _ in 0..2 {
    expect verdict_titles(tab) == ["PN2 + piece 814", "KC3 + piece 1318", "KC1 + piece 1057"]
    expect outcomes(tab) == ["Joined", "Not sure", "Joined"] and shown_wired(tab) == "576"
    tab.reload()
    open_pile(tab, :verdicts)
  }

  tab.click("Undo")
  expect verdict_titles(tab) == ["KC3 + piece 1318", "KC1 + piece 1057"]
    and shown_wired(tab) == "476"
}

test "a later join stays when an older one is changed, and its title follows" {
  set_time_limit(120s)
  tab = open_page(saved: notebook_on(1))
  pick_row(tab, 8)
  for _ in 0..2 { tab.press("j") }
  open_pile(tab, :verdicts)
  expect verdict_titles(tab) == ["PN3 + piece 860", "PN3 + piece 792"] and shown_wired(tab) == "506"

  change(tab, "PN3 + piece 792", "Reject")
  expect verdict_titles(tab) == ["piece 792 + piece 860", "PN3 + piece 792"]
  expect outcomes(tab) == ["Joined", "Rejected"] and shown_wired(tab) == "275"
  open_pile(tab, :queue)
  expect tab.texts(css("#queue li"))[0] == "MBO1 + piece 792 back +231"

  open_pile(tab, :verdicts)
  change(tab, "PN3 + piece 792", "Join")
  expect shown_news(tab) == "Changed to Join: 231 synapses wired, 6 other questions ruled out."
  expect verdict_titles(tab) == ["PN3 + piece 860", "PN3 + piece 792"] and shown_wired(tab) == "506"
}

test "a change goes to the top of the queue, from a picked question or a connection" {
  set_time_limit(120s)
  tab = open_verdicts_after("n")
  open_pile(tab, :queue)
  pick_title(tab, "MBO2 + piece 1057")
  open_pile(tab, :verdicts)
  change(tab, "KC1 + piece 1057", "Not sure")
  expect shown_question(tab) == "Does piece 1057 continue MBO2?"
  change(tab, "KC1 + piece 1057", "Reject")
  expect shown_question(tab) == "Does piece 1057 continue KC3?"
    and shown_news(tab) == "Changed to Reject."
  tab.click("ORN1 → PN2: 15 synapses")
  change(tab, "KC1 + piece 1057", "Join")
  expect shown_question(tab) == "Does piece 1318 continue KC3?"
}

test "a change to a join that's impossible is refused, and the menu and the news say why" {
  set_time_limit(120s)
  tab = open_verdicts_after("rj")
  saved = tab.stored(:unsent, "notebook")
  change(tab, "KC1 + piece 1057", "Join One of its ends is already joined")
  expect shown_news(tab) == "Can’t change to Join: one of its ends is already joined."
  expect outcomes(tab) == ["Joined", "Rejected"] and tab.stored(:unsent, "notebook") == saved

  change(tab, "KC3 + piece 1057", "Reject")
  change(tab, "KC1 + piece 1057", "Join")
  expect shown_news(tab) == "Changed to Join: 166 synapses wired, 2 other questions ruled out."
}

test "a change that's refused leaves a picked question on show" {
  set_time_limit(120s)
  tab = open_tab("/")
  for key in ["r", "j"] { tab.press(key) }
  expect queue_titles(tab)[4] == "PN3 + piece 814"
  pick_row(tab, 5)
  open_pile(tab, :verdicts)
  change(tab, "KC1 + piece 1057", "Join One of its ends is already joined")
  expect shown_news(tab) == "Can’t change to Join: one of its ends is already joined."
  expect shown_question(tab) == "Does piece 814 continue PN3?" and shown_wired(tab) == "476"
}

test "a newer rejection outlasts a change that rules its question out, and a reload" {
  set_time_limit(120s)
  tab = open_verdicts_after("nr")
  change(tab, "KC1 + piece 1057", "Join")
  tab.reload()
  open_pile(tab, :verdicts)
  expect outcomes(tab) == ["Rejected", "Joined"] and pile_sizes(tab) == ["5,372", "2", "2"]
  expect verdict_titles(tab) == ["KC3 + KC1 (piece 1057)", "KC1 + piece 1057"]
  change(tab, "KC1 + piece 1057", "Not sure")
  expect verdict_titles(tab) == ["KC3 + piece 1057", "KC1 + piece 1057"]
  expect outcomes(tab) == ["Rejected", "Not sure"] and pile_sizes(tab) == ["5,374", "0", "2"]
}
