// Verdicts outlast a reload, an older version of the page, full storage and damaged text.
import test_tabs { css, open_tab }
import ./rules/cells { End, Join }
import ./testing/pages { open_after, open_page, saved_by_first_version }
import ./testing/steps {
  open_pile, open_specimen, outcomes, queue_titles, shown_wired, verdict_count, verdict_titles,
}
import ./tissue/specimen { first_specimen, generate }

with test_tabs

test "verdicts outlast a reload, and can still be undone" {
  set_time_limit(120s)
  tab = open_tab("/")
  for answer in ["Join", "Not sure", "Reject", "Join", "Undo"] { tab.click(answer) }
  queue = queue_titles(tab)
  tab.reload()
  expect queue_titles(tab) == queue and shown_wired(tab) == "476"
  for _ in 0..3 { tab.click("Undo") }
  expect tab.is_disabled("Undo") and shown_wired(tab) == "310"
}

test "verdicts that the first version saved still mean what they did" {
  set_time_limit(120s)
  tab = open_page(saved: saved_by_first_version, area: :local)
  open_pile(tab, :verdicts)
  expect verdict_titles(tab) == ["KC2 + piece 1252", "KC3 + piece 813"]
  expect outcomes(tab) == ["Not sure", "Joined"]
  expect tab.texts(css("#wired")) == ["{223 + 109} of 3,584 synapses wired"]

  open_specimen(tab, 9999, 4)
  expect verdict_titles(tab) == ["KC1 + piece 1057", "KC3 + piece 1057", "MBO2 + piece 1318"]
  expect outcomes(tab) == ["Joined", "Rejected", "Not sure"]
  expect tab.texts(css("#wired")) == ["{310 + 166} of 3,350 synapses wired"]
}

test "verdicts that the first version saved can be added to, and stay erased once they are" {
  set_time_limit(120s)
  tab = open_page(saved: saved_by_first_version, area: :local)
  tab.click("Reject")
  tab.reload()
  expect verdict_count(tab) == "3"
  tab.click("Specimen 9999")
  tab.click("Start over")
  tab.click("Erase")
  tab.reload()
  expect verdict_count(tab) == "0"
  open_specimen(tab, 9999, 4)
  expect verdict_count(tab) == "3"
}

test "what a tab of the first version saves is taken in, until this version has saved" {
  set_time_limit(120s)
  tab = open_tab("/")
  tab.store(:local, "notebook", saved_by_first_version)
  expect tab.is_visible("Specimen 9999") and verdict_count(tab) == "2"
  tab.click("Reject")
  tab.reload()
  expect verdict_count(tab) == "3"
}

test "verdicts still work when nothing can be saved" {
  set_time_limit(120s)
  tab = open_tab("/")
  tab.set_storage_full(true)
  tab.click("Join")
  tab.click("Join")
  open_specimen(tab, 4, 7)
  open_specimen(tab, 7, 4)
  expect verdict_count(tab) == "2"
}

test "verdicts that couldn't be saved are saved with the next one that can be" {
  set_time_limit(120s)
  tab = open_tab("/")
  tab.click("Join")
  tab.set_storage_full(true)
  for key in ["j", "r"] { tab.press(key) }
  tab.set_storage_full(false)
  tab.press("n")
  tab.reload()
  open_pile(tab, :verdicts)
  expect outcomes(tab) == ["Not sure", "Rejected", "Joined", "Joined"]
}

test "saved text that can't be read gives a fresh start" {
  tab = open_page(saved: `{"open": -1}`)
  expect tab.is_visible("Specimen 4") and verdict_count(tab) == "0"
}

test "saved verdicts that are made up, repeated or against the rules are left out" {
  competing =
    generate(first_specimen).candidates.filter(join => join.a.id == 3520 or join.b.id == 3520)
  made_up = Join { a: End { id: 5, piece: 0 }, b: End { id: 99_999, piece: 0 } }
  tab = open_after([made_up] + competing + competing, :join)
  expect competing.size > 1 and verdict_count(tab) == "1"
}
