import test_tabs { css, open_tab }
import ../testing/steps { open_specimen, shown_question, verdict_count }
import ../tissue/specimen { generate }

with test_tabs

test "each specimen keeps its own verdicts" {
  set_time_limit(120s)
  tab = open_tab("/")
  tab.click("Join")
  open_specimen(tab, 4, 7)
  expect tab.has_text(css("#wired"), "of {generate(7).synapses.size.with_commas()} synapses")
  expect tab.count(css(".moved")) == 0
  expect verdict_count(tab) == "0" and tab.has_text(css(".news"), "Drag the picture")
  tab.click("Reject")
  tab.click("Reject")
  tab.reload()
  expect verdict_count(tab) == "2"
  open_specimen(tab, 7, 4)
  expect verdict_count(tab) == "1"
}

test "another specimen opens at its top question, and not on the last one's connection" {
  set_time_limit(120s)
  tab = open_tab("/")
  tab.click("ORN1 → PN2: 15 synapses")
  open_specimen(tab, 4, 9999)
  expect shown_question(tab) == "Does piece 1252 continue KC2?"
}

test "a specimen number that's blank or out of range can't be opened" {
  tab = open_tab("/")
  tab.click("Specimen 4")
  for typed in ["", "0", "10000", "fly"] {
    tab.type(css("dialog input"), typed)
    expect tab.is_disabled("Open")
  }

  tab.click("Cancel")
  expect tab.is_visible("Specimen 4")
}

test "starting over asks first" {
  set_time_limit(120s)
  tab = open_tab("/")
  tab.click("Join")
  tab.click("Specimen 4")
  tab.click("Start over")
  expect tab.is_visible("Erase your 1 verdict on specimen 4?")
  tab.press("escape")
  expect verdict_count(tab) == "1"
  tab.click("Start over")
  tab.click("Erase")
  expect verdict_count(tab) == "0"
  tab.reload()
  expect verdict_count(tab) == "0"
}
