// Before a tab saves, it takes in what another has saved.
import test_tabs { BrowserTab, css, open_tab }
import ./news
import ./testing/steps {
  change, open_pile, open_specimen, outcomes, shown_news, shown_wired, verdict_count,
}

with test_tabs

test "two tabs build on each other's verdicts" {
  set_time_limit(120s)
  (one, other) = (open_tab("/"), open_tab("/"))
  one.click("Join")
  other.click("Join")
  expect shown_wired(one) == "{310 + 166 + 118}" and verdict_count(one) == "2"
  one.click("Undo")
  expect shown_wired(other) == "476"
}

// A busy or frozen tab can get a key or a click before it gets word of what another tab saved.
fn save_unheard(tab: BrowserTab, open: Int, entries: Str) {
  tab.store(
    :unsent,
    "notebook",
    "\{\"open\": {open}, \"entries\": [[4, [{entries}]]]}",
    is_heard: false,
  )
}

fn expect_verdicts(tab: BrowserTab, expected: List<Text>) {
  for _ in 0..2 {
    open_pile(tab, :verdicts)
    expect tab.texts(css("#verdicts .title, #verdicts .outcome")) == expected
    tab.reload()
  }
}

const other_tabs_join = `{"a": 4442, "b": 4443, "answer": "join"}`

test "a verdict doesn't write over one that its tab hadn't heard of" {
  set_time_limit(120s)
  tab = open_tab("/")
  save_unheard(tab, 4, other_tabs_join)
  tab.click("Join")
  expect tab.has_text(css(".news"), "Joined piece 1057 to KC1")
  expect_verdicts(tab, ["KC1 + piece 1057", "Joined", "KC3 + piece 1318", "Joined"])
}

test "an undo takes back the verdict that its tab showed, and not one it hadn't heard of" {
  set_time_limit(120s)
  tab = open_tab("/")
  tab.click("Join")
  save_unheard(tab, 4, `{"a": 3519, "b": 3520, "answer": "join"}, ` + other_tabs_join)
  tab.click("Undo")
  expect_verdicts(tab, ["KC3 + piece 1318", "Joined"])
}

test "an answer to a question that another tab has settled isn't given to the next one" {
  set_time_limit(120s)
  tab = open_tab("/")
  save_unheard(tab, 4, `{"a": 3519, "b": 3520, "answer": "reject"}`)
  tab.click("Join")
  expect shown_news(tab) == "Another tab got there first, so that changed nothing."
  expect_verdicts(tab, ["KC1 + piece 1057", "Rejected"])
}

test "an undo that another tab has made already takes back nothing more" {
  set_time_limit(120s)
  tab = open_tab("/")
  tab.click("Join")
  tab.click("Join")
  save_unheard(tab, 4, `{"a": 3519, "b": 3520, "answer": "join"}`)
  tab.click("Undo")
  expect shown_news(tab) == "Another tab got there first, so that changed nothing."
  expect_verdicts(tab, ["KC1 + piece 1057", "Joined"])
}

test "a change doesn't write over a verdict that its tab hadn't heard of" {
  set_time_limit(120s)
  tab = open_tab("/")
  tab.click("Join")
  save_unheard(tab, 4, `{"a": 3519, "b": 3520, "answer": "join"}, ` + other_tabs_join)
  open_pile(tab, :verdicts)
  change(tab, "KC1 + piece 1057", "Reject")
  expect tab.has_text(css(".news"), "Changed to Reject: 166 synapses loose again")
  expect_verdicts(tab, ["KC3 + piece 1318", "Joined", "KC1 + piece 1057", "Rejected"])
}

test "a change gives way to another tab's change, undo or rival join" {
  set_time_limit(120s)
  rejected = `{"a": 3519, "b": 3520, "answer": "reject"}`
  cases: List<(Text, Text, List<Text>)> = [
    (rejected.replace("reject", "unsure"), news.overtaken, ["Not sure"]),
    ("", news.overtaken, []),
    (
      rejected + `, {"a": 3520, "b": 4442, "answer": "join"}`,
      "Can’t change to Join: one of its ends is already joined.",
      ["Joined", "Rejected"],
    ),
  ]
  for (entries, expected_news, expected_outcomes) in cases {
    tab = open_tab("/", browser: "with {entries.size}")
    tab.click("Reject")
    save_unheard(tab, 4, entries)
    open_pile(tab, :verdicts)
    change(tab, "KC1 + piece 1057", "Join")
    expect shown_news(tab) == expected_news
    expect outcomes(tab) == expected_outcomes
  }
}

test "an answer isn't given to a specimen that another tab has just opened" {
  set_time_limit(120s)
  tab = open_tab("/")
  save_unheard(tab, 7, other_tabs_join)
  tab.click("Join")
  expect tab.is_visible("Specimen 7") and verdict_count(tab) == "0"
  open_specimen(tab, 7, 4)
  expect_verdicts(tab, ["KC3 + piece 1318", "Joined"])
}

test "starting over erases the specimen that it asked about, though another tab has moved on" {
  set_time_limit(120s)
  (one, other) = (open_tab("/"), open_tab("/"))
  one.click("Join")
  one.click("Specimen 4")
  one.click("Start over")
  open_specimen(other, 4, 7)
  other.click("Reject")
  one.click("Erase")
  expect verdict_count(other) == "1"
  open_specimen(other, 7, 4)
  expect verdict_count(other) == "0"
}

test "starting over spares the verdicts that another tab has given since it asked" {
  set_time_limit(120s)
  (one, other) = (open_tab("/"), open_tab("/"))
  one.click("Join")
  one.click("Specimen 4")
  one.click("Start over")
  other.click("Join")
  expect one.is_visible("Erase your 1 verdict on specimen 4?")
  one.click("Erase")
  expect shown_news(one) == "Erased those verdicts, but kept 1 that another tab has given since."
  expect_verdicts(other, ["KC3 + piece 1318", "Joined"])
}

test "starting over spares a verdict that its tab hadn't heard of" {
  set_time_limit(120s)
  tab = open_tab("/")
  tab.click("Join")
  save_unheard(tab, 4, `{"a": 3519, "b": 3520, "answer": "join"}, ` + other_tabs_join)
  tab.click("Specimen 4")
  tab.click("Start over")
  expect tab.is_visible("Erase your 1 verdict on specimen 4?")
  tab.click("Erase")
  expect_verdicts(tab, ["KC3 + piece 1318", "Joined"])
}
