import test_tabs { BrowserTab, css, open_tab, role }
import ./rules/cells { End }
import ./testing/pages { open_after, open_page, saved_by_first_version }
import ./testing/steps {
  change, open_pile, outcomes, queue_titles, shown_news, shown_question, shown_wired, verdict_count,
  verdict_titles,
}
import ./tissue/specimen { first_specimen }

with test_tabs

fn open_specimen(tab: BrowserTab, from: Int, to: Int) {
  tab.click("Specimen {from}")
  tab.type(css("dialog input"), "{to}")
  tab.click("Open")
}

test "verdicts outlast a reload, and can still be undone" {
  set_time_limit(120s)
  tab = open_tab("/")
  for answer in ["Join", "Not sure", "Reject", "Join", "Undo"] { tab.click(answer) }
  queue = queue_titles(tab)
  tab.reload()
  expect queue_titles(tab) == queue and shown_wired(tab) == "476"
  for _ in 0..3 { tab.click("Undo") }
  expect tab.is_disabled("Undo") and shown_wired(tab) == "310"
}

test "verdicts that the first version saved still mean what they did" {
  set_time_limit(120s)
  tab = open_page(saved: saved_by_first_version, area: :local)
  open_pile(tab, :verdicts)
  expect verdict_titles(tab) == ["KC2 + piece 1252", "KC3 + piece 813"]
  expect outcomes(tab) == ["Not sure", "Joined"]
  expect tab.texts(css("#wired")) == ["{223 + 109} of 3,584 synapses wired"]

  open_specimen(tab, 9999, 4)
  expect verdict_titles(tab) == ["KC1 + piece 1057", "KC3 + piece 1057", "MBO2 + piece 1318"]
  expect outcomes(tab) == ["Joined", "Rejected", "Not sure"]
  expect tab.texts(css("#wired")) == ["{310 + 166} of 3,350 synapses wired"]
}

test "verdicts that the first version saved can be added to, and stay erased once they are" {
  set_time_limit(120s)
  tab = open_page(saved: saved_by_first_version, area: :local)
  tab.click("Reject")
  tab.reload()
  expect verdict_count(tab) == "3"
  tab.click("Specimen 9999")
  tab.click("Start over")
  tab.click("Erase")
  tab.reload()
  expect verdict_count(tab) == "0"
  open_specimen(tab, 9999, 4)
  expect verdict_count(tab) == "3"
}

test "what a tab of the first version saves is taken in, until this version has saved" {
  set_time_limit(120s)
  tab = open_tab("/")
  tab.store(:local, "notebook", saved_by_first_version)
  expect tab.is_visible("Specimen 9999") and verdict_count(tab) == "2"
  tab.click("Reject")
  tab.reload()
  expect verdict_count(tab) == "3"
}

test "two tabs build on each other's verdicts" {
  set_time_limit(120s)
  (one, other) = (open_tab("/"), open_tab("/"))
  one.click("Join")
  other.click("Join")
  expect shown_wired(one) == "{310 + 166 + 118}" and verdict_count(one) == "2"
  one.click("Undo")
  expect shown_wired(other) == "476"
}

// A busy or frozen tab can get a key or a click before it gets word of what another tab saved.
fn save_unheard(tab: BrowserTab, open: Int, entries: Str) {
  tab.store(
    :unsent,
    "notebook",
    "\{\"open\": {open}, \"entries\": [[4, [{entries}]]]}",
    is_heard: false,
  )
}

fn expect_verdicts(tab: BrowserTab, expected: List<Text>) {
  for _ in 0..2 {
    open_pile(tab, :verdicts)
    expect tab.texts(css("#verdicts .title, #verdicts .outcome")) == expected
    tab.reload()
  }
}

const other_tabs_join = `{"a": 4442, "b": 4443, "answer": "join"}`

test "a verdict doesn't write over one that its tab hadn't heard of" {
  set_time_limit(120s)
  tab = open_tab("/")
  save_unheard(tab, 4, other_tabs_join)
  tab.click("Join")
  expect tab.has_text(css(".news"), "Joined piece 1057 to KC1")
  expect_verdicts(tab, ["KC1 + piece 1057", "Joined", "KC3 + piece 1318", "Joined"])
}

test "an undo takes back the verdict that its tab showed, and not one it hadn't heard of" {
  set_time_limit(120s)
  tab = open_tab("/")
  tab.click("Join")
  save_unheard(tab, 4, `{"a": 3519, "b": 3520, "answer": "join"}, ` + other_tabs_join)
  tab.click("Undo")
  expect_verdicts(tab, ["KC3 + piece 1318", "Joined"])
}

test "an answer to a question that another tab has settled isn't given to the next one" {
  set_time_limit(120s)
  tab = open_tab("/")
  save_unheard(tab, 4, `{"a": 3519, "b": 3520, "answer": "reject"}`)
  tab.click("Join")
  expect shown_news(tab) == "Another tab got there first, so that changed nothing."
  expect_verdicts(tab, ["KC1 + piece 1057", "Rejected"])
}

test "an undo that another tab has made already takes back nothing more" {
  set_time_limit(120s)
  tab = open_tab("/")
  tab.click("Join")
  tab.click("Join")
  save_unheard(tab, 4, `{"a": 3519, "b": 3520, "answer": "join"}`)
  tab.click("Undo")
  expect shown_news(tab) == "Another tab got there first, so that changed nothing."
  expect_verdicts(tab, ["KC1 + piece 1057", "Joined"])
}

test "a change doesn't write over a verdict that its tab hadn't heard of" {
  set_time_limit(120s)
  tab = open_tab("/")
  tab.click("Join")
  save_unheard(tab, 4, `{"a": 3519, "b": 3520, "answer": "join"}, ` + other_tabs_join)
  open_pile(tab, :verdicts)
  change(tab, "KC1 + piece 1057", "Reject")
  expect tab.has_text(css(".news"), "Changed to Reject: 166 synapses loose again")
  expect_verdicts(tab, ["KC3 + piece 1318", "Joined", "KC1 + piece 1057", "Rejected"])
}

test "a change gives way to another tab's change, undo or rival join" {
  set_time_limit(120s)
  rejected = `{"a": 3519, "b": 3520, "answer": "reject"}`
  cases: List<(Text, Text, List<Text>)> = [
    (rejected.replace("reject", "unsure"), news.overtaken, ["Not sure"]),
    ("", news.overtaken, []),
    (
      rejected + `, {"a": 3520, "b": 4442, "answer": "join"}`,
      "Can’t change to Join: one of its ends is already joined.",
      ["Joined", "Rejected"],
    ),
  ]
  for (entries, expected_news, expected_outcomes) in cases {
    tab = open_tab("/", browser: "with {entries.size}")
    tab.click("Reject")
    save_unheard(tab, 4, entries)
    open_pile(tab, :verdicts)
    change(tab, "KC1 + piece 1057", "Join")
    expect shown_news(tab) == expected_news
    expect outcomes(tab) == expected_outcomes
  }
}

test "an answer isn't given to a specimen that another tab has just opened" {
  set_time_limit(120s)
  tab = open_tab("/")
  save_unheard(tab, 7, other_tabs_join)
  tab.click("Join")
  expect tab.is_visible("Specimen 7") and verdict_count(tab) == "0"
  open_specimen(tab, 7, 4)
  expect_verdicts(tab, ["KC3 + piece 1318", "Joined"])
}

test "each specimen keeps its own verdicts" {
  set_time_limit(120s)
  tab = open_tab("/")
  tab.click("Join")
  open_specimen(tab, 4, 7)
  expect tab.has_text(css("#wired"), "of {generate(7).synapses.size.with_commas()} synapses")
  expect tab.count(css(".moved")) == 0
  expect verdict_count(tab) == "0" and tab.has_text(css(".news"), "Drag the picture")
  tab.click("Reject")
  tab.click("Reject")
  tab.reload()
  expect verdict_count(tab) == "2"
  open_specimen(tab, 7, 4)
  expect verdict_count(tab) == "1"
}

test "another specimen opens at its top question, and not on the last one's connection" {
  set_time_limit(120s)
  tab = open_tab("/")
  tab.click("ORN1 → PN2: 15 synapses")
  open_specimen(tab, 4, 9999)
  expect shown_question(tab) == "Does piece 1252 continue KC2?"
}

test "a specimen number that's blank or out of range can't be opened" {
  tab = open_tab("/")
  tab.click("Specimen 4")
  for typed in ["", "0", "10000", "fly"] {
    tab.type(css("dialog input"), typed)
    expect tab.is_disabled("Open")
  }

  tab.click("Cancel")
  expect tab.is_visible("Specimen 4")
}

test "starting over asks first" {
  set_time_limit(120s)
  tab = open_tab("/")
  tab.click("Join")
  tab.click("Specimen 4")
  tab.click("Start over")
  expect tab.is_visible("Erase your 1 verdict on specimen 4?")
  tab.press("escape")
  expect verdict_count(tab) == "1"
  tab.click("Start over")
  tab.click("Erase")
  expect verdict_count(tab) == "0"
  tab.reload()
  expect verdict_count(tab) == "0"
}

test "starting over erases the specimen that it asked about, though another tab has moved on" {
  set_time_limit(120s)
  (one, other) = (open_tab("/"), open_tab("/"))
  one.click("Join")
  one.click("Specimen 4")
  one.click("Start over")
  open_specimen(other, 4, 7)
  other.click("Reject")
  one.click("Erase")
  expect verdict_count(other) == "1"
  open_specimen(other, 7, 4)
  expect verdict_count(other) == "0"
}

test "starting over spares the verdicts that another tab has given since it asked" {
  set_time_limit(120s)
  (one, other) = (open_tab("/"), open_tab("/"))
  one.click("Join")
  one.click("Specimen 4")
  one.click("Start over")
  other.click("Join")
  expect one.is_visible("Erase your 1 verdict on specimen 4?")
  one.click("Erase")
  expect shown_news(one) == "Erased those verdicts, but kept 1 that another tab has given since."
  expect_verdicts(other, ["KC3 + piece 1318", "Joined"])
}

test "starting over spares a verdict that its tab hadn't heard of" {
  set_time_limit(120s)
  tab = open_tab("/")
  tab.click("Join")
  save_unheard(tab, 4, `{"a": 3519, "b": 3520, "answer": "join"}, ` + other_tabs_join)
  tab.click("Specimen 4")
  tab.click("Start over")
  expect tab.is_visible("Erase your 1 verdict on specimen 4?")
  tab.click("Erase")
  expect_verdicts(tab, ["KC3 + piece 1318", "Joined"])
}

test "verdicts still work when nothing can be saved" {
  set_time_limit(120s)
  tab = open_tab("/")
  tab.set_storage_full(true)
  tab.click("Join")
  tab.click("Join")
  open_specimen(tab, 4, 7)
  open_specimen(tab, 7, 4)
  expect verdict_count(tab) == "2"
}

test "verdicts that couldn't be saved are saved with the next one that can be" {
  set_time_limit(120s)
  tab = open_tab("/")
  tab.click("Join")
  tab.set_storage_full(true)
  for key in ["j", "r"] { tab.press(key) }
  tab.set_storage_full(false)
  tab.press("n")
  tab.reload()
  open_pile(tab, :verdicts)
  expect outcomes(tab) == ["Not sure", "Rejected", "Joined", "Joined"]
}

test "saved text that can't be read gives a fresh start" {
  tab = open_page(saved: `{"open": -1}`)
  expect tab.is_visible("Specimen 4") and verdict_count(tab) == "0"
}

test "saved verdicts that are made up, repeated or against the rules are left out" {
  competing =
    generate(first_specimen).candidates.filter(join => join.a.id == 3520 or join.b.id == 3520)
  made_up = Join { a: End { id: 5, piece: 0 }, b: End { id: 99_999, piece: 0 } }
  tab = open_after([made_up] + competing + competing, :join)
  expect competing.size > 1 and verdict_count(tab) == "1"
}

test "a specimen can be finished, and the last verdict undone" {
  set_time_limit(120s)
  tissue = generate(first_specimen)
  true_joins = tissue.candidates.filter(join => tissue.is_true(join))
  tab = open_after(true_joins, :join)
  expect tab.is_visible("Every question is answered")
    and tab.is_visible("Every piece has found a cell body.")
  expect tab.texts(css("#wired")) == ["3,350 of 3,350 synapses wired"]
    and not tab.is_visible(role(:button, "Join"))
  tab.click("Open another specimen")
  tab.click("Cancel")
  tab.click("Undo")
  expect tab.is_visible(role(:button, "Join"))
}

test "rejecting everything leaves the pieces loose, and says so" {
  candidates = generate(first_specimen).candidates
  tab = open_after(candidates, :reject)
  expect tab.is_visible("2,257 pieces found no cell body. Undo a verdict to ask it again.")
  expect tab.is_visible("No questions are left.")
}
