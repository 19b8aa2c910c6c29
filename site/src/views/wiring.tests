import test_tabs { BoundingBox, BrowserTab, css, open_tab, wait }
import ../model
import ../picture/clearance { gap_to_label, points_along }
import ../testing/pages { open_after }
import ../testing/steps { shown_question, shown_stake, shown_table, shown_wired }
import ../tissue/anatomy { neurons }
import ../tissue/specimen { first_specimen, generate }
import ../tissue/vector { at }

with test_tabs

test "the table follows each verdict, and always holds every synapse" {
  specimen = generate(first_specimen)
  join = model.queue(specimen, [])[0].join
  tab = open_tab("/")
  expect shown_table(tab) == model.table(specimen, [])
  tab.click("Join")
  expect shown_table(tab) == model.table(specimen, [join])
  tab.click("Reject")
  expect shown_table(tab) == model.table(specimen, [join])
  expect shown_table(tab).sum() == 3350
}

test "the preview marks and lists just what the join then changes" {
  tab = open_tab("/")
  names = tab.texts(css(".matrix tbody th"))
  expect names[6] == "KC1" and tab.texts(css(".matrix thead th")) == names
  for _ in 0..12 {
    (before, listed) = (shown_table(tab), tab.texts(css(".changes li")))
    marked = tab.count(css(".changing"))
    tab.click("Join")
    var expected = List<Text>()
    for i, count in shown_table(tab) {
      if i / 17 == 16 or i % 17 == 16 or count == before[i] { continue }
      outcome = if before[i] == 0 { "new" } else { "to {count}" }
      expected.push("{names[i / 17]} → {names[i % 17]} +{count - before[i]} {outcome}")
    }

    expect listed.sorted() == expected.sorted() and marked == expected.size and marked > 0
  }
}

test "the diagram has a wire for each connection, from its row's cell to its column's" {
  tab = open_tab("/")
  expect tab.count(css(".proposed")) == 3
  tab.click("Join")
  counts = shown_table(tab)
  wired = List.filled_by(17 * 17, i => i).filter(i => i / 17 < 16 and i % 17 < 16 and counts[i] > 0)
  expect tab.attribute(css("#diagram"), "aria-label")
    == "A wiring diagram with {wired.size} connections"
  expect tab.count(css(".wire:not(.proposed)")) == wired.size

  labels = tab.bounding_boxes(css("#diagram rect"))
  for i in wired {
    wire = `.wire[data-from="` + "{i / 17}" + `"][data-to="` + "{i % 17}" + `"]`
    expect tab.bounding_box(css("{wire} circle")).overlaps(widened(labels[i % 17]))
    expect tab.bounding_box(css("{wire} path")).overlaps(widened(labels[i / 17]))
    thickness = tab.attribute(css("{wire} path"), "stroke-width")?.to_float() else 0.0
    expect thickness.is_near(0.4 + 0.3 * F64(counts[i]).sqrt(), 0.01)
  }
}

fn widened(box: BoundingBox) -> BoundingBox {
  BoundingBox { x: box.x - 5.0, y: box.y - 5.0, width: box.width + 10.0, height: box.height + 10.0 }
}

fn number_of(tab: BrowserTab, selector: Str, attribute: Str) -> F64 {
  tab.attribute(css(selector), attribute)?.to_float() else panic("there's no {attribute}")
}

fn cell(name: Str) -> Int {
  neurons.find_where(it => it.name == name) else panic("no such cell")
}

// Expects a wire, as it's drawn, to leave some room between itself and a third cell's label.
fn expect_clear(tab: BrowserTab, from: Str, to: Str, passed: Str) {
  path = ".wire[data-from='{cell(from)}'][data-to='{cell(to)}'] path"
  numbers = (tab.attribute(css(path), "d") else "").words().list().filter_map(it => it.to_float())
  controls = List.filled_by(numbers.size / 2, i => at(numbers[2 * i], numbers[2 * i + 1], 0))
  label = "#diagram > g:nth-child({cell(passed) + 1} of :has(rect)) rect"
  center = at(number_of(tab, label, "x") + 18.0, number_of(tab, label, "y") + 8.0, 0)
  room = number_of(tab, path, "stroke-width") / 2.0 + 2.0
  expect points_along(controls).all(point => gap_to_label(point, center) > room)
}

test "the preview of MBO2 → APL doesn't run behind KC4" {
  set_time_limit(120s)
  tab = open_tab("/")
  for key in ["j", "n"] { tab.press(key) }
  expect tab.texts(css(".changes li")).has("MBO2 → APL +39 new")
  expect_clear(tab, "MBO2", "APL", "KC4")
}

test "a mended specimen's wires don't run behind the labels in their way" {
  set_time_limit(120s)
  specimen = generate(first_specimen)
  tab = open_after(specimen.candidates.filter(join => specimen.is_true(join)), :join)
  expect shown_wired(tab) == "3,350"
  expect_clear(tab, "PN3", "LH3", "KC1")
  expect_clear(tab, "MBO2", "LH1", "MBO1")
  expect_clear(tab, "PN1", "KC2", "KC1")
  expect_clear(tab, "PN1", "KC3", "KC2")
}

// The cells of List's rows, a row after another.
fn listed_connections(tab: BrowserTab) -> List<Text> {
  tab.texts(css(".connections tbody td")).filter(it => it != "")
}

test "the list and its download have the table's connections" {
  tab = open_tab("/")
  tab.click("Join")
  names = tab.texts(css(".matrix tbody th"))
  var expected = List<(Text, Text, Int)>()
  for i, count in shown_table(tab) {
    if i / 17 < 16 and i % 17 < 16 and count > 0 {
      expected.push((names[i / 17], names[i % 17], count))
    }
  }

  tab.click("List")
  strongest = expected.sorted_by(it => -it.2)[..5].flat_map(it => [it.0, it.1, "{it.2}"])
  expect listed_connections(tab)[..15] == strongest
  tab.click("CSV")
  expect tab.downloads().map(file => (file.name, file.text())) == [
    ("wiring-4.csv", "from,to,synapses\n" + expected.map(it => "{it.0},{it.1},{it.2}\n").join("")),
  ]
}

test "a search narrows the list, and not its download" {
  set_time_limit(120s)
  tab = open_tab("/")
  tab.press("j")
  tab.click("List")
  tab.type("Find a cell", "KC1")
  wait(1s)
  expect listed_connections(tab) == ["KC1", "MBO1", "71", "KC1", "MBO2", "57", "KC1", "APL", "38"]
  tab.click("CSV")
  rows = tab.downloads()[0].text().lines()[1..].map(line => "{line}")
  expect rows.size == 13 and rows[0] == "ORN1,LN,44" and rows[12] == "LH3,LH1,3"
}

test "typing a cell's name into the list's search gives no verdicts" {
  tab = open_tab("/")
  tab.click("List")
  for key in ["o", "r", "n"] { tab.press_in("Find a cell", key) }
  expect tab.is_disabled("Undo")
}

test "a connection can be looked at, and the hidden question can't be answered meanwhile" {
  tab = open_tab("/")
  tab.click("ORN1 → PN2: 15 synapses")
  expect shown_question(tab) == "ORN1 → PN2"
  expect shown_stake(tab)
    == "15 synapses from this olfactory receptor neuron to this projection neuron."
  tab.press("j")
  expect tab.is_disabled("Undo")
  tab.press("escape")
  expect shown_question(tab) == "Does piece 1057 continue KC1?"

  tab.click("List")
  tab.click("Look at ORN2 to PN3")
  expect shown_question(tab) == "ORN2 → PN3"
  tab.click("Back to proofreading")
  expect shown_question(tab) == "Does piece 1057 continue KC1?"
}
