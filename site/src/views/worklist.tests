import test_tabs { BrowserTab, css, open_tab }
import ../model
import ../rules/cells { Join }
import ../tissue/specimen { Specimen, first_specimen, generate }

with test_tabs

fn expect_queue(tab: BrowserTab, specimen: Specimen, joins: [Join], dismissed: [Join] = []) {
  top = model.queue(specimen, joins, dismissed: dismissed)[..10]
  expect tab.texts(css("#queue .title"))[..10] == top.map(it => model.title(specimen, joins, it.0))
  expect tab.texts(css("#queue .gain"))[..10] == top.map(it => "+{it.1}")
}

test "each verdict reorders the queue" {
  set_time_limit(120s)
  specimen = generate(first_specimen)
  tab = open_tab("/")
  expect_queue(tab, specimen, [])
  first = model.queue(specimen, [])[0].0
  tab.click("Join")
  expect_queue(tab, specimen, [first])
  second = model.queue(specimen, [first])[0].0
  tab.click("Reject")
  expect_queue(tab, specimen, [first], dismissed: [second])
}

test "a question whose stake has grown says by how much" {
  set_time_limit(120s)
  specimen = generate(first_specimen)
  (join, _) = model.queue(specimen, [])[6]
  growths = model.queue(specimen, [join])[..10]
    .map(((other, gain)) => gain - model.gain(specimen, [], other))
    .filter(growth => growth > 0)
  expect growths == [66, 29]

  tab = open_tab("/")
  expect tab.count(css(".moved")) == 0
  tab.click(css("#queue .title", text: model.title(specimen, [], join)))
  tab.click("Join")
  expect tab.texts(css(".moved"))[..2] == ["▲ 66", "▲ 29"]
}

test "a question can be answered out of turn, and then the top one is next" {
  tab = open_tab("/")
  tab.click(css("#queue .title", text: "KC3 + piece 1318"))
  expect tab.texts(css("#question")) == ["Does piece 1318 continue KC3?"]
  expect tab.texts(css("#queue [aria-current=true] .title")) == ["KC3 + piece 1318"]
  tab.click("Reject")
  expect tab.texts(css("#question")) == ["Does piece 1057 continue KC1?"]
}

test "a rival can be compared with the question, and leads back to it" {
  tab = open_tab("/")
  tab.click(css(".rivals button", text: "KC3 + piece 1057"))
  expect tab.texts(css("#question")) == ["Does piece 1057 continue KC3?"]
  tab.click(css(".rivals button", text: "KC1 + piece 1057"))
  expect tab.texts(css("#question")) == ["Does piece 1057 continue KC1?"]
}
