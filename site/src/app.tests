import test_tabs { css, open_tab, role }
import ./model
import ./tissue/specimen { generate }

with test_tabs

test "the first question is the one that would wire the most" {
  specimen = generate(1)
  (_, gain) = model.queue(specimen, [])[0]
  tab = open_tab("/")
  expect tab.texts(css("#stake")) == ["Joining them would wire {gain} synapses."]
  expect tab.texts(css("#wired")) == ["{model.wired(specimen, [])} of 3,546 synapses wired"]
  expect tab.texts(css("#loose")) == ["2,254 loose pieces"]
}

// The ends are 0.85 µm apart with radii of 0.368 and 0.394, and the sharper turn's cosine is 0.922.
test "the evidence is that of the two ends in the question" {
  tab = open_tab("/")
  expect tab.texts(css("#question")) == ["Does piece 1160 continue KC2?"]
  expect tab.texts(css(".reading")) == ["23° turn", "94% alike", "0.9 µm gap"]
  expect tab.texts(css(".rating")) == ["good", "good", "good"]
}

test "joining wires the synapses that it promised, and says what it ruled out" {
  specimen = generate(1)
  (join, _) = model.queue(specimen, [])[0]
  expect model.possible(specimen, [join]).size == specimen.candidates.size - 1 - 3
  tab = open_tab("/")
  tab.click("Join")
  expect tab.texts(css("#wired")) == ["{331 + 113} of 3,546 synapses wired"]
  expect tab.texts(css("#loose")) == ["2,253 loose pieces"]
  expect tab.texts(css(".news"))
    == ["Joined piece 1160 to KC2: 113 synapses wired, 3 questions ruled out."]
}

test "any other answer moves on and wires nothing" {
  for answer in ["Reject", "Not sure"] {
    tab = open_tab("/", browser: answer)
    tab.click(answer)
    expect tab.texts(css("#question")) == ["Does piece 1024 continue KC1?"]
    expect tab.texts(css("#wired")) == ["331 of 3,546 synapses wired"]
  }
}

test "a double click answers one question" {
  tab = open_tab("/")
  tab.double_click("Join")
  expect tab.texts(css("#loose")) == ["2,253 loose pieces"]
}
