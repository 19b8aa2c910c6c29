import test_tabs { css, open_tab }

with test_tabs

test "the keyboard can find out all that hovering over a cell's name tells" {
  tab = open_tab("/")
  names = tab.texts(css(".matrix tbody abbr"))
  tips = names.map(name => tab.attribute(css(".matrix tbody abbr", text: name), "data-tip"))
  expect names.size == 16 and tips[9] == "Kenyon cell"
  tab.press("?")
  lines = tab.texts(css("dialog li"))
  for i, name in names {
    expect lines.any(line => line.contains(name) and line.ends_with(tips[i] else "no tip"))
  }
}

test "Help explains routes, their figure and their color" {
  tab = open_tab("/")
  tab.click("Help")
  expect tab.texts(css("dialog em")) == ["wired", "route"]
  expect tab.has_text(css("dialog"), "“+231 in 2” means")
  expect tab.texts(css(".legend .further")) == ["Further pieces on its route, and their gaps"]
}

test "Help says how to change an answer" {
  tab = open_tab("/")
  tab.click("Help")
  expect tab.is_visible("Changing an answer")
  expect tab.has_text(css("dialog"), "press a row’s answer and choose another")
}
