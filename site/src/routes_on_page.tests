// What the page shows of a question's route: its figure in the queue, its total and where it leads.
import test_tabs { css, open_tab }
import ./testing/pages { notebook_on, open_page }
import ./testing/steps {
  leads_to, pick_row, pick_title, queue_button, queue_text, shown_question, shown_stake,
  shown_wired,
}

with test_tabs

test "routes rank below larger single joins, and of equals the larger own join is first" {
  tab = open_tab("/")
  expect List.filled_by(13, i => queue_text(tab, i + 1)) == [
    "KC1 + piece 1057 +166", "KC3 + piece 1057 +166", "MBO2 + piece 1057 +166",
    "KC3 + piece 1318 +118", "MBO2 + piece 1318 +118", "KC1 + piece 1318 +118",
    "PN2 + piece 814 +100", "PN1 + piece 814 +100", "PN3 + piece 814 +100", "KC1 + piece 814 +100",
    "LH3 + piece 669 +166 in 2", "MBO1 + piece 1082 +166 in 2", "MBO2 + piece 1691 +73",
  ]
  expect not tab.is_visible("Leads to")
    and shown_stake(tab) == "Joining them would wire 166 synapses."
  expect tab.attribute(queue_button(12), "style") == "background-size: 50% 2px;"

  pick_row(tab, 11)
  expect tab.is_visible("Leads to") and tab.texts(css("#stake b")) == ["66 synapses"]
}

test "a scrap's route isn't previewed, and is lost when its prize is joined elsewhere" {
  set_time_limit(120s)
  tab = open_tab("/")
  pick_row(tab, 12)
  expect shown_stake(tab)
    == "Joining them wouldn’t wire any synapses yet. With 1 more join, it could wire 166 in all."
  expect leads_to(tab) == ["piece 1057 + piece 1082"] and tab.count(css(".changing")) == 0

  pick_row(tab, 1)
  tab.click("Join")
  expect shown_wired(tab) == "476"
  expect queue_text(tab, 3765) == "MBO1 + piece 1082 ▼ 83 +0"
}

test "joining a route's first question wires its own part, and brings up the next" {
  set_time_limit(120s)
  tab = open_page(saved: notebook_on(1))
  expect shown_wired(tab) == "275" and queue_text(tab, 8) == "PN3 + piece 792 +231 in 2"
  pick_row(tab, 8)
  expect tab.texts(css("#stake b")) == ["82 synapses"]
    and leads_to(tab) == ["piece 792 + piece 860"]
  tab.click("Join")
  expect tab.has_text(css(".news"), "Joined piece 792 to PN3: 82 synapses wired")
  expect shown_wired(tab) == "357" and queue_text(tab, 1) == "PN3 + piece 860 ▲ 149 +149"
  tab.click("Join")
  expect shown_wired(tab) == "506"
}

test "a later question that's rejected or set aside leaves the route, until that's undone" {
  set_time_limit(120s)
  tab = open_page(saved: notebook_on(1))
  for answer in ["Reject", "Not sure"] {
    pick_row(tab, 8)
    tab.click(css(".leads button", text: "piece 792 + piece 860"))
    expect shown_question(tab) == "Does piece 860 continue piece 792?"
    tab.click(answer)
    expect shown_wired(tab) == "275" and queue_text(tab, 8) == "PN3 + piece 792 ▼ 2 +228 in 2"
    pick_row(tab, 8)
    expect leads_to(tab) == ["piece 440 + piece 792"]
    tab.click("Undo")
    expect queue_text(tab, 8) == "PN3 + piece 792 ▲ 2 +231 in 2"
  }
}

test "a route of three wires what it promised, and the keyboard can pick along it" {
  set_time_limit(120s)
  tab = open_page(saved: notebook_on(1))
  expect queue_text(tab, 10) == "PN2 + piece 492 +326 in 3"
  pick_row(tab, 10)
  expect shown_stake(tab)
    == "Joining them would wire 80 synapses. With 2 more joins, it could wire 326 in all."
  expect leads_to(tab) == ["piece 492 + piece 578", "piece 578 + piece 860"]

  for title in ["piece 578 + piece 860", "piece 492 + piece 578"] {
    tab.press_in(css(".leads button", text: title), "enter")
    tab.press("j")
    expect shown_wired(tab) == "275"
    pick_title(tab, "PN2 + piece 492")
  }

  tab.click("Join")
  expect shown_wired(tab) == "601"
}

test "a route's total includes the synapses between its own pieces" {
  set_time_limit(120s)
  tab = open_tab("/")
  expect queue_text(tab, 238) == "ORN1 + piece 18 +5 in 2"
  pick_row(tab, 238)
  expect tab.texts(css("#stake b")) == ["2 synapses"] and leads_to(tab) == ["piece 18 + piece 376"]
}

test "a phone shows a route of three, the two ends and the answers at once" {
  set_time_limit(120s)
  tab = open_page(saved: notebook_on(1))
  tab.resize(375, 667)
  pick_title(tab, "PN2 + piece 492")
  expect not tab.overflows_horizontally(css("html")) and leads_to(tab).size == 2
  for box in tab.bounding_boxes(css("#question, .leads button, .answers button")) {
    expect box.y >= 0.0 and box.y + box.height <= 667.0 and box.x + box.width <= 375.0
  }

  // The two ends are in the middle of the picture.
  (picture, heading) = (tab.bounding_box(css("#picture")), tab.bounding_box(css("#stake")))
  expect picture.height >= 280.0 and heading.y + heading.height < picture.y + 0.3 * picture.height
}

test "a row has room for its title beside a route and an arrow" {
  set_time_limit(120s)
  tab = open_tab("/")
  tab.click("Join")
  tab.click("Undo")
  expect queue_text(tab, 12) == "MBO1 + piece 1082 ▲ 83 +166 in 2"
  for (width, height) in [(1130, 900), (720, 1100), (320, 568)] {
    tab.resize(width, height)
    expect not tab.overflows_horizontally(css("#queue .title", text: "MBO1 + piece 1082"))
    expect not tab.overflows_horizontally(css("html"))
  }
}
