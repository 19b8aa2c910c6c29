import test_tabs { BrowserTab, css, open_tab, wait }
import ./model
import ./rules/cells { Cells }
import ./testing/pages { open_page }
import ./testing/screens { Screen, desktop }
import ./testing/steps { chosen_views, pick_title, shown_question }
import ./tissue/specimen { first_specimen, generate }

with test_tabs

const picture = css("#picture")

// The picture is painted at the next frame, so this waits for one.
fn open_still() -> BrowserTab {
  tab = open_page(screen: Screen { ..desktop, is_still: true })
  wait(50ms)
  tab
}

type Seen = blue | orange | other

// The first question's ends are 0.41 µm to each side of the middle, and the left one is 0.44 µm
// above it. This looks just beyond an end, clear of the dotted line. The view is 9 µm across.
fn color_near_end(tab: BrowserTab, right: F64, down: F64) -> Seen {
  box = tab.bounding_box(picture)
  scale = min(box.width, box.height) / 9.0
  color = tab.color_at(
    picture,
    box.width / 2.0 + right * 0.53 * scale,
    box.height / 2.0 + down * 0.6 * scale,
  )
  if color.b > color.r + 100 { :blue } else if color.r > color.b + 100 { :orange } else { :other }
}

fn drag_right(tab: BrowserTab, pixels: F64) {
  tab.point_at(picture, 20, 200)
  tab.pointer_down()
  tab.point_at(picture, 20.0 + pixels, 200)
  tab.pointer_up()
}

test "the two ends are drawn in the question's colors, and half a turn swaps their sides" {
  tab = open_still()
  expect color_near_end(tab, -1, -1) == :blue and color_near_end(tab, 1, 1) == :orange
  drag_right(tab, 393)
  expect color_near_end(tab, 1, -1) == :blue and color_near_end(tab, -1, 1) == :orange

  tab.click("Ends")
  expect color_near_end(tab, -1, -1) == :blue
}

fn colors_around_gap(tab: BrowserTab) -> List<Seen> {
  List.filled_by(81, i => color_near_end(tab, F64(i % 9 - 4) / 2.0, F64(i / 9 - 4) / 2.0))
}

test "a question that's picked is drawn as it is when its turn comes" {
  set_time_limit(120s)
  tab = open_still()
  pick_title(tab, "KC3 + piece 1318")
  wait(50ms)
  picked = colors_around_gap(tab)
  expect picked.has(:blue) and picked.has(:orange)

  tab.reload()
  for _ in 0..3 { tab.press("n") }
  wait(50ms)
  expect shown_question(tab) == "Does piece 1318 continue KC3?"
  expect colors_around_gap(tab) == picked
}

test "the Piece view rings a route's gap in green, and the question's own in white" {
  set_time_limit(120s)
  specimen = generate(first_specimen)
  route = model.queue(specimen, [])[11].route
  tab = open_still()
  pick_title(tab, "MBO1 + piece 1082")
  tab.click("Piece")
  wait(50ms)
  box = tab.bounding_box(picture)
  lens = frame_join(specimen, Cells(specimen.piece_count, 16), route[0], route[1..], :piece)
    .lens(box.width, box.height)
  radius = 6.0 + 1.5 * lens.scale()
  [own, later] = route.map(it => {
    lens.project(specimen.tip(it.a).position.toward(specimen.tip(it.b).position, 0.5))
      else panic("it's behind the camera")
  }) else panic("there are two")

  white = tab.color_at(picture, own.x, own.y - radius)
  expect min(white.r, white.b) > 240
  green = tab.color_at(picture, later.x, later.y + 0.6 * radius)
  expect green.g > 200 and green.g > green.r + 50 and green.g > green.b + 50
}

test "the arrow keys turn the picture too" {
  tab = open_still()
  for _ in 0..16 { tab.press_in(picture, "left") }
  expect color_near_end(tab, 1, -1) == :blue
}

test "a drag that's interrupted doesn't stick to the pointer" {
  tab = open_still()
  tab.finger_down(picture, 20, 200)
  tab.cancel_touch()
  tab.finger_down(picture, 20, 200)
  tab.finger_move(picture, 413, 200)
  tab.finger_up()
  tab.point_at(picture, 200, 100)
  expect color_near_end(tab, 1, -1) == :blue
}

test "the scale bar is as long as it says" {
  tab = open_still()
  side = min(tab.bounding_box(picture).width, tab.bounding_box(picture).height)
  expect tab.texts(css(".scale")) == ["2 µm"]
  expect tab.bounding_box(css(".scale")).width.is_near(side * 2.0 / 9.0, 1.0)
  tab.scroll_by(picture, 0, 5000)
  expect tab.bounding_box(css(".scale")).width < side * 1.8 / 9.0
  tab.click("Brain")
  expect tab.texts(css(".scale")) == ["20 µm"]
  expect tab.bounding_box(css(".scale")).width.is_near(side * 20.0 / 168.0, 1.0)
}

test "the camera flies in from the whole brain, and a drag on the way stops only the rocking" {
  tab = open_tab("/")
  tab.set_frame_rate(10)
  expect tab.texts(css(".scale")) == ["20 µm"]
  expect tab.attribute("Rock to show depth", "aria-pressed") == "true"
  drag_right(tab, 393)
  wait(3s)
  expect tab.attribute("Rock to show depth", "aria-pressed") == "false"
  expect color_near_end(tab, 1, -1) == :blue
}

test "a view's key leaves a connection, and goes back to the question" {
  set_time_limit(120s)
  tab = open_tab("/")
  for key in ["j", "n"] { tab.press(key) }
  tab.click("ORN1 → PN2: 15 synapses")
  expect shown_question(tab) == "ORN1 → PN2" and chosen_views(tab).is_empty()
  tab.press("2")
  expect shown_question(tab) == "Does piece 1318 continue MBO2?" and chosen_views(tab) == ["Piece"]
}
