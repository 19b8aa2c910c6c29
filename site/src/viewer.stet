// What the large picture shows, and the camera's flights from one question to the next.
import extra/gestures { Motion }
import ./picture/camera { Camera }
import ./picture/framing { Framing, frame_connection, frame_join, whole_brain }
import ./picture/scene { of_brain, of_connection, of_question }
import ./session

const flight_seconds = 0.9

pub var framing = Framing.ends

// Rocking from side to side shows depth, until the researcher takes hold of the picture.
pub var is_rocking = not prefers_stillness()
var seconds_rocked = 0.0

// The researcher turns and zooms the destination, so a gesture in mid flight isn't lost.
var destination = whole_brain
var origin = whole_brain
var flown = 1.0

pub live scene = {
  (specimen, cells) = (session.specimen, session.review.cells)
  match (session.inspected, session.current) {
    (some(pair), _) => of_connection(specimen, cells, pair)
    (none, some(question)) if @framing != :brain =>
      of_question(specimen, cells, question.join, question.route.later, session.rivals)
    else => of_brain(specimen, cells, session.current?.join)
  }
}

live best_view = match (session.inspected, session.current) {
  (some(pair), _) => frame_connection(session.specimen, session.review.cells, pair)
  (none, some(question)) => frame_join(
    session.specimen, session.review.cells, question.join, question.route.later, @framing,
  )
  (none, none) => whole_brain
}

pub live camera: Camera = {
  rocked = Camera { ..@destination, yaw: @destination.yaw + 0.35 * (0.8 * @seconds_rocked).sin() }
  if @flown < 1.0 { @origin.toward(rocked, @flown) } else { rocked }
}

fn prefers_stillness() -> Bool { Window.matches_media("(prefers-reduced-motion: reduce)") }

fn fly_to_best_view() {
  @origin = @camera
  @destination = @best_view
  @seconds_rocked = 0.0
  @flown = if prefers_stillness() { 1.0 } else { 0.0 }
}

task follow_question {
  restart on @best_view

  fly_to_best_view()
}

task animate {
  run while @is_rocking or @flown < 1.0

  var last_frame = await Window.next_frame()
  loop {
    now = await Window.next_frame()

    // A hidden tab gets no frames, so a long gap counts as a short one.
    seconds = min(now - last_frame, 100.0) / 1000.0
    last_frame = now
    if @flown < 1.0 {
      @flown = min(@flown + seconds / flight_seconds, 1.0)
    } else {
      @seconds_rocked += seconds
    }
  }
}

// Choosing the framing that's already chosen undoes any turning and zooming.
pub fn frame(choice: Framing) {
  before = @best_view
  session.inspect(none)
  @framing = choice
  if @best_view == before { fly_to_best_view() }
}

pub fn toggle_rocking() { @is_rocking = not @is_rocking }

pub fn follow(motion: Motion) {
  if motion.dx != 0.0 or motion.dy != 0.0 { @is_rocking = false }
  @destination.turn(motion.dx, motion.dy)
  @destination.zoom(motion.scale)
}
