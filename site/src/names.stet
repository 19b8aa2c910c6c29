// What the page calls a cell, a join, an answer or an obstacle.
import ./rules/cells { Cells, Join, Obstacle }
import ./rules/review { Answer }
import ./tissue/anatomy { neurons }

// A cell with a body has that neuron's name. A loose one is named for the first of its pieces.
pub fn name_of(cells: Cells, piece: Size) -> Text {
  root = cells.roots[piece]
  if root < cells.body_count { neurons[root].name } else { "piece {root}" }
}

// The same join for showing, with a cell that has a body as `a`, if either does.
pub fn facing(cells: Cells, join: Join) -> Join {
  if cells.roots[join.a.piece] <= cells.roots[join.b.piece] {
    join
  } else {
    Join { a: join.b, b: join.a }
  }
}

pub fn names_of(cells: Cells, join: Join) -> (Text, Text) {
  shown = facing(cells, join)
  (name_of(cells, shown.a.piece), name_of(cells, shown.b.piece))
}

pub fn title_of(cells: Cells, join: Join) -> Text {
  (cell, piece) = names_of(cells, join)
  "{cell} + {piece}"
}

// This names the two pieces by their own numbers too, as in "KC3 + KC1 (piece 412)".
pub fn full_title_of(cells: Cells, join: Join) -> Text {
  [join.a.piece, join.b.piece].sorted().map(piece => full_name_of(cells, piece)).join(" + ")
}

// Once an older verdict has been changed to a join, the plain title could be "KC1 + KC1".
pub fn verdict_title_of(cells: Cells, join: Join) -> Text {
  (a, b) = (cells.roots[join.a.piece], cells.roots[join.b.piece])
  if a == b or max(a, b) < cells.body_count {
    full_title_of(cells, join)
  } else {
    title_of(cells, join)
  }
}

fn full_name_of(cells: Cells, piece: Size) -> Text {
  if piece < cells.body_count { return name_of(cells, piece) }
  if cells.has_body(piece) { "{name_of(cells, piece)} (piece {piece})" } else { "piece {piece}" }
}

pub table label_of(answer: Answer) -> Str {
  :join   => "Join"
  :reject => "Reject"
  :unsure => "Not sure"
}

pub table reason_for(obstacle: Obstacle) -> Str {
  :end_taken   => "One of its ends is already joined"
  :closes_loop => "It would make a loop"
  :two_bodies  => "It would link two cell bodies"
}
