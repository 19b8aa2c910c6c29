// A slow and obvious version of the rules, written from the brief, to compare the page with. It
// shares only the specimen with the real code.
import ./rules/cells { Join }
import ./tissue/anatomy { neurons }
import ./tissue/specimen { Specimen }

pub const body_count = 16

// Labels each piece with the lowest piece that the joins link it to.
pub fn labels(specimen: Specimen, joins: [Join]) -> List<Int> {
  var label = List.filled_by(specimen.piece_count, piece => Int(piece))
  while joins.any(join => label[join.a.piece] != label[join.b.piece]) {
    for join in joins {
      lowest = min(label[join.a.piece], label[join.b.piece])
      label[join.a.piece] = lowest
      label[join.b.piece] = lowest
    }
  }

  label
}

pub fn wired(specimen: Specimen, joins: [Join]) -> Int {
  label = labels(specimen, joins)
  specimen.synapses.count(it => label[it.from] < body_count and label[it.to] < body_count)
}

pub fn gain(specimen: Specimen, joins: [Join], join: Join) -> Int {
  wired(specimen, joins + [join]) - wired(specimen, joins)
}

// The candidates that could still be joined.
pub fn possible(specimen: Specimen, joins: [Join]) -> List<Join> {
  label = labels(specimen, joins)
  used = joins.flat_map(join => [join.a.id, join.b.id])
  specimen.candidates.filter(join => {
    (a, b) = (label[join.a.piece], label[join.b.piece])
    not used.has(join.a.id) and not used.has(join.b.id) and a != b and max(a, b) >= body_count
  })
}

// The questions in the order that they should be asked, each with its gain.
pub fn queue(specimen: Specimen, joins: [Join], dismissed: [Join] = []) -> List<(Join, Int)> {
  before = wired(specimen, joins)
  possible(specimen, joins)
    .filter(join => not dismissed.has(join))
    .map(join => (join, wired(specimen, joins + [join]) - before))
    .sorted_by(((_, gain)) => -gain)
}

// The wiring table, row after row, with the loose pieces last.
pub fn table(specimen: Specimen, joins: [Join]) -> List<Int> {
  line = labels(specimen, joins).map(label => min(label, body_count))
  List.filled_by(
    17 * 17,
    i => Int(specimen.synapses.count(it => line[it.from] == i / 17 and line[it.to] == i % 17)),
  )
}

// Why the page should say that a join can't be made.
pub fn reason_against(specimen: Specimen, joins: [Join], join: Join) -> Text {
  label = labels(specimen, joins)
  used = joins.flat_map(made => [made.a.id, made.b.id])
  if used.has(join.a.id) or used.has(join.b.id) { return "One of its ends is already joined" }
  if label[join.a.piece] == label[join.b.piece] { return "It would make a loop" }
  "It would link two cell bodies"
}

// What the list of ruled-out questions should call a join, such as "KC3 + KC1 (piece 1057)".
pub fn full_title(specimen: Specimen, joins: [Join], join: Join) -> Text {
  label = labels(specimen, joins)
  [join.a.piece, join.b.piece].sorted()
    .map(piece => {
      if piece < body_count { return copy neurons[piece].name }
      if label[piece] < body_count {
        "{neurons[label[piece]].name} (piece {piece})"
      } else {
        "piece {piece}"
      }
    })
    .join(" + ")
}

// What the page should call a join, such as "KC1 + piece 1057".
pub fn title(specimen: Specimen, joins: [Join], join: Join) -> Text {
  label = labels(specimen, joins)
  [label[join.a.piece], label[join.b.piece]].sorted()
    .map(it => if it < body_count { neurons[it].name } else { "piece {it}" })
    .join(" + ")
}
