// A slow and obvious version of the rules, written from the brief and its tickets, to compare the
// page with. It shares only the specimen with the real code.
import ./rules/cells { Join }
import ./tissue/anatomy { neurons }
import ./tissue/specimen { Specimen }

pub const body_count = 16

// Labels each piece with the lowest piece that the joins link it to.
pub fn labels(specimen: Specimen, joins: [Join]) -> List<Int> {
  var label = List.filled_by(specimen.piece_count, piece => Int(piece))
  while joins.any(join => label[join.a.piece] != label[join.b.piece]) {
    for join in joins {
      lowest = min(label[join.a.piece], label[join.b.piece])
      label[join.a.piece] = lowest
      label[join.b.piece] = lowest
    }
  }

  label
}

pub fn wired(specimen: Specimen, joins: [Join]) -> Int {
  label = labels(specimen, joins)
  specimen.synapses.count(it => label[it.from] < body_count and label[it.to] < body_count)
}

// The candidates that could still be joined.
pub fn possible(specimen: Specimen, joins: [Join]) -> List<Join> {
  label = labels(specimen, joins)
  used = joins.flat_map(join => [join.a.id, join.b.id])
  specimen.candidates.filter(join => {
    (a, b) = (label[join.a.piece], label[join.b.piece])
    not used.has(join.a.id) and not used.has(join.b.id) and a != b and max(a, b) >= body_count
  })
}

// Whether a verdict on this question can be changed to Join, and leave all the other joins.
pub fn can_become_join(specimen: Specimen, joins: [Join], join: Join) -> Bool {
  possible(specimen, joins.filter(other => other != join)).has(join)
}

// A row of the queue. `route` is the best one that starts with `join`, and includes it.
pub data Row { join: Join, gain: Int, route: List<Join>, total: Int }

// Halves and thirds of small numbers are equal as floats just when they're really equal.
pub fn Row.rate(self) -> F64 { F64(@total) / F64(@route.size) }

pub fn Row.figure(self) -> Text {
  if @route.size == 1 { "+{@total}" } else { "+{@total} in {@route.size}" }
}

// `cells` has the loose cells that a route reaches, after `bodies`, which stands for all the rest.
data Walk { joins: List<Join>, cells: List<Int> }

const bodies = -1

// Every way to make one of these walks a question longer, in the shuffled order.
fn extended(walks: [Walk], cell_of: [Int], questions_at: Map<Int, List<Join>>) -> List<Walk> {
  var longer = List<Walk>()
  for walk in walks {
    for join in questions_at[walk.cells[walk.cells.size - 1]] {
      further = [cell_of[join.a.piece], cell_of[join.b.piece]].filter(it => not walk.cells.has(it))
      if further.is_empty() { continue }
      if walk.joins.any(it => [it.a, it.b].any(end => end == join.a or end == join.b)) { continue }
      longer.push(Walk { joins: walk.joins + [join], cells: walk.cells + further })
    }
  }

  longer
}

// The questions in the order that they should be asked. This tries every route there is.
pub fn queue(specimen: Specimen, joins: [Join], dismissed: [Join] = []) -> List<Row> {
  open = possible(specimen, joins).filter(join => not dismissed.has(join))
  cell_of = labels(specimen, joins).map(label => if label < body_count { bodies } else { label })
  var questions_at = Map<Int, List<Join>>(), unwired = Map<(Int, Int), Int>()
  for join in open {
    for end in [join.a, join.b] {
      questions_at.get_or_insert(cell_of[end.piece], []).push(join)
    }
  }

  for synapse in specimen.synapses {
    pair = (cell_of[synapse.from], cell_of[synapse.to])
    if pair != (bodies, bodies) { unwired.get_or_insert(pair, 0) += 1 }
  }

  before = wired(specimen, joins)
  open
    .map(join => {
      gain = wired(specimen, joins + [join]) - before
      var best = Row { join, gain, route: [join], total: gain }
      cells = [cell_of[join.a.piece], cell_of[join.b.piece]].sorted()
      if cells[0] != bodies { return best }

      twos = extended([Walk { joins: [join], cells }], cell_of, questions_at)
      for walk in twos + extended(twos, cell_of, questions_at) {
        total = walk.cells.sum(from => walk.cells.sum(to => unwired.get((from, to)) else 0))
        if F64(total) / F64(walk.joins.size) > best.rate() {
          best = Row { join, gain, route: walk.joins, total }
        }
      }

      best
    })
    .sorted_by(row => (-row.rate(), -row.gain))
}

// The wiring table, row after row, with the loose pieces last.
pub fn table(specimen: Specimen, joins: [Join]) -> List<Int> {
  line = labels(specimen, joins).map(label => min(label, body_count))
  List.filled_by(
    17 * 17,
    i => Int(specimen.synapses.count(it => line[it.from] == i / 17 and line[it.to] == i % 17)),
  )
}

// Why the page should say that a join can't be made.
pub fn reason_against(specimen: Specimen, joins: [Join], join: Join) -> Text {
  label = labels(specimen, joins)
  used = joins.flat_map(made => [made.a.id, made.b.id])
  if used.has(join.a.id) or used.has(join.b.id) { return "One of its ends is already joined" }
  if label[join.a.piece] == label[join.b.piece] { return "It would make a loop" }
  "It would link two cell bodies"
}

// What the list of ruled-out questions should call a join, such as "KC3 + KC1 (piece 1057)".
pub fn full_title(specimen: Specimen, joins: [Join], join: Join) -> Text {
  label = labels(specimen, joins)
  [join.a.piece, join.b.piece].sorted()
    .map(piece => {
      if piece < body_count { return copy neurons[piece].name }
      if label[piece] < body_count {
        "{neurons[label[piece]].name} (piece {piece})"
      } else {
        "piece {piece}"
      }
    })
    .join(" + ")
}

// What the page should call a join, such as "KC1 + piece 1057".
pub fn title(specimen: Specimen, joins: [Join], join: Join) -> Text {
  label = labels(specimen, joins)
  [label[join.a.piece], label[join.b.piece]].sorted()
    .map(it => if it < body_count { neurons[it].name } else { "piece {it}" })
    .join(" + ")
}

// What Verdicts should call a question, given the joins that are older than its verdict.
pub fn verdict_title(specimen: Specimen, joins: [Join], join: Join) -> Text {
  plain = title(specimen, joins, join)
  (left, right) = plain.cut_text(" + ")
  if plain.contains("piece") and right != left { plain } else { full_title(specimen, joins, join) }
}
