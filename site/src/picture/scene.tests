import ./framing { frame_join }
import ../rules/queue { rank, rivals_of }
import ../rules/review { Review }
import ../rules/wiring { tally }
import ../tissue/specimen { first_specimen, generate }

// The first question is whether piece 1057 continues KC1, which is cell 6.
fn first_question(specimen: Specimen) -> Join {
  specimen.candidates.first_where(it => (it.a.piece, it.b.piece) == (6, 1057))
    else panic("it's gone")
}

test "a question's picture has all of the loose piece's synapses, and frames all of it" {
  specimen = generate(first_specimen)
  cells = Cells(specimen.piece_count, 16)
  for join in [first_question(specimen)] + specimen.candidates[..20] {
    piece = max(join.a.piece, join.b.piece)
    expect of_question(specimen, cells, join, [], []).synapses.size
      == specimen.synapses.count(it => it.from == piece or it.to == piece)

    lens = frame_join(specimen, cells, join, [], :piece).lens(400, 400)
    for i, node in specimen.nodes {
      if specimen.piece_of[i] != piece { continue }
      expect lens.project(node.position) is some(spot) and lens.shows(spot, margin: 0.0)
    }
  }
}

test "a route's further cells have their own color, even as rivals, and are all in view" {
  specimen = generate(1)
  var review = Review(specimen.piece_count, 16)
  for join in specimen.candidates[..300] { review.decide(join, :join) }
  (cells, questions) = (review.cells, rank(review, specimen.candidates, specimen.synapses))
  for question in questions.filter(it => it.route.length() == 3)[..30] {
    (join, later) = (question.join, question.route.later)
    scene = of_question(specimen, cells, join, later, rivals_of(join, questions) + later)
    expect scene.route_gaps.map(it => it.from) == later.map(it => specimen.tip(it.a).position)

    lens = frame_join(specimen, cells, join, later, :piece).lens(400, 400)
    var joined = copy review
    for it in [join] + later { joined.decide(it, :join) }
    piece = max(cells.roots[join.a.piece], cells.roots[join.b.piece])
    for i, node in specimen.nodes {
      root = cells.roots[specimen.piece_of[i]]
      ink = scene.inks[scene.ink_of[specimen.piece_of[i]]]
      is_on_route = joined.cells.has_body(root) and not cells.has_body(root)
      expect (ink == second, ink == further) == (root == piece, is_on_route and root != piece)
      if is_on_route {
        expect lens.project(node.position) is some(spot) and lens.shows(spot, margin: 0.0)
      }
    }
  }
}

test "in the whole brain, a piece takes its cell's color when it's joined" {
  specimen = generate(first_specimen)
  var cells = Cells(specimen.piece_count, 16)
  before = of_brain(specimen, cells, none)
  expect before.inks[before.ink_of[1057]].tier == :backdrop
  cells.join(first_question(specimen))
  after = of_brain(specimen, cells, none)
  expect after.inks[after.ink_of[1057]] == ink_for(6)
  expect (after.labels[6].text, after.labels[6].ink) == ("KC1", ink_for(6))
}

test "a connection's picture has as many synapses as the table gives it" {
  specimen = generate(first_specimen)
  cells = Cells(specimen.piece_count, 16)
  table = tally(cells, specimen.synapses)
  for (from, to) in [(0, 4), (4, 0), (1, 5)] {
    expect of_connection(specimen, cells, CellPair { from, to }).synapses.size == table[from][to]
  }
}
