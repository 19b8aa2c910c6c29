import ./framing { frame_join, whole_brain }
import ./scene { first, of_brain, of_connection, of_question, second }
import ../rules/cells { Cells }
import ../tissue/specimen { first_specimen, generate }

fn line_count(bundles: [Bundle]) -> Int { bundles.sum(it => it.lines.size) }

test "the whole brain has a line for each stretch of fiber, each body and each join" {
  specimen = generate(first_specimen)
  var cells = Cells(specimen.piece_count, 16)
  lens = whole_brain.lens(900, 600)
  expected = specimen.nodes.size - specimen.piece_count + 16
  expect line_count(bundle(specimen, of_brain(specimen, cells, none), lens)) == expected
  cells.join(specimen.candidates[0])
  expect line_count(bundle(specimen, of_brain(specimen, cells, none), lens)) == expected + 1
}

test "each end of a question is drawn in its own color, with the lower piece on the left" {
  specimen = generate(first_specimen)
  cells = Cells(specimen.piece_count, 16)
  for join in specimen.candidates[..20] {
    lens = frame_join(specimen, cells, join, [], :ends).lens(600, 400)
    bundles = bundle(specimen, of_question(specimen, cells, join, [], []), lens)
    ends = [join.a, join.b].sorted_by(end => end.piece)
    for (end, ink) in [(ends[0], first), (ends[1], second)] {
      spot = lens.project(specimen.tip(end).position) else panic("an end is out of sight")
      expect (spot.x < 300.0) == (ink == first)
      expect bundles
        .filter(it => it.ink == ink)
        .flat_map(it => it.lines)
        .any(
          line => (line.to_x, line.to_y) == (spot.x, spot.y)
            or (line.from_x, line.from_y) == (spot.x, spot.y)
        )
    }
  }
}
