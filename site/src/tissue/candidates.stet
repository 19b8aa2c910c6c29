// Chooses the pairs of ends to ask about: every true break, and some look-alikes.
import random { Rng }
import ../rules/cells { End, Join }
import ./evidence { widest_gap }
import ./grid { close_pairs }
import ./specimen { Specimen }

const decoys_per_end = 2

data Pair { join: Join, fit: F64 }

pub fn propose(specimen: Specimen, edit rng: Rng) -> List<Join> {
  pairs = nearby_pairs(specimen)
  var candidates = at_stems(specimen, pairs.filter(it => has_stem(specimen, it.join)))
  rng.shuffle(edit candidates)
  for join in tip_to_tip(specimen, pairs.filter(it => not has_stem(specimen, it.join))) {
    candidates.insert(rng.below(candidates.size + 1), join)
  }

  candidates
}

// The best fit is first.
fn nearby_pairs(specimen: Specimen) -> List<Pair> {
  ends = List.filled_by(specimen.ends.size, id => End {
    id,
    piece: specimen.piece_of[specimen.ends[id].node],
  })

  close_pairs(ends.map(end => specimen.tip(end).position), widest_gap)
    .map(((a, b)) => Join { a: ends[a], b: ends[b] })
    .filter(join => join.a.piece != join.b.piece)
    .map(join => Pair { join, fit: specimen.evidence(join).fit() })
    .sorted_by(it => -it.fit)
}

// A loose piece's stem is the end at which it broke from the rest of its cell.
fn has_stem(specimen: Specimen, join: Join) -> Bool {
  [join.a, join.b].any(end => specimen.nodes[specimen.ends[end.id].node].parent is none)
}

// Each stem is paired with the end that it really broke from, and the few that look most like that.
fn at_stems(specimen: Specimen, pairs: [Pair]) -> List<Join> {
  var chosen = List<Join>(), decoys_at = List.filled(specimen.ends.size, 0)
  for pair in pairs {
    Join { a, b } = pair.join
    if specimen.is_true(pair.join) {
      chosen.push(pair.join)
    } else if pair.fit >= 0.04 and max(decoys_at[a.id], decoys_at[b.id]) < decoys_per_end {
      chosen.push(pair.join)
      decoys_at[a.id] += 1
      decoys_at[b.id] += 1
    }
  }

  chosen
}

// Twigs that merely pass each other are the joins that threaten to merge two cells. A large piece
// has dozens, so each loose piece gets one, whose fit is poor enough for a careful eye to tell.
fn tip_to_tip(specimen: Specimen, pairs: [Pair]) -> List<Join> {
  var chosen = List<Join>(), has_one = List.filled(specimen.piece_count, false)
  for pair in pairs {
    loose = [pair.join.a.piece, pair.join.b.piece].filter(piece => piece >= specimen.bodies.size)
    if not 0.2 <= pair.fit <= 0.45 or loose.is_empty() or loose.any(piece => has_one[piece]) {
      continue
    }

    chosen.push(pair.join)
    for piece in loose { has_one[piece] = true }
  }

  chosen
}
