// How many synapses would be wired by giving a body to a few loose cells.
import ./wiring { Synapse }

// `loose` has the root of each piece's cell, or none if that has a body.
pub spec fn cell_at(loose: [Size?], piece: Size) -> Size? {
  if piece < loose.size { loose[piece] } else { none }
}

// Whether a synapse that isn't wired would be, if these loose cells were all given a body.
pub spec fn is_wired_by(loose: [Size?], cells: [Size], synapse: Synapse) -> Bool {
  match (cell_at(loose, synapse.from), cell_at(loose, synapse.to)) {
    (some(from), some(to)) => cells.has(from) and cells.has(to)
    (some(cell), none) | (none, some(cell)) => cells.has(cell)
    (none, none) => false
  }
}

pub spec fn total_for(loose: [Size?], synapses: [Synapse], cells: [Size]) -> Int {
  synapses.count(synapse => is_wired_by(loose, cells, synapse))
}

spec fn is_between(loose: [Size?], one: Size, other: Size, synapse: Synapse) -> Bool {
  (from, to) = (cell_at(loose, synapse.from), cell_at(loose, synapse.to))
  one != other and ((from == one and to == other) or (from == other and to == one))
}

// These are indexed by a loose cell's root.
pub data Stakes {
  // The synapses that wait only for that cell to be given a body.
  waiting: List<Int>,
  // The synapses that it has with each other loose cell, which wait for both.
  shared: List<Map<Size, Int>>,
}

pub spec fn are_right(stakes: Stakes, loose: [Size?], synapses: [Synapse]) -> Bool {
  stakes.waiting.size == loose.size
    and stakes.shared.size == loose.size
    and every cell in 0..loose.size {
      stakes.waiting[cell] == total_for(loose, synapses, [cell]) and every other: Size {
        (stakes.shared[cell].get(other) else 0)
          == synapses.count(it => is_between(loose, cell, other, it))
      }
    }
}

pub fn Stakes.new(loose: [Size?], synapses: [Synapse]) -> Stakes {
  claim are_right(result, loose, synapses)

  var waiting = List.filled(loose.size, 0), shared = List.filled(loose.size, Map<Size, Int>())
  for done, synapse in synapses {
    invariant are_right(Stakes { waiting, shared }, loose, synapses[..done])

    match (loose[synapse.from], loose[synapse.to]) {
      (some(from), some(to)) if from != to => {
        shared[from].get_or_insert(to, 0) += 1
        shared[to].get_or_insert(from, 0) += 1
      }
      (some(cell), _) | (none, some(cell)) => waiting[cell] += 1
      (none, none) => continue
    }
  }

  Stakes { waiting, shared }
}

pub fn Stakes.between(self, one: Size, other: Size) -> Int { @shared[one].get(other) else 0 }

// A synapse has two sides, so the counts for single cells and for pairs make up any total.
pub proof fn totals_add_up(
  stakes: Stakes,
  loose: [Size?],
  synapses: [Synapse],
  a: Size,
  b: Size,
  c: Size,
) {
  require are_right(stakes, loose, synapses)
  require a < loose.size and b < loose.size and c < loose.size and a != b
  claim total_for(loose, synapses, [a, b])
    == stakes.waiting[a] + stakes.waiting[b] + stakes.between(a, b)
  claim if c != a and c != b {
    total_for(loose, synapses, [a, b, c])
      == total_for(loose, synapses, [a, b])
        + stakes.waiting[c]
        + stakes.between(b, c)
        + stakes.between(a, c)
  }

  counts_add_up(loose, synapses, a, b, c)
}

proof fn counts_add_up(loose: [Size?], synapses: [Synapse], a: Size, b: Size, c: Size) {
  require a != b
  claim total_for(loose, synapses, [a, b])
    == total_for(loose, synapses, [a])
      + total_for(loose, synapses, [b])
      + synapses.count(it => is_between(loose, a, b, it))
  claim if c != a and c != b {
    total_for(loose, synapses, [a, b, c])
      == total_for(loose, synapses, [a, b])
        + total_for(loose, synapses, [c])
        + synapses.count(it => is_between(loose, b, c, it))
        + synapses.count(it => is_between(loose, a, c, it))
  }

  if synapses.size > 0 { counts_add_up(loose, synapses[..synapses.size - 1], a, b, c) }
}
