// How many synapses would be wired by giving a body to a few loose cells.
import ./wiring { Synapse }

part proofs/stakes

// `loose` has the root of each piece's cell, or none if that has a body.
pub spec fn cell_at(loose: [Size?], piece: Size) -> Size? {
  if piece < loose.size { loose[piece] } else { none }
}

// Whether a synapse that isn't wired would be, if these loose cells were all given a body.
pub spec fn is_wired_by(loose: [Size?], cells: [Size], synapse: Synapse) -> Bool {
  match (cell_at(loose, synapse.from), cell_at(loose, synapse.to)) {
    (some(from), some(to)) => cells.has(from) and cells.has(to)
    (some(cell), none) | (none, some(cell)) => cells.has(cell)
    (none, none) => false
  }
}

pub spec fn total_for(loose: [Size?], synapses: [Synapse], cells: [Size]) -> Int {
  synapses.count(synapse => is_wired_by(loose, cells, synapse))
}

spec fn is_between(loose: [Size?], one: Size, other: Size, synapse: Synapse) -> Bool {
  (from, to) = (cell_at(loose, synapse.from), cell_at(loose, synapse.to))
  one != other and ((from == one and to == other) or (from == other and to == one))
}

// These are indexed by a loose cell's root.
pub data Stakes {
  // The synapses that wait only for that cell to be given a body.
  waiting: List<Int>,
  // The synapses that it has with each other loose cell, which wait for both.
  shared: List<Map<Size, Int>>,
}

pub spec fn are_right(stakes: Stakes, loose: [Size?], synapses: [Synapse]) -> Bool {
  stakes.waiting.size == loose.size
    and stakes.shared.size == loose.size
    and every cell in 0..loose.size {
      stakes.waiting[cell] == total_for(loose, synapses, [cell]) and every other: Size {
        (stakes.shared[cell].get(other) else 0)
          == synapses.count(it => is_between(loose, cell, other, it))
      }
    }
}

pub fn Stakes.new(loose: [Size?], synapses: [Synapse]) -> Stakes {
  claim are_right(result, loose, synapses)

  var waiting = List.filled(loose.size, 0), shared = List.filled(loose.size, Map<Size, Int>())
  for done, synapse in synapses {
    invariant are_right(Stakes { waiting, shared }, loose, synapses[..done])

    match (loose[synapse.from], loose[synapse.to]) {
      (some(from), some(to)) if from != to => {
        shared[from].get_or_insert(to, 0) += 1
        shared[to].get_or_insert(from, 0) += 1
      }
      (some(cell), _) | (none, some(cell)) => waiting[cell] += 1
      (none, none) => continue
    }
  }

  Stakes { waiting, shared }
}

pub fn Stakes.between(self, one: Size, other: Size) -> Int { @shared[one].get(other) else 0 }
