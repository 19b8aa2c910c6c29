// How many synapses would be wired by giving a body to a few loose cells.
import ./wiring { Synapse }

// These are indexed by a loose cell's root.
pub data Stakes {
  // The synapses that wait only for that cell to be given a body.
  waiting: List<Int>,
  // The synapses that it has with each other loose cell, which wait for both.
  shared: List<Map<Size, Int>>,
}

// `loose` has the root of each piece's cell, or none if that has a body.
pub fn Stakes.new(loose: [Size?], synapses: [Synapse]) -> Stakes {
  var waiting = List.filled(loose.size, 0), shared = List.filled(loose.size, Map<Size, Int>())
  for synapse in synapses {
    match (loose[synapse.from], loose[synapse.to]) {
      (some(from), some(to)) if from != to => {
        shared[from].get_or_insert(to, 0) += 1
        shared[to].get_or_insert(from, 0) += 1
      }
      (some(cell), _) | (none, some(cell)) => waiting[cell] += 1
      (none, none) => continue
    }
  }

  Stakes { waiting, shared }
}

pub fn Stakes.between(self, one: Size, other: Size) -> Int { @shared[one].get(other) else 0 }
