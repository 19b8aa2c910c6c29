// What a route promises, in terms of the joins themselves: that they can be made, and what they'd
// wire.
import ./cells { Cells, Join, are_linked, is_possible, loose_cells, reaches_body, share_an_end }
import ./routes { reached_by }
import ./stakes { cell_at, is_wired_by, total_for }
import ./wiring { Synapse, is_wired }

part proofs/promises

spec fn is_newly_wired(cells: Cells, joins: [Join], synapse: Synapse) -> Bool {
  is_wired(cells.joins + joins, cells.body_count, synapse)
    and not is_wired(cells.joins, cells.body_count, synapse)
}

// How many synapses making these joins would newly wire.
pub spec fn true_total(cells: Cells, synapses: [Synapse], joins: [Join]) -> Int {
  synapses.count(synapse => is_newly_wired(cells, joins, synapse))
}

// Whether each of these joins is possible once those before it have been made.
pub spec fn can_be_joined(cells: Cells, joins: [Join]) -> Bool {
  every i, join in joins {
    is_possible(cells.joins + joins[..i], cells.body_count, join)
  }
}
