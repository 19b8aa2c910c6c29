// Why the stakes of single cells and of pairs are enough for any route's total.
part of stakes

// A synapse has two sides, so the counts for single cells and for pairs make up any total.
pub proof fn totals_add_up(
  stakes: Stakes,
  loose: [Size?],
  synapses: [Synapse],
  a: Size,
  b: Size,
  c: Size,
) {
  require are_right(stakes, loose, synapses)
  require a < loose.size and b < loose.size and c < loose.size and a != b
  claim total_for(loose, synapses, [a, b])
    == stakes.waiting[a] + stakes.waiting[b] + stakes.between(a, b)
  claim if c != a and c != b {
    total_for(loose, synapses, [a, b, c])
      == total_for(loose, synapses, [a, b])
        + stakes.waiting[c]
        + stakes.between(b, c)
        + stakes.between(a, c)
  }

  counts_add_up(loose, synapses, a, b, c)
}

proof fn counts_add_up(loose: [Size?], synapses: [Synapse], a: Size, b: Size, c: Size) {
  require a != b
  claim total_for(loose, synapses, [a, b])
    == total_for(loose, synapses, [a])
      + total_for(loose, synapses, [b])
      + synapses.count(it => is_between(loose, a, b, it))
  claim if c != a and c != b {
    total_for(loose, synapses, [a, b, c])
      == total_for(loose, synapses, [a, b])
        + total_for(loose, synapses, [c])
        + synapses.count(it => is_between(loose, b, c, it))
        + synapses.count(it => is_between(loose, a, c, it))
  }

  if synapses.size > 0 { counts_add_up(loose, synapses[..synapses.size - 1], a, b, c) }
}
