// What each stage of the search finds, and why that adds up to the best route.
part of routes

spec fn are_the_links(links: [List<Link>], loose: [Size?], stakes: Stakes, joins: [Join]) -> Bool {
  links.size == loose.size
    and stakes.waiting.size == loose.size
    and stakes.shared.size == loose.size
    and (every from in 0..links.size {
      every link in links[from] {
        joins.has(link.join)
          and beyond(loose, from, link.join) == link.to
          and link.to < loose.size
          and link.to != from
          and link.adds == stakes.waiting[link.to] + stakes.between(from, link.to)
      }
    })
    and every from in 0..links.size {
      every join in joins {
        beyond(loose, from, join) is none or links[from].any(link => link.join == join)
      }
    }
}

spec fn can_follow(start: Size, second: Link, third: Link) -> Bool {
  third.to != start and not share_an_end(second.join, third.join)
}

spec fn is_best_by(
  route: Route,
  stakes: Stakes,
  start: Size,
  second: Link,
  thirds: [Link],
) -> Bool {
  two = stakes.waiting[start] + second.adds
  ((route.later == [second.join] and route.total == two) or any third in thirds {
    can_follow(start, second, third)
      and route.later == [second.join, third.join]
      and route.total == two + third.adds + stakes.between(start, third.to)
  })
    and rate_of(route) >= 3 * two
    and every third in thirds {
      if can_follow(start, second, third) {
        rate_of(route) >= 2 * (two + third.adds + stakes.between(start, third.to))
      }
    }
}

spec fn avoids(route: Route, first: Join) -> Bool {
  route.later.all(join => not share_an_end(first, join))
}

spec fn is_best_after(best: Route, first: Join, gain: Int, onward: [Route]) -> Bool {
  ((best.later.is_empty() and best.total == gain) or (onward.has(best) and avoids(best, first)))
    and rate_of(best) >= 6 * gain
    and every route in onward {
      if avoids(route, first) { rate_of(best) >= rate_of(route) }
    }
}

spec fn are_ways_on(ways: [Route], stakes: Stakes, links: [List<Link>], start: Size) -> Bool {
  start < links.size
    and stakes.waiting.size == links.size
    and stakes.shared.size == links.size
    and ways.size == links[start].size
    and every i, second in links[start] {
      second.to < links.size and is_best_by(ways[i], stakes, start, second, links[second.to])
    }
}

// What a route of up to three joins reaches, with the recursion written out.
spec fn reached_by_few(loose: [Size?], first: Join, later: [Join]) -> [Size]? {
  start = try beyond(loose, none, first)
  if later.is_empty() { return [start] }
  middle = try beyond(loose, start, later[0])
  if middle == start or share_an_end(first, later[0]) { return none }
  if later.size == 1 { return [start, middle] }
  last = try beyond(loose, middle, later[1])
  if last == start
      or last == middle
      or share_an_end(first, later[1])
      or share_an_end(later[0], later[1]) {
    return none
  }

  [start, middle, last]
}

proof fn write_out(loose: [Size?], first: Join, later: [Join]) {
  require later.size <= 2
  claim reached_by(loose, [first] + later) == reached_by_few(loose, first, later)

  if later.size > 0 { write_out(loose, first, later[..later.size - 1]) }
}

proof fn starts_no_route(loose: [Size?], joins: [Join], synapses: [Synapse], question: Question) {
  require beyond(loose, none, question.join) is none
  claim has_best_route(loose, joins, synapses, question)
}

// What the search has in hand once it has given a question its route.
spec fn is_searched(
  loose: [Size?],
  joins: [Join],
  synapses: [Synapse],
  stakes: Stakes,
  links: [List<Link>],
  start: Size,
  ways: [Route],
  question: Question,
) -> Bool {
  are_right(stakes, loose, synapses)
    and are_the_links(links, loose, stakes, joins)
    and joins.has(question.join)
    and beyond(loose, none, question.join) == start
    and are_ways_on(ways, stakes, links, start)
    and question.gain == stakes.waiting[start]
    and is_best_after(question.route, question.join, question.gain, ways)
}

proof fn search_is_right(
  loose: [Size?],
  joins: [Join],
  synapses: [Synapse],
  stakes: Stakes,
  links: [List<Link>],
  start: Size,
  ways: [Route],
  question: Question,
) {
  require is_searched(loose, joins, synapses, stakes, links, start, ways, question)
  claim has_true_route(loose, joins, synapses, question)
  claim if agree_on_ends(joins) { has_best_route(loose, joins, synapses, question) }

  finds_true_route(loose, joins, synapses, stakes, links, start, ways, question)
  if agree_on_ends(joins) {
    prove every later: List<Join> { is_no_better(loose, joins, synapses, question, later) } by {
      misses_no_route(loose, joins, synapses, stakes, links, start, ways, question, later)
    }
  }
}

proof fn finds_true_route(
  loose: [Size?],
  joins: [Join],
  synapses: [Synapse],
  stakes: Stakes,
  links: [List<Link>],
  start: Size,
  ways: [Route],
  question: Question,
) {
  require is_searched(loose, joins, synapses, stakes, links, start, ways, question)
  claim has_true_route(loose, joins, synapses, question)

  spec route = question.route
  if not route.later.is_empty() and ways.find(route) is some(at) {
    spec second = links[start][at]
    write_out(loose, question.join, route.later)
    totals_add_up(stakes, loose, synapses, start, second.to, start)
    prove every third in links[second.to] {
      if can_follow(start, second, third)
          and route.later == [second.join, third.join]
          and route.total
            == stakes.waiting[start] + second.adds + third.adds + stakes.between(start, third.to) {
        has_true_route(loose, joins, synapses, question)
      }
    } by {
      totals_add_up(stakes, loose, synapses, start, second.to, third.to)
    }
  }
}

proof fn misses_no_route(
  loose: [Size?],
  joins: [Join],
  synapses: [Synapse],
  stakes: Stakes,
  links: [List<Link>],
  start: Size,
  ways: [Route],
  question: Question,
  later: [Join],
) {
  require is_searched(loose, joins, synapses, stakes, links, start, ways, question)
  require agree_on_ends(joins)
  claim is_no_better(loose, joins, synapses, question, later)

  if later.size > 2 or not later.all(join => joins.has(join)) { return }
  write_out(loose, question.join, later)
  if later.is_empty() or reached_by_few(loose, question.join, later) is none { return }

  prove links[start].any(it => it.join == later[0])
  if links[start].find_where(it => it.join == later[0]) is some(at) {
    spec second = links[start][at]
    prove is_best_by(ways[at], stakes, start, second, links[second.to])

    // A third question is between two other cells than the first is, so they have no end in common.
    prove every third in links[second.to] {
      third.to == start or not share_an_end(question.join, third.join)
    }

    prove avoids(ways[at], question.join)
    prove rate_of(question.route) >= rate_of(ways[at])
    totals_add_up(stakes, loose, synapses, start, second.to, start)
    if later.size == 2 {
      prove links[second.to].any(it => it.join == later[1])
      if links[second.to].first_where(it => it.join == later[1]) is some(third) {
        totals_add_up(stakes, loose, synapses, start, second.to, third.to)
      }
    }
  }
}
