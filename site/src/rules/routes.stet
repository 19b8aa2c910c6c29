// Where each question leads. A route gives a body to a loose cell, and then goes on by up to two
// more questions, each to a further loose cell.
//
// Nothing here sees the joins that have been made, or their order. `loose` has the root of each
// piece's cell, or none if that has a body.
import ./cells { Join, share_an_end }
import ./stakes { Stakes, are_right, cell_at, total_for, totals_add_up }
import ./wiring { Synapse }

part proofs/routes

// The loose cell that a join leads to from this one, or from a cell with a body if `from` is none.
pub spec fn beyond(loose: [Size?], from: Size?, join: Join) -> Size? {
  (a, b) = (cell_at(loose, join.a.piece), cell_at(loose, join.b.piece))
  if a == from { b } else if b == from { a } else { none }
}

// The loose cells that these joins reach in turn, or none if they aren't a route. Each goes on from
// the cell that was just reached, and no end or loose cell is used twice.
pub spec fn reached_by(loose: [Size?], route: [Join]) -> [Size]? {
  last = route.last() else return some([])
  earlier = route[..route.size - 1]
  cells = try reached_by(loose, earlier)
  next = try beyond(loose, cells.last(), last)
  if cells.has(next) or earlier.any(join => share_an_end(join, last)) { return none }
  cells + [next]
}

pub spec fn closes_loop(loose: [Size?], join: Join) -> Bool {
  cell_at(loose, join.a.piece) is some(cell) and cell_at(loose, join.b.piece) == cell
}

// Whether an end is on the same piece, whichever of these joins names it.
pub spec fn agree_on_ends(joins: [Join]) -> Bool {
  every x in joins {
    every y in joins {
      every p in [x.a, x.b] {
        every q in [y.a, y.b] { p.id != q.id or p.piece == q.piece }
      }
    }
  }
}

// `later` has the questions after the first, and `total` is what joining them all would wire.
pub data Route { later: List<Join> = [], total: Int = 0 }

// `gain` is what this join alone would wire, and `route` is the best one that starts with it.
pub data Question { join: Join, gain: Int = 0, route: Route = Route {} }

// A rate counts in sixths of a synapse, so dividing by 1, 2 or 3 questions is exact.
pub const sixths = 6

pub fn Route.length(self) -> Int { 1 + @later.size }

pub spec fn rate_of(route: Route) -> Int {
  route.total * if route.later.is_empty() { 6 } else if route.later.size == 1 { 3 } else { 2 }
}

pub fn Route.rate(self) -> Int {
  claim if @later.size <= 2 { result == rate_of(self) }

  sixths * @total / @length()
}

fn Route.beats(self, other: Route) -> Bool {
  @rate() > other.rate() or (@rate() == other.rate() and @length() < other.length())
}

// The loose cell that this join would give a body to, if there is one.
fn start_of(loose: [Size?], join: Join) -> Size? {
  match (loose[join.a.piece], loose[join.b.piece]) {
    (none, some(cell)) | (some(cell), none) => cell
    else => none
  }
}

// A question between two loose cells, as seen from one of them. Once that one has a body, joining
// it would wire `adds` more synapses.
data Link { join: Join, to: Size, adds: Int }

// Lists the links from each loose cell, in the order of `joins`.
fn find_links(loose: [Size?], stakes: Stakes, joins: [Join]) -> List<List<Link>> {
  proved require stakes.waiting.size == loose.size and stakes.shared.size == loose.size
  proved require joins.all(join => not closes_loop(loose, join))
  claim are_the_links(result, loose, stakes, joins)

  var links = List.filled(loose.size, List<Link>())
  for done, join in joins {
    invariant are_the_links(links, loose, stakes, joins[..done])

    (some(a), some(b)) = (loose[join.a.piece], loose[join.b.piece]) else continue
    links[a].push(Link { join, to: b, adds: stakes.waiting[b] + stakes.between(a, b) })
    links[b].push(Link { join, to: a, adds: stakes.waiting[a] + stakes.between(b, a) })
  }

  links
}

// The best route that reaches `start` and leaves it by `second`, whichever question came first.
fn best_by(stakes: Stakes, start: Size, second: Link, thirds: [Link]) -> Route {
  claim is_best_by(result, stakes, start, second, thirds)

  total_of_two = stakes.waiting[start] + second.adds
  var best = Route { later: [second.join], total: total_of_two }
  for third in thirds {
    if third.to == start or third.join.shares_an_end(second.join) { continue }
    total = total_of_two + third.adds + stakes.between(start, third.to)
    if total * best.length() > best.total * 3 {
      best = Route { later: [second.join, third.join], total }
    }
  }

  best
}

// Of equals, the shortest is kept, and then the earliest.
fn best_after(first: Join, gain: Int, onward: [Route]) -> Route {
  proved require onward.all(route => route.later.size <= 2)
  claim is_best_after(result, first, gain, onward)

  var best = Route { total: gain }
  for route in onward {
    if route.beats(best) and not route.later.any(it => it.shares_an_end(first)) { best = route }
  }

  best
}

// Whether a question has a real route with the right total, or else starts none and has nothing.
pub spec fn has_true_route(
  loose: [Size?],
  joins: [Join],
  synapses: [Synapse],
  question: Question,
) -> Bool {
  (later, total) = (question.route.later, question.route.total)
  start = beyond(loose, none, question.join)
    else return later.is_empty() and total == 0 and question.gain == 0
  cells = reached_by(loose, [question.join] + later) else return false
  later.size <= 2
    and later.all(join => joins.has(join))
    and total == total_for(loose, synapses, cells)
    and question.gain == total_for(loose, synapses, [start])
}

// Whether going on from a question by `later` is no route, or has no higher rate than its own.
pub spec fn is_no_better(
  loose: [Size?],
  joins: [Join],
  synapses: [Synapse],
  question: Question,
  later: [Join],
) -> Bool {
  cells = reached_by(loose, [question.join] + later) else return true
  if later.size <= 2 and later.all(join => joins.has(join)) {
    sixths * total_for(loose, synapses, cells) <= rate_of(question.route) * (1 + later.size)
  } else {
    true
  }
}

pub spec fn has_best_route(
  loose: [Size?],
  joins: [Join],
  synapses: [Synapse],
  question: Question,
) -> Bool {
  opaque
  every later: List<Join> { is_no_better(loose, joins, synapses, question, later) }
}

// The best route by each link from `start`.
fn ways_on(stakes: Stakes, links: [List<Link>], start: Size) -> List<Route> {
  proved require stakes.waiting.size == links.size and stakes.shared.size == links.size
  claim are_ways_on(result, stakes, links, start)

  links[start].map(second => best_by(stakes, start, second, links[second.to]))
}

// Gives each of the open questions its best route, and keeps them in their order.
pub fn look_ahead(loose: [Size?], joins: [Join], synapses: [Synapse]) -> List<Question> {
  proved require joins.all(join => not closes_loop(loose, join))
  claim result.map(it => it.join) == joins
  claim every question in result { has_true_route(loose, joins, synapses, question) }
  claim every question in result {
    if agree_on_ends(joins) { has_best_route(loose, joins, synapses, question) }
  }

  stakes = Stakes(loose, synapses)
  links = find_links(loose, stakes, joins)

  // Hundreds of questions can start at one large cell, so the ways on from each are found once.
  var onward = Map<Size, List<Route>>(), questions = List<Question>()
  for join in joins {
    invariant every cell, ways in onward { are_ways_on(ways, stakes, links, cell) }

    start = start_of(loose, join) else {
      proof starts_no_route(loose, joins, synapses, Question { join })
      questions.push(Question { join })
      continue
    }

    if not onward.has(start) { onward[start] = ways_on(stakes, links, start) }
    gain = stakes.waiting[start]
    question = Question { join, gain, route: best_after(join, gain, onward[start]) }
    proof search_is_right(loose, joins, synapses, stakes, links, start, onward[start], question)
    questions.push(question)
  }

  questions
}
