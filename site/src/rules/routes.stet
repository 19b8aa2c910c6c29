// Where each question leads. A route gives a body to a loose cell, and then goes on by up to two
// more questions, each to a further loose cell.
//
// Nothing here sees the joins that have been made, or their order. `loose` has the root of each
// piece's cell, or none if that has a body.
import ./cells { Join }
import ./stakes { Stakes }
import ./wiring { Synapse }

// `later` has the questions after the first, and `total` is what joining them all would wire.
pub data Route { later: List<Join> = [], total: Int = 0 }

// `gain` is what this join alone would wire, and `route` is the best one that starts with it.
pub data Question { join: Join, gain: Int = 0, route: Route = Route {} }

// A rate counts in sixths of a synapse, so dividing by 1, 2 or 3 questions is exact.
pub const sixths = 6

pub fn Route.length(self) -> Int { 1 + @later.size }
pub fn Route.rate(self) -> Int { sixths * @total / @length() }

fn Route.beats(self, other: Route) -> Bool {
  @rate() > other.rate() or (@rate() == other.rate() and @length() < other.length())
}

// The loose cell that this join would give a body to, if there is one.
fn start_of(loose: [Size?], join: Join) -> Size? {
  match (loose[join.a.piece], loose[join.b.piece]) {
    (none, some(cell)) | (some(cell), none) => cell
    else => none
  }
}

// A question between two loose cells, as seen from one of them. Once that one has a body, joining
// it would wire `adds` more synapses.
data Link { join: Join, to: Size, adds: Int }

// Lists the links from each loose cell, in the order of `joins`.
fn find_links(loose: [Size?], stakes: Stakes, joins: [Join]) -> List<List<Link>> {
  var links = List.filled(loose.size, List<Link>())
  for join in joins {
    (some(a), some(b)) = (loose[join.a.piece], loose[join.b.piece]) else continue
    links[a].push(Link { join, to: b, adds: stakes.waiting[b] + stakes.between(a, b) })
    links[b].push(Link { join, to: a, adds: stakes.waiting[a] + stakes.between(b, a) })
  }

  links
}

// The best route that reaches `start` and leaves it by `second`, whichever question came first.
fn best_by(stakes: Stakes, start: Size, second: Link, thirds: [Link]) -> Route {
  total_of_two = stakes.waiting[start] + second.adds
  var best = Route { later: [second.join], total: total_of_two }
  for third in thirds {
    if third.to == start or third.join.shares_an_end(second.join) { continue }
    total = total_of_two + third.adds + stakes.between(start, third.to)
    if total * best.length() > best.total * 3 {
      best = Route { later: [second.join, third.join], total }
    }
  }

  best
}

// Of equals, the shortest is kept, and then the earliest.
fn best_after(first: Join, gain: Int, onward: [Route]) -> Route {
  var best = Route { total: gain }
  for route in onward {
    if route.beats(best) and not route.later.any(it => it.shares_an_end(first)) { best = route }
  }

  best
}

// Gives each of the open questions its best route, and keeps them in their order.
pub fn look_ahead(loose: [Size?], joins: [Join], synapses: [Synapse]) -> List<Question> {
  stakes = Stakes(loose, synapses)
  links = find_links(loose, stakes, joins)

  // Hundreds of questions can start at one large cell, so the ways on from each are found once.
  var onward = Map<Size, List<Route>>(), questions = List<Question>()
  for join in joins {
    start = start_of(loose, join) else {
      questions.push(Question { join })
      continue
    }

    if not onward.has(start) {
      onward[start] = links[start].map(second => best_by(stakes, start, second, links[second.to]))
    }

    gain = stakes.waiting[start]
    questions.push(Question { join, gain, route: best_after(join, gain, onward[start]) })
  }

  questions
}
