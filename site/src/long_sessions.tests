// Long mixes of verdicts, changes, undos and reloads, with the page compared to the slow model at
// each step.
import random { Rng }
import test_tabs { BrowserTab, css }
import ./model { Row }
import ./notebook { Entry, SpecimenNumber }
import ./rules/cells { Join }
import ./rules/review { Answer }
import ./testing/pages { notebook_on, open_page }
import ./testing/screens { Screen, desktop }
import ./testing/steps {
  leads_to, open_pile, outcome_of, pick_row, pile_sizes, reach_row, shown_question, shown_stake,
  shown_table, shown_wired,
}
import ./tissue/anatomy { neurons }
import ./tissue/specimen { Specimen, generate }

with test_tabs

data Given { join: Join, answer: Answer }

// What the page should know, in plain lists.
data Expected {
  specimen: Specimen,
  // The oldest is first.
  verdicts: List<Given>,
  queue: List<Row> = [],
  // The queue before the last verdict, change or undo, which a reload forgets.
  queue_before: List<Row> = [],
  picked: Join? = none,
}

fn joins_among(verdicts: [Given]) -> List<Join> {
  verdicts.filter(it => it.answer == :join).map(it => it.join)
}

fn Expected.joins(self) -> List<Join> { joins_among(@verdicts) }

fn Expected.requeue(edit self) {
  @queue_before = copy @queue
  @queue = model.queue(@specimen, @joins(), dismissed: @verdicts.map(it => it.join))
}

fn Expected.question(self) -> Row { @queue.first_where(it => it.join == @picked) else @queue[0] }

// Those that were open a moment ago are first.
fn Expected.ruled_out(self) -> List<Join> {
  elsewhere = Set.of(@queue.map(it => it.join) + @verdicts.map(it => it.join))
  were_open = Set.of(@queue_before.map(it => it.join))
  @specimen.candidates.filter(it => not elsewhere.has(it)).sorted_by(it => not were_open.has(it))
}

// The first few rows of a list, its last, and one at random.
fn rows_to_read(size: Int, edit rng: Rng) -> List<Int> {
  if size == 0 { return [] }
  [size - 1, rng.below(size)] + List.filled_by(min(size, 6), i => Int(i))
}

fn expect_figures(tab: BrowserTab, expected: Expected) {
  (specimen, joins) = (expected.specimen, expected.joins())
  shown = shown_table(tab)
  expect shown == model.table(specimen, joins) and shown.sum() == specimen.synapses.size
  expect shown_wired(tab) == model.wired(specimen, joins).with_commas()
  loose = model.labels(specimen, joins).count(label => label >= model.body_count)
  expect tab.texts(css("#loose b")) == [loose.with_commas()]
  expect pile_sizes(tab)
    == [expected.queue.size, expected.ruled_out().size, expected.verdicts.size].map(
      it => it.with_commas()
    )
}

fn expect_question(tab: BrowserTab, expected: Expected) {
  (specimen, joins) = (expected.specimen, expected.joins())
  Row { join, gain, route, total } = expected.question()
  title = model.title(specimen, joins, join)
  (cell, piece) = title.cut_text(" + ")
  expect shown_question(tab) == "Does {piece else ""} continue {cell}?"
  expect tab.texts(css("#stake b"))
    == if gain == 0 { [] } else { [gain.with_noun("synapse", "synapses")] }

  (_, promise) = shown_stake(tab).cut_text(" With ")
  more = if route.size == 2 { "1 more join" } else { "2 more joins" }
  expect promise
    == if route.size == 1 {
      none
    } else {
      some("{more}, it could wire {total.with_commas()} in all.")
    }

  expect leads_to(tab) == route[1..].map(it => model.title(specimen, joins, it))
  expect total == model.wired(specimen, joins + route) - model.wired(specimen, joins)

  (a, b) = (specimen.ends[join.a.id], specimen.ends[join.b.id])
  alike = min(a.radius, b.radius) / max(a.radius, b.radius) * 100.0
  gap = specimen.nodes[a.node].position.distance_to(specimen.nodes[b.node].position)
  expect tab.texts(css(".reading"))[1..]
    == ["{alike.to_fixed(0)}% alike", "{gap.to_fixed(1)} µm gap"]

  rivals = expected.queue
    .filter(
      it => it.join != join and [it.join.a, it.join.b].any(end => end == join.a or end == join.b)
    )
    .map(it => model.title(specimen, joins, it.join))
  expect tab.texts(css(".rivals button"))
    == rivals.map(it => if it == title { "By another end" } else { "{it}" })
}

fn expect_preview(tab: BrowserTab, expected: Expected) {
  now = model.table(expected.specimen, expected.joins())
  var changes = List<(Text, Int)>()
  for i, count in model.table(expected.specimen, expected.joins() + [expected.question().join]) {
    (from, to, added) = (i / 17, i % 17, count - now[i])
    if max(from, to) == model.body_count or added == 0 { continue }
    outcome = if now[i] == 0 { "new" } else { "to {count}" }
    changes.push(("{neurons[from].name} → {neurons[to].name} +{added} {outcome}", added))
  }

  expect tab.texts(css(".changes li")) == changes.sorted_by(it => -it.1).map(it => it.0)
  expect tab.count(css(".changing")) == changes.size and tab.count(css(".proposed")) == changes.size
}

fn movement(queue_before: [Row], now: Row) -> List<Text> {
  if queue_before.is_empty() { return [] }
  before = queue_before.first_where(it => it.join == now.join) else return ["back"]
  change = now.total * before.route.size - before.total * now.route.size
  size = change.abs().ceil_div(before.route.size * now.route.size)
  if change > 0 { ["▲ {size}"] } else if change < 0 { ["▼ {size}"] } else { [] }
}

fn expect_queue(tab: BrowserTab, expected: Expected, edit rng: Rng) {
  open_pile(tab, :queue)
  for index in rows_to_read(expected.queue.size, edit rng) {
    question = expected.queue[index]
    at = reach_row(tab, :queue, index + 1)
    expect tab.texts(css("{at} .title, {at} .gain"))
      == [model.title(expected.specimen, expected.joins(), question.join), question.figure()]
    expect tab.texts(css("{at} .moved")) == movement(expected.queue_before, question)
  }
}

fn expect_ruled_out(tab: BrowserTab, expected: Expected, edit rng: Rng) {
  (specimen, joins, ruled_out) = (expected.specimen, expected.joins(), expected.ruled_out())
  open_pile(tab, :ruled_out)
  for index in rows_to_read(ruled_out.size, edit rng) {
    at = reach_row(tab, :ruled_out, index + 1)
    expect tab.texts(css("{at} .title, {at} small")) == [
      model.full_title(specimen, joins, ruled_out[index]),
      model.reason_against(specimen, joins, ruled_out[index]),
    ]
  }
}

fn expect_verdicts(tab: BrowserTab, expected: Expected, edit rng: Rng) {
  open_pile(tab, :verdicts)
  for age in rows_to_read(expected.verdicts.size, edit rng) {
    index = expected.verdicts.size - 1 - age
    Given { join, answer } = expected.verdicts[index]
    at = reach_row(tab, :verdicts, age + 1)
    expect tab.texts(css("{at} .title, {at} .outcome")) == [
      model.verdict_title(expected.specimen, joins_among(expected.verdicts[..index]), join),
      outcome_of(answer),
    ]
  }
}

type Step = answer(Answer) | pick_high | pick_anywhere | undo_last | undo_old | change_old | reload

// A round has every kind of step, and gives more verdicts than it takes back.
const round: List<Step> = [
  :answer(:join), :answer(:join), :answer(:join), :answer(:join), :answer(:reject),
  :answer(:unsure), :pick_high, :pick_anywhere, :undo_last, :undo_old, :undo_old, :change_old,
  :change_old, :reload,
]

table key_for(answer: Answer) -> Str {
  :join   => "j"
  :reject => "r"
  :unsure => "n"
}

// Half of these are among the oldest few, which the most has been built on or ruled out since.
fn change_old(tab: BrowserTab, edit expected: Expected, edit rng: Rng) {
  count = expected.verdicts.size
  index = rng.below(if rng.chance(0.5) { min(count, 80) } else { count })
  given = copy expected.verdicts[index]
  answer = Answer.all.filter(it => it != given.answer)[rng.below(2)]
  open_pile(tab, :verdicts)
  tab.click(css("{reach_row(tab, :verdicts, count - index)} .answer"))
  tab.click(css("[role=menuitemradio]:nth-of-type({Int(answer) + 1})"))

  is_refused =
    answer == :join and not model.can_become_join(expected.specimen, expected.joins(), given.join)
  expect tab.has_text(css(".news"), if is_refused { "Can’t change to Join" } else { "Changed to" })
  if is_refused { return }
  expected.verdicts[index].answer = answer
  expected.picked = none
  expected.requeue()
}

fn take_step(tab: BrowserTab, edit expected: Expected, step: Step, edit rng: Rng) {
  match step {
    :answer(answer) => {
      tab.press(key_for(answer))
      expected.verdicts.push(Given { join: expected.question().join, answer })
      expected.picked = none
      expected.requeue()
    }
    :pick_high | :pick_anywhere => {
      index = rng.below(if step == :pick_high { 12 } else { expected.queue.size })
      open_pile(tab, :queue)
      pick_row(tab, index + 1)
      expected.picked = expected.queue[index].join
    }
    :undo_last => {
      tab.press("u")
      last = expected.verdicts.pop() else return
      expected.picked = last.join
      expected.requeue()
    }
    :undo_old => {
      if expected.verdicts.is_empty() { return }
      age = rng.below(expected.verdicts.size)
      open_pile(tab, :verdicts)
      tab.click(css("{reach_row(tab, :verdicts, age + 1)} [aria-label^=Undo]"))
      expected.picked = expected.verdicts.remove(expected.verdicts.size - 1 - age).join
      expected.requeue()
    }
    :change_old => if not expected.verdicts.is_empty() { change_old(tab, edit expected, edit rng) }
    :reload => {
      tab.reload()
      (expected.picked, expected.queue_before) = (none, [])
    }
  }
}

fn entries_for(verdicts: [Given]) -> List<Entry> {
  verdicts.map(it => Entry { a: it.join.a.id, b: it.join.b.id, answer: it.answer })
}

fn proofread(number: SpecimenNumber, take earlier: List<Given>, rounds: Int) {
  var expected = Expected { specimen: generate(number), verdicts: earlier }
  expected.requeue()
  var rng = random.new(number)
  tab = open_page(
    screen: Screen { ..desktop, is_still: true },
    saved: notebook_on(number, entries_for(expected.verdicts)),
  )
  for _ in 0..rounds {
    for step in rng.sample(round, round.size) {
      take_step(tab, edit expected, step, edit rng)
      expect_figures(tab, expected)
      expect_question(tab, expected)
      expect_preview(tab, expected)
      expect_queue(tab, expected, edit rng)
      expect_ruled_out(tab, expected, edit rng)
      expect_verdicts(tab, expected, edit rng)
      expect tab.stored(:unsent, "notebook") == notebook_on(number, entries_for(expected.verdicts))
    }
  }
}

test "a long session on the first specimen follows the model" {
  set_time_limit(10m)
  proofread(4, [], 6)
}

// By now many loose pieces are joined to each other, so an undo can set a whole branch loose.
test "a long session on a half mended specimen follows the model" {
  set_time_limit(10m)
  specimen = generate(7)
  dismissed = specimen.candidates[..80].map(join => Given {
    join,
    answer: if join.a.id % 2 == 0 { :reject } else { :unsure },
  })

  joined = specimen.candidates[80..1500].filter(join => specimen.is_true(join))
  proofread(7, dismissed + joined.map(join => Given { join, answer: :join }), 3)
}
