// The page's state, and the actions that change it. Only the specimen and the verdicts are kept,
// and every figure follows from them.
import ./history { find_ruled_out }
import ./holding
import ./names { names_of }
import ./news
import ./notebook { Entry, SpecimenNumber, entries_of, restore }
import ./rules/cells { Join }
import ./rules/connections { CellPair, list_connections }
import ./rules/queue { rank, rivals_of }
import ./rules/review { Answer, Review }
import ./rules/routes { Question }
import ./rules/wiring { count_wired, tally }
import ./saving { saved_notebook }
import ./tissue/anatomy { neurons }
import ./tissue/specimen { generate }

pub live saved = saved_notebook(on.outside_change: load())

pub var specimen_number = @saved.open_specimen
pub var specimen = generate(@specimen_number)
pub var review = saved_review()

// A question that the researcher has picked, to answer before the top one.
var chosen: Join? = none

// A connection that's being looked at. The question waits meanwhile, and can't be answered.
pub var inspected: CellPair? = none

// Each question's rate before the last verdict, for showing how the queue has changed.
pub var rates_before: Map<Join, Int>? = none

// What the last verdict did, in words.
pub var latest_news = ""

pub live questions = rank(@review, @specimen.candidates, @specimen.synapses)

pub live current: Question? =
  @questions.first_where(it => it.join == @chosen) else @questions.first()

pub live rivals: List<Join> = if @current is some(question) {
  rivals_of(question.join, @questions)
} else {
  []
}

// Those that the last verdict ruled out are first.
pub live ruled_out =
  find_ruled_out(@review, @specimen.candidates).sorted_by(it => @rates_before?.has(it.join) != true)

pub live counts = tally(@review.cells, @specimen.synapses)
pub live wired = count_wired(@review.cells, @specimen.synapses)
pub live loose_pieces = @review.cells.roots.count(root => root >= neurons.size)

pub live counts_if_joined = {
  var trial = copy @review
  if @inspected is none and @current is some(question) { trial.decide(question.join, :join) }
  tally(trial.cells, @specimen.synapses)
}

pub live connections = list_connections(@counts, @counts_if_joined)

pub fn inspect(pair: CellPair?) {
  @inspected = pair
  holding.release()
}

pub fn choose(join: Join?) {
  show_question(join)
  holding.release()
}

// With none, this goes to the top of the queue.
fn show_question(join: Join?) {
  @chosen = join
  @inspected = none
}

// What an action is about to save. `amend` undoes or changes a verdict that has this answer.
type Intent = decide(Join) | amend(Join, Answer) | open_specimen | start_over

// Every action that saves starts here. If the save mustn't happen, this says why in the news, and
// returns false.
fn begin_save(intent: Intent) -> Bool {
  // A save while the page opens would write an older notebook over the newest.
  if not @saved.has_opened() {
    @latest_news = news.too_early
    return false
  }

  still_applies = match intent {
    // These write the specimen's whole list of verdicts, so they first take in another tab's.
    :decide(join) => catch_up() and @review.is_open(join)
    :amend(join, answer) => catch_up() and @review.verdicts.get(join) == answer

    // These leave another tab's verdicts as they are, so they take nothing in until they've saved.
    :open_specimen | :start_over => true
  }

  if not still_applies { @latest_news = news.overtaken }
  still_applies
}

// A click can come before word of another tab's save. This loads any such save, and returns whether
// the same specimen is still open.
fn catch_up() -> Bool {
  shown = copy @specimen_number
  @saved.read_again()
  @specimen_number == shown
}

pub fn decide(answer: Answer) {
  if @inspected is not none { return }
  join = copy (@current?.join else return)
  if not begin_save(:decide(join)) { return }
  (cell, piece) = names_of(@review.cells, join)
  effect = apply(it => it.decide(join, answer))
  choose(none)
  @latest_news = news.of_verdict(answer, cell, piece, effect)
}

// Takes back any verdict, and asks its question again.
pub fn undo(join: Join) {
  answer = copy (@review.verdicts.get(join) else return)
  if not begin_save(:amend(join, answer)) { return }
  effect = apply(it => it.undo(join))
  choose(join)
  @latest_news = news.of_undoing(answer, @review.is_open(join), effect)
}

pub fn undo_last() {
  if @review.verdicts.keys().last() is some(join) { undo(join) }
}

// Gives any verdict another answer, where it stands.
pub fn change_answer(join: Join, answer: Answer) {
  before = copy (@review.verdicts.get(join) else return)
  if answer == before or not begin_save(:amend(join, before)) { return }
  if @review.obstacle_to(join, answer) is some(obstacle) {
    @latest_news = news.of_refusal(obstacle)
    return
  }

  effect = apply(it => it.change(join, answer))
  show_question(none)
  holding.hold(join)
  @latest_news = news.of_change(before, answer, effect)
}

// Changes the verdicts, saves them, and measures what that did.
fn apply(change: fn(edit Review)) -> news.Effect {
  (wired_before, ruled_out_before) = (@wired, @ruled_out.size)
  @rates_before = Map.of(@questions, it => (it.join, it.route.rate()))
  change(edit @review)
  @saved.keep(@specimen_number, entries_of(@review))
  news.Effect {
    synapses: (@wired - wired_before).abs(),
    questions: (@ruled_out.size - ruled_out_before).abs(),
  }
}

pub fn open(number: SpecimenNumber) {
  if not begin_save(:open_specimen) { return }
  @saved.set_open(number)
  load()
}

// What Start over asks about. Another tab may give verdicts, or open a different specimen, before
// the researcher has answered.
pub data Erasure { specimen: SpecimenNumber, entries: List<Entry> }

// Returns none if the page can't start over yet, and so shouldn't ask.
pub fn begin_start_over() -> Erasure? {
  if not begin_save(:start_over) { return none }
  Erasure { specimen: @specimen_number, entries: @saved.entries_for(@specimen_number) }
}

pub fn finish_start_over(agreed: Erasure) {
  @saved.erase(agreed.specimen, agreed.entries)
  load()
  spared = @saved.entries_for(agreed.specimen).size
  if spared > 0 { @latest_news = news.of_sparing(spared) }
}

// This also runs when another tab saves, so that neither writes over the other's verdicts.
fn load() {
  if @saved.open_specimen != @specimen_number {
    @specimen_number = @saved.open_specimen
    @specimen = generate(@specimen_number)
  }

  @review = saved_review()
  choose(none)
  @rates_before = none
  @latest_news = ""
}

fn saved_review() -> Review { restore(@specimen, @saved.entries_for(@specimen_number)) }
