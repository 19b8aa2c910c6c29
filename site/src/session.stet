// The page's state. Only the specimen and the verdicts are kept, and every figure follows from
// them.
import storage
import ./history { find_ruled_out }
import ./names { names_of }
import ./news
import ./notebook { Entry, Notebook, SpecimenNumber, entries_of, restore }
import ./rules/cells { Join }
import ./rules/connections { CellPair, list_connections }
import ./rules/queue { rank, rivals_of }
import ./rules/review { Answer, Review }
import ./rules/routes { Question }
import ./rules/wiring { count_wired, tally }
import ./tissue/anatomy { neurons }
import ./tissue/specimen { generate }

// The first version saved here. That's only read now, and stands in until the first save below.
live first_notebook = storage.slot("notebook", Notebook {}, on.outside_change: load())

// In any other area, a browser that's killed can lose the last minute's verdicts.
live notebook = storage.slot(
  "notebook",
  @first_notebook.value,
  area: :unsent,
  shows_notice: false,
  on.outside_change: load(),
)

pub live is_unsaved = @notebook.has_failed

// Stet's own notice would cover the answers, and doesn't come back once it's dismissed.
pub live warning: Text? = if @is_unsaved {
  news.unsaved
} else if @notebook.is_unreadable or (@notebook.found is none and @first_notebook.is_unreadable) {
  news.unreadable
} else {
  none
}

// After a crash, the page opens with an older notebook. Stet puts the newest back a moment later.
pub var is_opening = true

task finish_opening {
  // Stet doesn't say when it has found nothing to put back, but a read of any file waits until it
  // has looked. test/slow_opening.py checks that.
  _ = await Storage.get_file("notebook")
  @is_opening = false
}

// A save while the page opens would write the older notebook over the newest.
pub fn may_save() -> Bool {
  if @is_opening { @latest_news = news.too_early }
  not @is_opening
}

pub var specimen_number = @notebook.value.open
pub var specimen = generate(@specimen_number)
pub var review = saved_review()

// A question that the researcher has picked, to answer before the top one.
var chosen: Join? = none

// A connection that's being looked at. The question waits meanwhile, and can't be answered.
pub var inspected: CellPair? = none

// The verdict that was just changed in Verdicts, while the researcher is still at work there.
pub var revised: Join? = none
pub live is_revising = @revised is not none

// Each question's rate before the last verdict, for showing how the queue has changed.
pub var rates_before: Map<Join, Int>? = none

// What the last verdict did, in words.
pub var latest_news = ""

pub live questions = rank(@review, @specimen.candidates, @specimen.synapses)

pub live current: Question? =
  @questions.first_where(it => it.join == @chosen) else @questions.first()

pub live rivals: List<Join> = if @current is some(question) {
  rivals_of(question.join, @questions)
} else {
  []
}

// Those that the last verdict ruled out are first.
pub live ruled_out =
  find_ruled_out(@review, @specimen.candidates).sorted_by(it => @rates_before?.has(it.join) != true)

pub live counts = tally(@review.cells, @specimen.synapses)
pub live wired = count_wired(@review.cells, @specimen.synapses)
pub live loose_pieces = @review.cells.roots.count(root => root >= neurons.size)

pub live counts_if_joined = {
  var trial = copy @review
  if @inspected is none and @current is some(question) { trial.decide(question.join, :join) }
  tally(trial.cells, @specimen.synapses)
}

pub live connections = list_connections(@counts, @counts_if_joined)

pub fn inspect(pair: CellPair?) {
  @inspected = pair
  stop_revising()
}

pub fn stop_revising() { @revised = none }

// With none, this goes to the top of the queue.
pub fn choose(join: Join?) {
  @chosen = join
  inspect(none)
}

pub fn decide(answer: Answer) {
  if @inspected is not none { return }
  join = copy (@current?.join else return)
  if not catch_up(it => it.is_open(join)) { return }
  (cell, piece) = names_of(@review.cells, join)
  effect = amend(it => it.decide(join, answer))
  choose(none)
  @latest_news = news.of_verdict(answer, cell, piece, effect)
}

// Takes back any verdict, and asks its question again.
pub fn undo(join: Join) {
  answer = copy (@review.verdicts.get(join) else return)
  if not catch_up(it => it.verdicts.get(join) == answer) { return }
  effect = amend(it => it.undo(join))
  choose(join)
  @latest_news = news.of_undoing(answer, @review.is_open(join), effect)
}

pub fn undo_last() {
  if @review.verdicts.keys().last() is some(join) { undo(join) }
}

// Gives any verdict another answer, where it stands.
pub fn change_answer(join: Join, answer: Answer) {
  before = copy (@review.verdicts.get(join) else return)
  if answer == before or not catch_up(it => it.verdicts.get(join) == before) { return }
  if @review.obstacle_to(join, answer) is some(obstacle) {
    @latest_news = news.of_refusal(obstacle)
    return
  }

  effect = amend(it => it.change(join, answer))
  choose(none)
  @revised = join
  @latest_news = news.of_change(before, answer, effect)
}

// A click can come before word of another tab's save, which saving would then write over. This
// takes in any such save, and returns whether what was clicked can go ahead.
fn catch_up(applies_to: fn(Review) -> Bool) -> Bool {
  if not may_save() { return false }
  shown = copy @specimen_number
  @notebook.read_again()
  if @specimen_number == shown and applies_to(@review) { return true }
  @latest_news = news.overtaken
  false
}

// Changes the verdicts, saves them, and measures what that did.
fn amend(change: fn(edit Review)) -> news.Effect {
  (wired_before, ruled_out_before) = (@wired, @ruled_out.size)
  @rates_before = Map.of(@questions, it => (it.join, it.route.rate()))
  change(edit @review)
  save()
  news.Effect {
    synapses: (@wired - wired_before).abs(),
    questions: (@ruled_out.size - ruled_out_before).abs(),
  }
}

pub fn open(number: SpecimenNumber) {
  if not may_save() { return }
  @notebook.change(it => it.open = number)
  load()
}

pub fn start_over(number: SpecimenNumber, agreed: [Entry]) {
  @notebook.change(it => it.erase(number, agreed))
  load()
  spared = @notebook.value.entries_for(number).size
  if spared > 0 { @latest_news = news.of_sparing(spared) }
}

fn save() {
  (number, entries) = (@specimen_number, entries_of(@review))
  @notebook.change(it => it.keep(number, entries))
}

// This also runs when another tab saves, so that neither writes over the other's verdicts.
fn load() {
  if @notebook.value.open != @specimen_number {
    @specimen_number = @notebook.value.open
    @specimen = generate(@specimen_number)
  }

  @review = saved_review()
  choose(none)
  @rates_before = none
  @latest_news = ""
}

pub fn saved_entries() -> List<Entry> { @notebook.value.entries_for(@specimen_number).list() }

fn saved_review() -> Review { restore(@specimen, saved_entries()) }
