// The sentences that say what was just done to the verdicts, and what's wrong with saving.
import ./names { label_of, reason_for }
import ./rules/cells { Obstacle }
import ./rules/review { Answer }

// How many synapses were wired or came loose, and how many other questions left or returned.
pub data Effect { synapses: Int, questions: Int }

pub const overtaken = "Another tab got there first, so that changed nothing."

pub const too_early = "The page was still opening, so that changed nothing."

pub const unsaved = "Your latest changes aren’t saved, and will be lost when this tab closes. The browser’s storage may be full or turned off."

pub const unreadable = "What this browser saved can’t be read, so your earlier verdicts may be missing. The damaged text is still in its storage."

pub fn of_verdict(answer: Answer, cell: Str, piece: Str, effect: Effect) -> Text {
  match answer {
    :join => "Joined {piece} to {cell}: {effect.describe("wired", "ruled out")}."
    :reject => "Kept {piece} apart from {cell}."
    :unsure => "Set aside {piece} and {cell}."
  }
}

pub fn of_undoing(answer: Answer, is_open_again: Bool, effect: Effect) -> Text {
  if answer == :join {
    return "Undid the join: {effect.describe("loose again", "back")}."
  }

  if is_open_again { return "Undid the verdict, and the question is open again." }
  "Undid the verdict, but a later join rules that question out."
}

pub fn of_change(before: Answer, answer: Answer, effect: Effect) -> Text {
  changed = "Changed to {label_of(answer)}"
  if answer == :join { return "{changed}: {effect.describe("wired", "ruled out")}." }
  if before == :join {
    return "{changed}: {effect.describe("loose again", "back")}."
  }

  "{changed}."
}

pub fn of_refusal(obstacle: Obstacle) -> Text {
  "Can’t change to Join: {reason_for(obstacle).lower_ascii()}."
}

pub fn of_sparing(count: Int) -> Text {
  "Erased those verdicts, but kept {count} that another tab has given since."
}

fn Effect.describe(self, synapse_fate: Str, question_fate: Str) -> Text {
  synapses = "{@synapses.with_noun("synapse", "synapses")} {synapse_fate}"
  if @questions == 0 { return synapses }
  "{synapses}, {@questions.with_noun("other question", "other questions")} {question_fate}"
}

expect of_verdict(:join, "LN", "piece 20", Effect { synapses: 1, questions: 0 })
  == "Joined piece 20 to LN: 1 synapse wired."

expect of_change(:reject, :join, Effect { synapses: 1, questions: 1 })
  == "Changed to Join: 1 synapse wired, 1 other question ruled out."

expect of_change(:join, :unsure, Effect { synapses: 0, questions: 0 })
  == "Changed to Not sure: 0 synapses loose again."
