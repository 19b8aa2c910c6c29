// What's saved in the browser. A specimen is grown again from its number, so only verdicts are
// kept.
import json { Json }
import ./rules/cells { Join }
import ./rules/review { Answer, Review, Verdict }
import ./tissue/anatomy { neurons }
import ./tissue/specimen { Specimen, first_specimen }

pub type SpecimenNumber = Int where 1 <= it <= 9999, "Choose a number from 1 to 9999."

// `a` and `b` are the numbers of the two ends.
pub data Entry { a: Int, b: Int, answer: Answer }
pub Entry is Json

pub data Notebook { open: SpecimenNumber = first_specimen, entries: Map<Int, List<Entry>> = Map() }
pub Notebook is Json

pub fn Notebook.keep(edit self, number: Int, entries: [Entry]) {
  claim @entries.get(number) == entries and @open == old @open
  claim every other: Int {
    other == number or @entries.get(other) == (old @entries).get(other)
  }

  @entries[number] = entries.list()
}

pub fn Notebook.entries_for(self, number: Int) -> [Entry] { @entries.get(number) else [] }

// `agreed` has the verdicts that the researcher was asked about. Another tab may have added more.
pub fn Notebook.erase(edit self, number: Int, agreed: [Entry]) {
  claim @entries.get(number)
    == ((old @entries).get(number) else []).filter(it => not agreed.has(it))
  claim @open == old @open
  claim every other: Int {
    other == number or @entries.get(other) == (old @entries).get(other)
  }

  spared = @entries_for(number).filter(it => not agreed.has(it))
  @keep(number, spared)
}

pub fn entries_of(review: Review) -> List<Entry> {
  review.verdicts.map((join, answer) => Entry { a: join.a.id, b: join.b.id, answer })
}

// Saved text can be edited by hand. Each entry is decided afresh, so one that isn't a candidate,
// or that would break a rule, is left out.
pub fn restore(specimen: Specimen, entries: [Entry]) -> Review {
  // Whatever was saved, no verdict is made up.
  claim every kept in result.verdicts.entry_list() {
    specimen.candidates.has(kept.key) and entries.any(entry => records(entry, kept))
  }

  Review.replay(specimen.piece_count, neurons.size, look_up(specimen.candidates, entries))
}

spec fn records(entry: Entry, verdict: Verdict) -> Bool {
  entry.a == verdict.key.a.id and entry.b == verdict.key.b.id and entry.answer == verdict.value
}

spec fn is_named(entry: Entry, candidates: [Join]) -> Bool {
  any join in candidates { entry.a == join.a.id and entry.b == join.b.id }
}

// The verdicts that these entries stand for, leaving out any that names no candidate.
fn look_up(candidates: [Join], entries: [Entry]) -> List<Verdict> {
  claim every found in result {
    candidates.has(found.key) and entries.any(entry => records(entry, found))
  }

  claim if entries.all(entry => is_named(entry, candidates)) {
    result.size == entries.size and every i, found in result { records(entries[i], found) }
  }

  by_ends = Map.of(candidates, join => ((Int(join.a.id), Int(join.b.id)), join))
  var verdicts = List<Verdict>()
  for entry in entries {
    if by_ends.get((entry.a, entry.b)) is some(join) {
      verdicts.push(Verdict { key: join, value: entry.answer })
    }
  }

  verdicts
}

// A reload gives back every verdict, with its answer and in its order, and so the same cells.
pub proof fn reload_keeps_verdicts(specimen: Specimen, before: Review) {
  require before.cells.roots.size == specimen.piece_count
    and before.cells.body_count == neurons.size
  require every join, _ in before.verdicts { specimen.candidates.has(join) }
  require specimen.candidates.all_distinct(join => (join.a.id, join.b.id))
  claim if entries_of(before) returns saved and restore(specimen, saved) returns after {
    after.verdicts.entry_list() == before.verdicts.entry_list()
      and after.cells.joins == before.cells.joins
      and after.cells.roots == before.cells.roots
  }
}

// Nothing is lost in the text that the browser keeps, either.
pub proof fn text_reads_back(notebook: Notebook) {
  claim json.try_decode<Notebook>(json.encode(notebook)) == notebook
}
