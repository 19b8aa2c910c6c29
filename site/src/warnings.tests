// Whatever goes wrong with the browser's storage, the page mustn't look as if all were saved.
import json
import random
import test_tabs { BrowserTab, open_tab, role }
import ./notebook { Notebook }
import ./testing/steps { verdict_count }
import ./tissue/specimen { first_specimen }

with test_tabs

fn saved_text(tab: BrowserTab) -> Text { tab.stored(:unsent, "notebook") else "\{}" }

fn shows_what_is_saved(tab: BrowserTab) -> Bool {
  saved = json.try_decode<Notebook>(saved_text(tab)) else return false
  verdict_count(tab) == "{saved.entries_for(first_specimen).size}"
}

type Step =
  | verdict
  | undo
  | fill_storage
  | free_storage
  | dismiss
  | other_tab_erases
  | cut_short
  | reload

const round: List<Step> = [:verdict, :verdict, :verdict, :dismiss] + Step.all

fn take_step(tab: BrowserTab, step: Step) {
  match step {
    :verdict => tab.press("r")
    :undo => tab.press("u")
    :fill_storage => tab.set_storage_full(true)
    :free_storage => tab.set_storage_full(false)
    // The warning has no such button, but Stet's own notice does.
    :dismiss => if tab.is_visible("Dismiss") { tab.click("Dismiss") }
    :other_tab_erases => tab.store(:unsent, "notebook", json.encode(Notebook {}))
    :cut_short => tab.store(:unsent, "notebook", saved_text(tab).first_bytes(20))
    :reload => tab.reload()
  }
}

test "the page shows as many verdicts as are saved, or else a warning" {
  set_time_limit(5m)
  tab = open_tab("/")
  var rng = random.new(1), warnings = 0
  for _ in 0..5 {
    for step in rng.sample(round, round.size) {
      take_step(tab, step)
      if not shows_what_is_saved(tab) {
        expect tab.count(role(:alert)) == 1
        warnings += 1
      }
    }
  }

  expect warnings >= 5
}
