// Whatever goes wrong with the browser's storage, the page mustn't look as if all were saved.
import json
import random
import test_tabs { BrowserTab, TabStorageArea, css, open_tab, role, wait }
import ../notebook { Notebook }
import ../testing/pages { open_page, open_verdicts_after, saved_by_first_version }
import ../testing/screens { Screen, phone, screens, tablet }
import ../testing/steps { change_in_place, open_pile, outcomes, row_of, shown_wired, verdict_count }
import ../testing/warnings { expect_saved_or_warned, warnings_in_sight }
import ../tissue/specimen { first_specimen }

with test_tabs

test "the page warns for as long as verdicts aren't being saved" {
  set_time_limit(120s)
  tab = open_tab("/")
  tab.set_storage_full(true)
  tab.press("j")
  if tab.is_visible("Dismiss") { tab.click("Dismiss") }
  tab.click("Join")
  expect tab.count(role(:alert)) == 1 and tab.has_text(role(:alert), "saved")
  tab.set_storage_full(false)
  tab.click("Join")
  expect tab.count(role(:alert)) == 0
}

test "saved text that can't be read is reported, and isn't thrown away" {
  set_time_limit(120s)
  damaged = saved_by_first_version.replace("unsure", "unsur")
  for (area, kept_under) in [(TabStorageArea.local, "notebook"), (:unsent, "notebook.unread")] {
    tab = open_page(saved: damaged, area: area)
    expect tab.count(role(:alert)) == 1 and tab.has_text(role(:alert), "can’t be read")
    tab.click("Join")
    expect tab.count(role(:alert)) == 0 and tab.stored(area, kept_under) == damaged
    tab.close()
  }
}

test "a change that isn't saved gets a warning in sight of its row, until a save works" {
  set_time_limit(120s)
  for screen in [phone, tablet] {
    tab = open_verdicts_after("jjj", screen: screen)
    tab.set_storage_full(true)
    screen.scroll(tab, 0.0)
    change_in_place(tab, "KC3 + piece 1318", "Reject", screen)
    (row, warnings) =
      (tab.bounding_box(css(row_of("KC3 + piece 1318"))), warnings_in_sight(tab, screen))
    expect warnings.size == 1 and not warnings[0].overlaps(row) and screen.shows_whole(row)
    expect tab.count(role(:alert)) == 1

    tab.set_storage_full(false)
    change_in_place(tab, "KC3 + piece 1318", "Not sure", screen)
    expect tab.count(css(".alert")) == 0
    tab.reload()
    open_pile(tab, :verdicts)
    expect outcomes(tab) == ["Joined", "Not sure", "Joined"] and shown_wired(tab) == "576"
  }
}

test "at any size, a verdict or an undo that isn't saved gets a warning in sight" {
  set_time_limit(5m)
  screen = screens[each(0..screens.size)]
  tab = open_verdicts_after("", screen: screen)

  // These come between the taps on Verdicts and on Undo, which might otherwise make a double tap.
  for key in ["r", "j", "j"] { tab.press(key) }
  tab.set_storage_full(true)

  // A later join has ruled this question out, so the one on show stays and the page doesn't scroll.
  screen.press(tab, "Undo KC1 + piece 1057")
  wait(100ms)
  expect verdict_count(tab) == "2"
  expect expect_saved_or_warned(tab, screen).size == 1
  for key in ["j", "r", "n", "u"] {
    screen.scroll(tab, 0.0)
    tab.press(key)
    wait(100ms)
    expect expect_saved_or_warned(tab, screen).size == 1
  }
}

test "on a phone held sideways, the warning makes way for a row at the top of the screen" {
  set_time_limit(120s)
  screen = Screen { width: 667, height: 375 }
  tab = open_verdicts_after("jjj", screen: screen)
  tab.set_storage_full(true)
  screen.scroll(tab, 0.0)
  change_in_place(tab, "PN2 + piece 814", "Reject", screen)
  (row, warnings) =
    (tab.bounding_box(css(row_of("PN2 + piece 814"))), warnings_in_sight(tab, screen))
  expect row.y < 50.0 and warnings.size == 1 and not warnings[0].overlaps(row)
}

fn saved_text(tab: BrowserTab) -> Text { tab.stored(:unsent, "notebook") else "\{}" }

fn shows_what_is_saved(tab: BrowserTab) -> Bool {
  saved = json.try_decode<Notebook>(saved_text(tab)) else return false
  verdict_count(tab) == "{saved.entries_for(first_specimen).size}"
}

type Step =
  | verdict
  | undo
  | fill_storage
  | free_storage
  | dismiss
  | other_tab_erases
  | cut_short
  | reload

const round: List<Step> = [:verdict, :verdict, :verdict, :dismiss] + Step.all

fn take_step(tab: BrowserTab, step: Step) {
  match step {
    :verdict => tab.press("r")
    :undo => tab.press("u")
    :fill_storage => tab.set_storage_full(true)
    :free_storage => tab.set_storage_full(false)
    // The warning has no such button, but Stet's own notice does.
    :dismiss => if tab.is_visible("Dismiss") { tab.click("Dismiss") }
    :other_tab_erases => tab.store(:unsent, "notebook", json.encode(Notebook {}))
    :cut_short => tab.store(:unsent, "notebook", saved_text(tab).first_bytes(20))
    :reload => tab.reload()
  }
}

test "the page shows as many verdicts as are saved, or else a warning" {
  set_time_limit(5m)
  tab = open_tab("/")
  var rng = random.new(1), warnings = 0
  for _ in 0..5 {
    for step in rng.sample(round, round.size) {
      take_step(tab, step)
      if not shows_what_is_saved(tab) {
        expect tab.count(role(:alert)) == 1
        warnings += 1
      }
    }
  }

  expect warnings >= 5
}
