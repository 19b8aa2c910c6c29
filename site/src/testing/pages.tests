// Ways to open the page for a test. All of them go through `open_page`.
import json
import test_tabs { BrowserTab, TabStorageArea, open_blank_tab }
import ./screens { Screen, desktop }
import ./steps { open_pile }
import ../notebook { Entry, Notebook, SpecimenNumber }
import ../rules/cells { Join }
import ../rules/review { Answer }
import ../tissue/specimen { first_specimen }

// Each size of screen has a browser of its own, so a test can try several from a fresh start.
pub fn open_page(
  screen: Screen = desktop,
  saved: Str? = none,
  area: TabStorageArea = :unsent,
) -> BrowserTab {
  tab = open_blank_tab(browser: "{screen.width} by {screen.height}")
  if screen.is_touch { tab.add_touch_screen() }
  if screen.is_still { tab.set_reduced_motion(true) }
  tab.resize(screen.width, screen.height)
  tab.visit("/")

  // Only a page that's open can find the keys of :unsent.
  if saved is some(text) {
    tab.store(area, "notebook", text, is_heard: false)
    tab.reload()
  }

  tab
}

// The text of a notebook that's open at this specimen, and has these verdicts on it.
pub fn notebook_on(number: SpecimenNumber, entries: [Entry] = []) -> Text {
  var notebook = Notebook { open: number }
  notebook.entries[number] = entries.list()
  json.encode(notebook)
}

// Each specimen's first verdict is on two twigs that pass.
pub const saved_by_first_version = """
  \{"open": 9999, "entries": [
    [4, [
      \{"a": 4485, "b": 6206, "answer": "unsure"},
      \{"a": 3520, "b": 4442, "answer": "reject"},
      \{"a": 3519, "b": 3520, "answer": "join"}]],
    [9999, [
      \{"a": 2781, "b": 4074, "answer": "join"},
      \{"a": 3842, "b": 4280, "answer": "unsure"}]]]}
  """

// Opens the first specimen as if each of these questions had been given this answer.
pub fn open_after(joins: [Join], answer: Answer) -> BrowserTab {
  entries = joins.map(join => Entry { a: join.a.id, b: join.b.id, answer })
  open_page(saved: notebook_on(first_specimen, entries))
}

// Opens the first specimen at this question, by undoing a verdict on it.
pub fn open_at(join: Join) -> BrowserTab {
  tab = open_after([join], :reject)
  tab.click("Undo")
  tab
}

// Opens Verdicts on the first specimen, after pressing each of these letters.
pub fn open_verdicts_after(keys: Str, screen: Screen = desktop) -> BrowserTab {
  tab = open_page(screen: screen)
  for key in keys.chars { tab.press("{key}") }
  open_pile(tab, :verdicts)
  tab
}
