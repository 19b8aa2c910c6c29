// Ways to open the page for a test.
import json
import test_tabs { BrowserTab, TabStorageArea, open_tab }
import ../notebook { Entry, Notebook }
import ../rules/cells { Join }
import ../rules/review { Answer }
import ../tissue/specimen { first_specimen }

pub fn open_with(saved: Str, area: TabStorageArea = :unsent) -> BrowserTab {
  tab = open_tab("/")
  tab.store(area, "notebook", saved, is_heard: false)
  tab.reload()
  tab
}

// Opens the first specimen at this question, by undoing a verdict on it.
pub fn open_at(join: Join) -> BrowserTab {
  tab = open_after([join], :reject)
  tab.click("Undo")
  tab
}

// Opens the first specimen as if each of these questions had been given this answer.
pub fn open_after(joins: [Join], answer: Answer) -> BrowserTab {
  var notebook = Notebook {}
  notebook.entries[first_specimen] = joins.map(join => Entry { a: join.a.id, b: join.b.id, answer })
  open_with(json.encode(notebook))
}
