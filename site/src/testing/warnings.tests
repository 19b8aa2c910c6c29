// Finding the warning of a failed save on the screen.
import json
import test_tabs { BoundingBox, BrowserTab, css }
import ./screens { Screen }
import ./steps { outcome_of, outcomes }
import ../news { unsaved }
import ../notebook { Notebook }
import ../tissue/specimen { first_specimen }

// The warnings that are wholly on the screen.
pub fn warnings_in_sight(tab: BrowserTab, screen: Screen) -> List<BoundingBox> {
  warning = css(".alert", text: unsaved)
  if tab.count(warning) == 0 { return [] }
  tab.bounding_boxes(warning).filter(it => screen.shows_whole(it))
}

// Expects Verdicts to show what's saved, or else one warning in sight, which this returns.
pub fn expect_saved_or_warned(tab: BrowserTab, screen: Screen) -> List<BoundingBox> {
  notebook = json.decode<Notebook>(tab.stored(:unsent, "notebook") else "")
  saved = notebook.entries_for(first_specimen).map(it => "{outcome_of(it.answer)}").reversed()
  warnings = warnings_in_sight(tab, screen)
  expect outcomes(tab) == saved or warnings.size == 1
  warnings
}
