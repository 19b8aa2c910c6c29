// What the page tests read from the page, and the steps that they take on it.
import test_tabs { BrowserTab, css, role, wait }
import ./screens { Screen, desktop }
import ../model
import ../rules/cells { Join }
import ../rules/review { Answer }
import ../tissue/specimen { Specimen }

// The text of the one element that matches.
fn text_of(tab: BrowserTab, selector: Str) -> Text {
  texts = tab.texts(css(selector))
  expect texts.size == 1
  texts[0]
}

pub fn shown_question(tab: BrowserTab) -> Text { text_of(tab, "#question") }
pub fn shown_stake(tab: BrowserTab) -> Text { text_of(tab, "#stake") }
pub fn shown_news(tab: BrowserTab) -> Text { text_of(tab, ".news") }
pub fn shown_wired(tab: BrowserTab) -> Text { text_of(tab, "#wired b") }
pub fn leads_to(tab: BrowserTab) -> List<Text> { tab.texts(css(".leads button")) }

// Whichever of Ends, Piece and Brain is chosen.
pub fn chosen_views(tab: BrowserTab) -> List<Text> {
  tab.texts(css(".segmented [aria-pressed=true]"))
}

// The wiring table, a row after another.
pub fn shown_table(tab: BrowserTab) -> List<Int> {
  tab.texts(css(".matrix tbody td")).map(text => if text == "" { 0 } else { text.to_int() else -1 })
}

pub table Pile | label: Str  | list: Str    | row_height: F64 {
  queue        | "Queue"     | "#queue"     | 36.0
  ruled_out    | "Ruled out" | "#ruled-out" | 50.0
  verdicts     | "Verdicts"  | "#verdicts"  | 50.0
}

pub fn open_pile(tab: BrowserTab, pile: Pile) { tab.click(css(".piles span", text: pile.label)) }
pub fn pile_sizes(tab: BrowserTab) -> List<Text> { tab.texts(css(".piles b")) }
pub fn verdict_count(tab: BrowserTab) -> Text { pile_sizes(tab)[Int(Pile.verdicts)] }

// The selector of a row, counting from 1. A list that's drawn whole doesn't number its rows.
pub fn row_at(pile: Pile, place: Int) -> Text {
  "{pile.list} li:is([aria-posinset='{place}'], :not([aria-posinset]):nth-of-type({place}))"
}

// Only the rows near the screen are drawn, so this scrolls to any other before it gives `row_at`.
pub fn reach_row(tab: BrowserTab, pile: Pile, place: Int) -> Text {
  row = row_at(pile, place)
  if tab.count(css(row)) == 0 {
    tab.scroll_by(css(".scroller"), 0.0, -1_000_000.0)
    tab.scroll_by(css(".scroller"), 0.0, F64(place - 1) * pile.row_height)
    wait(50ms)
  }

  row
}

// Unlike `pick_row`, this never scrolls to find its row.
pub fn queue_button(place: Int) -> Text { css("{row_at(:queue, place)} button") }

pub fn queue_text(tab: BrowserTab, place: Int) -> Text {
  text_of(tab, reach_row(tab, :queue, place))
}

pub fn queue_titles(tab: BrowserTab) -> List<Text> { tab.texts(css("#queue .title")) }

pub fn pick_row(tab: BrowserTab, place: Int) {
  tab.click(css("{reach_row(tab, :queue, place)} button"))
}

pub fn pick_title(tab: BrowserTab, title: Str) { tab.click(css("#queue .title", text: title)) }

pub table outcome_of(answer: Answer) -> Str {
  :join   => "Joined"
  :reject => "Rejected"
  :unsure => "Not sure"
}

pub fn verdict_titles(tab: BrowserTab) -> List<Text> { tab.texts(css("#verdicts .title")) }
pub fn outcomes(tab: BrowserTab) -> List<Text> { tab.texts(css("#verdicts .outcome")) }
pub fn row_of(title: Str) -> Text { "#verdicts li:has([aria-label$=': change {title}'])" }
pub fn menu_of(title: Str) -> Text { css("#verdicts [aria-label$=': change {title}']") }
pub fn choice(label: Str) -> Text { role(:menuitemradio, label) }

// Changes a row's answer. Verdicts has to be open.
pub fn change(tab: BrowserTab, title: Str, label: Str, screen: Screen = desktop) {
  screen.press(tab, menu_of(title))
  screen.press(tab, choice(label))
}

// The same, and expects the row and its button to be where they were.
pub fn change_in_place(tab: BrowserTab, title: Str, label: Str, screen: Screen) {
  row_and_button = css("{row_of(title)}, {row_of(title)} .answer")
  was_at = tab.bounding_boxes(row_and_button)
  change(tab, title, label, screen: screen)
  wait(100ms)
  expect tab.bounding_boxes(row_and_button) == was_at
}

// Expects the first fifteen rows of the queue to be the model's.
pub fn expect_top_of_queue(
  tab: BrowserTab,
  specimen: Specimen,
  joins: [Join],
  dismissed: [Join] = [],
) {
  top = model.queue(specimen, joins, dismissed: dismissed)[..15]
  expect queue_titles(tab)[..15] == top.map(it => model.title(specimen, joins, it.join))
  expect tab.texts(css("#queue .gain"))[..15] == top.map(it => it.figure())
}

pub fn open_specimen(tab: BrowserTab, from: Int, to: Int) {
  tab.click("Specimen {from}")
  tab.type(css("dialog input"), "{to}")
  tab.click("Open")
}
