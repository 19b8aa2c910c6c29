// Holding keeps a row of Verdicts still on the screen while its answer is changed. A change alters
// the question, the preview and the warning, and on a small screen those are above the row.
//
// It starts when an answer is changed: `session.change_answer` calls `hold`.
//
// While a row is held:
// - The page and its wiring panel keep their heights, by `HeldPage`, `HeldPanel` and holding.css.
// - The page doesn't scroll to the new question, since that goes through `scroll_unless_held`.
// - The floating warning keeps off the row, which it finds by `held_row_selector`.
//
// A row's own text never wraps (views/verdicts.css), so the rows keep their heights too.
//
// It ends, by `release`, when:
// - The researcher turns to a question or a connection, in `session.choose` or `session.inspect`. A
//   verdict, an undo, a pick, a choice of view and loading the saved verdicts all go through those.
// - The page or the panel changes width, as when a tablet is turned, since a height that suited one
//   width may not suit the next.
import browser
import ./rules/cells { Join }

// Verdicts gives this row the class `held`.
pub var held_row: Join? = none
pub const held_row_selector = "#verdicts .held"

live is_holding = @held_row is not none

pub fn hold(row: Join) { @held_row = row }
pub fn release() { @held_row = none }

pub fn scroll_unless_held(id: Str) {
  if not @is_holding { Window.scroll_into_view(id) }
}

pub view HeldPage(children: view(), ...main) {
  live size = last_size(on.new_width: release())

  <main
    class.holding={@is_holding}
    style.--held-height="{@size.height}px"
    on.mount={@size.watch(element)}
    ...
  >
    children()
  </main>
}

pub view HeldPanel(children: view(), ...section) {
  live size = last_size(on.new_width: release())

  <section
    class.holding={@is_holding}
    style.--held-height="{@size.height}px"
    on.mount={@size.watch(element)}
    ...
  >
    children()
  </section>
}

// Follows an element's size. That's measured after each layout, so when a change comes, `height` is
// still what it was before.
helper last_size(on.new_width) {
  pub var height = 0.0
  var width = 0.0

  pub fn watch(element: HTMLElement) {
    ResizeObserver(_ => note(element.get_bounding_client_rect())).observe(element)
  }

  fn note(box: DOMRect) {
    if box.width != @width { on.new_width() }
    @width = box.width
    @height = box.height
  }
}
