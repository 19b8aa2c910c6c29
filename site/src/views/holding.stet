// On a small screen the page scrolls, so a panel that grew or shrank with a change would move the
// row that was changed.
import browser
import ../session

// Follows an element's height, for its styles to hold while the researcher is revising.
pub helper last_height() {
  pub var pixels = 0.0
  var width = 0.0

  pub fn watch(element: HTMLElement) {
    ResizeObserver(_ => note(element.get_bounding_client_rect())).observe(element)
  }

  fn note(box: DOMRect) {
    // A height that suited one width may not suit the next, as when a tablet is turned.
    if box.width != @width { session.stop_revising() }
    @width = box.width
    @pixels = box.height
  }
}
