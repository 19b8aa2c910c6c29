// What's wrong with saving. It stands above the answers, which a small screen can scroll away.
import browser
import page
import ../holding { held_row_selector }
import ../session

pub view Warning(text: Str) {
  var is_in_sight = true

  fn watch(element: HTMLElement) {
    IntersectionObserver(
      entries => @is_in_sight = entries.last()?.intersection_ratio == 1.0,
      threshold: 1.0,
    ).observe(element)
  }

  <p class="alert danger" role="alert" on.mount={watch(element)}>{text}</p>
  if session.saved.has_failed and not @is_in_sight { <FloatingCopy text={text}/> }
}

// This keeps to the top of the screen, unless a held row is up there.
view FloatingCopy(text: Str) {
  var is_low = false

  task avoid_held_row {
    await page.watch_rect(held_row_selector, row => {
      @is_low = row is some(box) and box.y < F64(Window.size().1) / 3.0
    })
  }

  <p class="alert danger floating" class.low={@is_low} aria-hidden="true">{text}</p>
}
