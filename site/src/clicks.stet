// A click can take away the button that it was on, and the second half of a double click then lands
// on the stage. This tells such a press from one that was meant.
import browser

const double_click_ms = 500.0
const double_click_pixels = 20.0

// Its place is in pixels from the window's corner, and its time is on the frames' clock.
data Click { x: F64, y: F64, time: F64 }

var recent: List<Click> = []

// Clicks in a menu or a box don't bubble to the page's handlers, so this hears them on the way in.
pub fn listen_in(page: HTMLElement) { page.on_click(event => note(event), capture: true) }

fn note(event: browser.PointerEvent) {
  // A key that works a button is reported as a click too, with a count of 0.
  if event.detail == 0 { return }

  // A menu's items are buttons, and a click outside a box has that box as its target.
  if event.target?.as<browser.Element>()?.closest("button, dialog") is none { return }
  now = window.performance.now()
  @recent.retain(click => now - click.time <= double_click_ms)
  @recent.push(Click { x: event.client_x, y: event.client_y, time: now })
}

// This goes by when the press was made, since a click can keep the page busy for a while.
pub fn is_second_half(x: F64, y: F64, time: F64) -> Bool {
  @recent.any(click => {
    time - click.time <= double_click_ms and (x - click.x).hypot(y - click.y) <= double_click_pixels
  })
}
