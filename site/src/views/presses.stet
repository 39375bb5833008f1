// After a click, something that she didn't choose can be under the pointer, so the rest of a double
// click must remove nothing. Stet's own guard misses a button that stays and changes its target,
// and a double tap whose first half keeps the page busy.

const double_tap_ms = 500.0
const same_spot_pixels = 40.0

var last_press: PointerEvent? = none
var is_second_tap = false

// A browser counts a mouse's clicks, but may give each of two taps a count of 1. So the page calls
// this for every press, and it goes by when they were made.
pub fn remember(press: PointerEvent) {
  @is_second_tap = (press.touch or press.pen)
    and @last_press is some(last)
    and press.time_stamp - last.time_stamp < double_tap_ms
    and (press.client_x - last.client_x).hypot(press.client_y - last.client_y) < same_spot_pixels
  @last_press = press
}

// Every button that removes something is one of these.
pub view SinglePressButton(children: view(), on.press, ...button) {
  <button on.click={if is_deliberate(event) { on.press() }} ...>
    children()
  </button>
}

fn is_deliberate(click: PointerEvent) -> Bool {
  is_by_key = click.click_count == 0
  is_by_key or (click.click_count == 1 and not @is_second_tap)
}
