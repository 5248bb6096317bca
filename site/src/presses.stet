// Tells when a press was meant for a menu or a form. Those go away at the first tap of a double
// tap, and the second lands on whatever was beneath.
import browser

const menus_and_forms = "[aria-haspopup][aria-expanded=true], dialog[open]"
const double_tap_ms = 500.0

// Whether the latest press was made with one of them open, or is a tap that came within half a
// second of one closing. A mouse needs no timing, since the browser counts its clicks.
pub var is_stray = false

// The number of presses so far, which tells whether one came straight after another.
pub var count = 0

var was_open_at_press = false
var last_open: F64? = none

task listen {
  // This has to capture, since a popover has closed by the time that the page hears of the press.
  window.on_pointerdown(
    _ => @was_open_at_press = document.query_selector(menus_and_forms) is not none,
    capture: true,
  )

  // The page isn't told of a tap on a phone's own list of choices, or on its keyboard's Go.
  window.on_change(
    change => if change.target?.as<HTMLSelectElement>() is not none { note_closing() },
    capture: true,
  )
  window.on_submit(_ => note_closing(), capture: true)
  await until false
}

fn note_closing() { @last_open = window.performance.now() }

// These go by the events' own times, since a busy page may hear of a tap long after it was made.
pub fn note_press(press: PointerEvent) {
  @count += 1
  is_soon_after = @last_open is some(time) and press.time_stamp - time <= double_tap_ms
  @is_stray = @was_open_at_press or (is_soon_after and (press.touch or press.pen))
}

pub fn note_lift(lift: PointerEvent) {
  if @was_open_at_press { @last_open = lift.time_stamp }
}

// Whether a click was aimed at the button that got it. What's under the pointer may have changed
// since a double click's first half. A click from a key has a count of 0, and no press of its own.
pub fn is_meant(click: PointerEvent) -> Bool {
  click.click_count == 0 or (click.click_count == 1 and not @is_stray)
}
