// Tells when a press was meant for a menu, a drop-down list or a form. Those go away at the first
// tap of a double tap, and the second lands on whatever was beneath.
import browser

const menus_and_forms = "[aria-haspopup][aria-expanded=true], dialog[open]"
const double_tap_ms = 500.0

// In a browser that doesn't know `:open`, the `:is` makes this match nothing, and not throw.
const open_lists = "select:is(:open)"

// How long after the browser has closed a list the page may hear of the press that closed it.
const list_lag = 100ms

// Whether the latest press was made with one of them open, or is a tap that came within half a
// second of one closing. A mouse needs no timing, since the browser counts its clicks.
pub var is_stray = false

// The number of presses so far, which tells whether one came straight after another.
pub var count = 0

// Whether one of them was open as the latest press began.
pub var was_open_at_press = false

var was_list_open = false
var last_open: F64? = none

task listen {
  // This has to capture, since a popover has closed by the time that the page hears of the press.
  window.on_pointerdown(_ => note_what_is_open(), capture: true)

  // No event says that a list has opened, so this looks after each that could open or close one.
  window.on_mousedown(press => if is_on_list(press) { watch_list() }, capture: true)
  window.on_click(click => if is_on_list(click) { watch_list() }, capture: true)
  window.on_keydown(key => if is_on_list(key) { watch_list() }, capture: true)
  window.on_keyup(key => if is_on_list(key) { watch_list() }, capture: true)

  // The page isn't told of a tap on a phone's own list of choices, or on its keyboard's Go.
  window.on_change(change => if is_on_list(change) { note_closing() }, capture: true)
  window.on_submit(_ => note_closing(), capture: true)
  await until false
}

fn is_on_list(event: Event) -> Bool { event.target?.as<HTMLSelectElement>() is not none }

fn is_showing(selector: Str) -> Bool { document.query_selector(selector) is not none }

// The browser closes a list before it tells the page of a mouse's press, so it's too late to look
// then.
action watch_list() {
  restart if running

  @was_list_open = is_showing(open_lists)
  _ = await Window.next_frame()
  while is_showing(open_lists) {
    @was_list_open = true
    _ = await Window.next_frame()
  }

  if not @was_list_open { return }
  note_closing()
  await sleep(list_lag)
  @was_list_open = false
}

fn note_what_is_open() {
  @was_open_at_press = @was_list_open or is_showing(open_lists) or is_showing(menus_and_forms)
  watch_list.stop()
  @was_list_open = false
}

fn note_closing() { @last_open = window.performance.now() }

// These go by the events' own times, since a busy page may hear of a tap long after it was made.
pub fn note_press(press: PointerEvent) {
  @count += 1
  is_soon_after = @last_open is some(time) and press.time_stamp - time <= double_tap_ms
  @is_stray = @was_open_at_press or (is_soon_after and (press.touch or press.pen))
}

pub fn note_lift(lift: PointerEvent) {
  if @was_open_at_press { @last_open = lift.time_stamp }
}

// Whether a click was aimed at the button that got it. What's under the pointer may have changed
// since a double click's first half. A click from a key has a count of 0, and no press of its own.
pub fn is_meant(click: PointerEvent) -> Bool {
  click.click_count == 0 or (click.click_count == 1 and not @is_stray)
}

// The same, for a button whose quick presses all count. A double click's second is meant if its
// first was. The button keeps `last_press`, which tells whether that first one was on it too.
pub fn is_meant_each_time(click: PointerEvent, edit last_press: Int?) -> Bool {
  is_repeat = click.click_count > 1 and last_press == @count - 1
  if not is_repeat and not is_meant(click) { return false }
  if click.click_count > 0 { last_press = @count }
  true
}
