// Keeps a stray press from changing the workspace. A press is stray if it was meant for a menu, a
// drop-down list or a form. Those go away at a press, which may still land on whatever was beneath,
// and so may the second half of a double click or a double tap. So a press is stray if it's:
// - made while one of them is open;
// - a tap in the half second after one has closed;
// - or a double click's second, since what's under the pointer may have changed since its first.
//
// A control needs a check if one press on it can change the workspace, unless it's inside a menu, a
// list or a form itself. One that only opens, shows or copies something needs none. A button's
// check goes in its markup, as in `on.click={if presses.is_meant(event) { … }}`. Use:
// - `is_meant` for most buttons;
// - `is_meant_each_time` for a button that's pressed again and again, such as Undo;
// - a `Stroke` for something that's dragged over, such as a week.
import browser

const menus_and_forms = "[aria-haspopup][aria-expanded=true], dialog[open]"
const double_tap_ms = 500.0

// A tap or a click may slip by this many pixels, and so into the next hour, without being a drag.
const max_slip = 10.0

// In a browser that doesn't know `:open`, the `:is` makes this match nothing, and not throw.
const open_lists = "select:is(:open)"

// How long after the browser has closed a list the page may hear of the press that closed it.
const list_lag = 100ms

// The number of presses so far, which tells whether one came straight after another.
var count = 0

// Whether a menu, a list or a form was open as the latest press began.
var was_open_at_press = false

// Whether that's so, or the press is a tap that came within half a second of one closing. A mouse
// needs no timing, since the browser counts its clicks.
var was_for_something_open = false

// The button and the number of the last press that `is_meant_each_time` let through.
var last_counted: (Text, Int)? = none

var was_list_open = false
var last_open: F64? = none

// Whether a click was aimed at the button that got it. One from a key has a count of 0, and no
// press of its own.
pub fn is_meant(click: PointerEvent) -> Bool {
  click.click_count == 0 or (click.click_count == 1 and not @was_for_something_open)
}

// The same, except that a double click's second is meant if its first was, and was on this button
// too. `button` is any name that tells it from the others, though Undo and Redo share theirs.
pub fn is_meant_each_time(click: PointerEvent, button: Text) -> Bool {
  is_repeat = click.click_count > 1 and @last_counted == (button, @count - 1)
  if not is_repeat and not is_meant(click) { return false }
  if click.click_count > 0 { @last_counted = (button, @count) }
  true
}

// A press on a week, from when it goes down until it's let go.
pub type Stroke { pub readonly pointer_id: Int, x: F64, y: F64, is_second_click: Bool = false }

// It's none for a press that closes a menu or a list, which paints nothing even if it drags.
pub fn begin_stroke(press: PointerEvent) -> Stroke? {
  if @was_open_at_press { return none }
  Stroke { pointer_id: press.id, x: press.x, y: press.y }
}

// Only the mousedown that follows a press says how many clicks there have been.
pub fn Stroke.count_clicks(edit self, mousedown: PointerEvent) {
  @is_second_click = mousedown.click_count > 1
}

// A drag from one hour to another is always meant. Any other stroke is judged as a click is.
pub fn is_stroke_meant(stroke: Stroke, lift: PointerEvent, spans_hours: Bool) -> Bool {
  is_drag = spans_hours and (lift.x - stroke.x).hypot(lift.y - stroke.y) > max_slip
  is_drag or not (stroke.is_second_click or @was_for_something_open)
}

// The rest of this file keeps track of what's open, and the page tells it of every press and lift.
// Those go by the events' own times, since a busy page may hear of a tap long after it was made.
pub fn note_press(press: PointerEvent) {
  @count += 1
  is_soon_after = @last_open is some(time) and press.time_stamp - time <= double_tap_ms
  @was_for_something_open = @was_open_at_press or (is_soon_after and (press.touch or press.pen))
}

pub fn note_lift(lift: PointerEvent) {
  if @was_open_at_press { @last_open = lift.time_stamp }
}

task listen {
  // This has to capture, since a popover has closed by the time that the page hears of the press.
  window.on_pointerdown(_ => note_what_is_open(), capture: true)

  // No event says that a list has opened, so this looks after each that could open or close one.
  window.on_mousedown(press => if is_on_list(press) { watch_list() }, capture: true)
  window.on_click(click => if is_on_list(click) { watch_list() }, capture: true)
  window.on_keydown(key => if is_on_list(key) { watch_list() }, capture: true)
  window.on_keyup(key => if is_on_list(key) { watch_list() }, capture: true)

  // The page isn't told of a tap on a phone's own list of choices, or on its keyboard's Go.
  window.on_change(change => if is_on_list(change) { note_closing() }, capture: true)
  window.on_submit(_ => note_closing(), capture: true)
  await until false
}

fn is_on_list(event: Event) -> Bool { event.target?.as<HTMLSelectElement>() is not none }

fn is_showing(selector: Str) -> Bool { document.query_selector(selector) is not none }

// The browser closes a list before it tells the page of a mouse's press, so it's too late to look
// then.
action watch_list() {
  restart if running

  @was_list_open = is_showing(open_lists)
  _ = await Window.next_frame()
  while is_showing(open_lists) {
    @was_list_open = true
    _ = await Window.next_frame()
  }

  if not @was_list_open { return }
  note_closing()
  await sleep(list_lag)
  @was_list_open = false
}

fn note_what_is_open() {
  @was_open_at_press = @was_list_open or is_showing(open_lists) or is_showing(menus_and_forms)
  watch_list.stop()
  @was_list_open = false
}

fn note_closing() { @last_open = window.performance.now() }
