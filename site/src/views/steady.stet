// Keeps a button under the pointer, so that the next press in that spot doesn't miss it.
import browser
import ../outlook

var has_pressed_again = false

// The page calls this for every press, anywhere on it.
pub fn note_press() { @has_pressed_again = true }

// Call this just before a change. The plan and the flags above the button then change their height,
// and so does the best hour once it has been found.
pub action hold_in_place(selector: Text) {
  restart if running

  top = top_of(selector) else return
  await next_draw()
  move_to(selector, top)

  // That may take a while, and she may have gone on to something else.
  held_at = window.scroll_y
  @has_pressed_again = false
  await until outlook.offers is not none
  await next_draw()
  if window.scroll_y == held_at and not @has_pressed_again { move_to(selector, top) }
}

fn top_of(selector: Str) -> F64? {
  document.query_selector(selector)?.get_bounding_client_rect().top
}

// Scrolls the page. If that would take it past either of its ends, it's given a margin there.
fn move_to(selector: Str, top: F64) {
  main = document.query_selector("main")?.as<HTMLElement>() else panic("the page has a main")
  for side in ["top", "bottom"] { main.style.set_property("margin-{side}", none) }
  drift = (top_of(selector) else return) - top
  scroll = window.scroll_y + drift
  shortfall = F64(window.inner_height) - (main.get_bounding_client_rect().bottom - drift)
  if scroll < 0.0 {
    main.style.set_property("margin-top", "{-scroll}px")
  } else if scroll > 0.0 and shortfall > 0.0 {
    main.style.set_property("margin-bottom", "{shortfall}px")
  }

  window.scroll_to(top: scroll)
}
