// Helpers that the page tests share. Their clock starts at exactly 09:00 on Monday 1 March 2027. In
// the example, orders-main has the id 1, orders-dr has 2 and orders-reports has 3. The smaller
// clusters, such as the trio, are in rules/samples.tests.
import json
import test_tabs { BoundingBox, BrowserTab, css, open_blank_tab, open_tab, wait }
import ./rules/calendar { Span, dated_text }
import ./rules/samples { book, cluster_of, downtime, trio, week_with, workspace_of }
import ./rules/workspace { Workspace }

pub const mon = 0
pub const tue = 24
pub const wed = 48
pub const thu = 72
pub const fri = 96
pub const sat = 120
pub const sun = 144

// When their clock starts, as the calendar counts hours.
pub const start_hour = 740_040 * 24 + 9

expect dated_text(Span { from: start_hour, until: start_hour + 1 }) == "Mon 1 Mar 2027, 09:00–10:00"

// From then until Sat 6 Mar 00:00.
pub const until_saturday = 111h

pub const spare_list = "Copies that may be down at once"

pub fn cell(server_id: Int, slot: Int) -> Text { css("#hour-{server_id}-{slot}") }

// The slots of a server's week that are drawn with this class.
pub fn slots_drawn(tab: BrowserTab, server_id: Int, class: Str) -> List<Int> {
  var slots = List<Int>()
  for slot in 0..168 {
    if tab.count(css("#hour-{server_id}-{slot}.{class}")) == 1 { slots.push(slot) }
  }

  slots
}

// How many of orders-main's hours are drawn as free. The example starts with six.
pub fn count_free(tab: BrowserTab) -> Int {
  tab.count(css("[aria-label='Week of orders-main'] .free"))
}

// Paints one hour with the keys, which needs no layout.
pub fn paint_hour(tab: BrowserTab, server: Str, slot: Int) {
  tab.focus("Week of {server}")
  tab.press("home")
  for _ in 0..6 { tab.press("up") }
  for _ in 0..slot / 24 { tab.press("down") }
  for _ in 0..slot % 24 { tab.press("right") }
  tab.press("space")
}

pub fn worst_wait(tab: BrowserTab) -> Text { tab.texts(css("#worst-wait .answer")).join("") }

// What's wrong with the form that's open.
pub fn problem(tab: BrowserTab) -> Text { tab.texts(css("dialog [role=alert]")).join("") }

// Leaves the form open, with a freeze on every server for whole days.
pub fn fill_in_freeze(tab: BrowserTab, name: Str, first_day: Str, last_day: Str) {
  tab.click("Add a freeze")
  tab.type("Name", name)
  tab.type("First day", first_day)
  tab.type("Last day", last_day)
}

pub fn add_freeze(tab: BrowserTab, name: Str, first_day: Str, last_day: Str) {
  fill_in_freeze(tab, name, first_day, last_day)
  tab.click("Save")
}

// A job on every server, which needs this much downtime and 1 h to undo.
pub fn add_job(tab: BrowserTab, name: Str, hours: Int) {
  tab.click("Add a job")
  tab.type("Name", name)
  tab.type("Hours of work", "{hours}")
  tab.click("Save")
}

pub fn load(tab: BrowserTab, workspace: Workspace) {
  tab.store(:unsent, "workspace", json.encode(workspace))
  tab.reload()
}

pub fn open_with(workspace: Workspace) -> BrowserTab {
  tab = open_tab("/")
  load(tab, workspace)
  tab
}

pub fn open_empty_cluster() -> BrowserTab {
  tab = open_tab("/")
  for step in ["File", "Start an empty cluster"] { tab.click(step) }
  tab
}

pub fn open_on_touch_screen(width: Int, height: Int) -> BrowserTab {
  tab = open_blank_tab()
  tab.add_touch_screen()
  tab.resize(width, height)
  tab.visit("/")
  tab
}

pub type Press = click | slow_click | double_click | drag | tap | swipe

// Presses the middle of a box, whatever gets the press.
pub fn press_at(tab: BrowserTab, box: BoundingBox, press: Press) {
  page = css(".page")
  origin = tab.bounding_box(page)
  (x, y) = (box.x + box.width / 2.0 - origin.x, box.y + box.height / 2.0 - origin.y)
  if press is :tap | :swipe {
    tab.finger_down(page, x, y)
    if press == :swipe { tab.finger_move(page, x + 25.0, y) }
    tab.finger_up()
    return
  }

  tab.point_at(page, x, y)
  if press == :double_click { return tab.double_click(page) }
  tab.pointer_down()
  if press == :slow_click { wait(1s) }
  if press == :drag { tab.point_at(page, x + 25.0, y) }
  tab.pointer_up()
}

// Books each of these jobs in turn, for as soon as it can start.
pub fn with_booked(names: [Str], take workspace: Workspace = trio()) -> Workspace {
  for name in names { book(edit workspace, name, arrival: start_hour) }
  workspace
}

pub fn open_booked(names: [Str], workspace: Workspace = trio()) -> BrowserTab {
  open_with(with_booked(names, workspace: workspace))
}

// Lets time pass with the page closed, so that the page next reads the clock a minute after that.
pub fn reopen_after(tab: BrowserTab, time: Duration) -> BrowserTab {
  tab.close()
  wait(time)
  open_tab("/")
}

pub fn saved(tab: BrowserTab) -> Text? { tab.stored(:unsent, "workspace") }

// One server that's only free on Sat 00:00–06:00, with the example's patch and target.
pub fn open_lone_server() -> BrowserTab {
  var lone = workspace_of(cluster_of([week_with([(sat, 6)])]), downtime(2, 1))
  lone.set_patch(lone.patch, 168)
  open_with(lone)
}

// Shows a job's plan for an arrival this many hours from now.
pub fn show_plan(tab: BrowserTab, job: Str, hours_ahead: Int = 0) {
  tab.type("Work to chart", job)
  tab.click("Now")
  if hours_ahead > 0 { tab.type("Arrival hour", "{hours_ahead}") }
}

// What's said beside "Book this plan".
pub fn booking_effect(tab: BrowserTab) -> Text { tab.texts(css("#book-effect")).join("") }

pub fn book_job(tab: BrowserTab, job: Str, hours_ahead: Int = 0) {
  show_plan(tab, job, hours_ahead: hours_ahead)
  tab.click("Book this plan")
}

// What the list of jobs says of each one's start, as in "Booked Sat 6 Mar 00:00", with no flag.
pub fn job_starts(tab: BrowserTab) -> List<Text> {
  tab.texts(css("#jobs td:nth-child(2)")).map(cell => {
    start = cell.cut_text("Clashes").0.cut_text("Plan again").0.cut_text("Put off a week").0
    start.cut_text("Cancel the booking").0.trim()
  })
}

pub fn copied_schedule(tab: BrowserTab) -> Text {
  tab.click("Copy the schedule")
  tab.copied() else panic("nothing was copied")
}

// Has the first tab's storage change to what another browser saved, without telling that tab.
pub fn save_unheard(tab: BrowserTab, other: BrowserTab) {
  tab.store(:unsent, "workspace", saved(other), is_heard: false)
}

// Another browser, which starts with what this tab has saved and shares nothing with it after that.
pub fn second_browser(tab: BrowserTab) -> BrowserTab {
  other = open_tab("/", browser: "other")
  other.store(:unsent, "workspace", saved(tab))
  other.reload()
  other
}
