import test_tabs { BrowserTab, becomes_true, css, open_tab, wait }
import ./rules/calendar { Hour }
import ./rules/cluster { Cluster, Freeze, Scope }
import ./rules/samples { downtime, freeze, scattered, workspace_of }
import ./page_helpers { book_job, open_with, paint_hour, start_hour }

with test_tabs, Stopwatch = SlowStopwatch {}

// Each reading is 10 ms after the last, as if every hour took that long to weigh.
shared type SlowStopwatch { micros: Int = 0 }

SlowStopwatch is Stopwatch {
  fn micros(edit self) -> Int {
    @micros += 10_000
    @micros
  }
}

// Six servers with varied weeks, and 50 freezes over the year.
fn large_cluster() -> Cluster {
  freezes = List.filled_by(50, at => {
    from = start_hour + at * 173
    scope: Scope = if at % 3 == 0 { :everywhere } else { :only(10 + at % 6) }
    Freeze { ..freeze(Hour(from), Hour(from + 5 + at), scope: scope), id: at + 1 }
  })

  Cluster { ..scattered(1, 6), freezes }
}

fn is_searching(tab: BrowserTab) -> Bool { tab.is_visible("Trying each hour…") }

fn final_advice(tab: BrowserTab) -> List<Text> {
  expect becomes_true(1s, () => not is_searching(tab))
  tab.texts(css("#best-hour p, #best-hour li"))
}

test "a stroke shows during the search, and the advice that follows counts it" {
  set_time_limit(5m)
  tab = open_with(workspace_of(large_cluster(), downtime(2, 1)))
  unpainted = final_advice(tab)

  // She paints the very hour that would have been advised, so advice from before is plainly wrong.
  id = tab.attribute(css(".cells .advised"), "id") else ""
  [server_id, slot] =
    id.split('-').list().filter_map(part => part.to_int()) else panic("an hour is advised")
  tab.reload()
  expect is_searching(tab)
  wait(5ms)
  paint_hour(tab, "db-{server_id - 10}", slot)
  expect tab.count(css("#{id}.free")) == 1 and is_searching(tab)
  painted = final_advice(tab)
  expect painted != unpainted

  tab.reload()
  expect final_advice(tab) == painted
}

// The example has 22 hours to try. By this stopwatch, 40 ms are up after four of them, and after
// each five that follow.
test "the search pauses every 40 ms, to the very end" {
  tab = open_tab("/")
  for tried in [4, 9, 14, 19] {
    expect tab.attribute(css("progress"), "value") == "{tried * 100 / 22}"
    wait(1ms)
  }

  expect tab.texts(css("#best-hour .answer")) == ["Thu 02:00–03:00 on orders-main"]
}

test "the real stopwatch follows the clock" {
  start = RealStopwatch {}.micros()
  wait(40ms)
  expect RealStopwatch {}.micros() - start == 40_000
}

test "advice that comes late doesn't move “Put off a week” from under the pointer" {
  set_time_limit(3m)
  tab = open_tab("/")
  tab.resize(900, 2100)
  book_job(tab, "Swap disks")
  _ = final_advice(tab)

  // The advice has to be in view, or the browser itself makes up for it.
  tab.scroll_by(css(".top-bar"), 0.0, tab.bounding_box(css(".page")).y + each(0.0, 150.0))
  top = tab.bounding_box("Put off a week: Swap disks").y
  tab.click("Put off a week: Swap disks")
  expect is_searching(tab)
  _ = final_advice(tab)
  wait(100ms)
  expect (tab.bounding_box("Put off a week: Swap disks").y - top).abs() < 2.0
}

test "advice that comes late leaves the page where it is, if there has been another press since" {
  set_time_limit(3m)
  tab = open_tab("/")
  tab.resize(900, 2100)
  book_job(tab, "Swap disks")
  _ = final_advice(tab)
  tab.click("Put off a week: Swap disks")
  tab.click(css("#jobs h2"))
  expect is_searching(tab)
  top = tab.bounding_box(css("main")).y
  _ = final_advice(tab)
  wait(100ms)
  expect tab.bounding_box(css("main")).y == top
}
