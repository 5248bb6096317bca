import test_tabs { css, open_tab }
import ../rules/cluster { Work }
import ../rules/samples { cluster_of, downtime, workspace_of }
import ../rules/week { Week }
import ../rules/workspace { Job }
import ../page_helpers {
  add_freeze, add_job, open_empty_cluster, open_lone_server, open_with, paint_hour, sat,
  slots_drawn, sun, thu, worst_wait,
}

with test_tabs

// These waits come from a separate program that granted each hour and tried every arrival.
test "the best hour and the runners-up are named, and the best is marked on its week" {
  tab = open_tab("/")
  expect tab.texts(css("#best-hour .answer")) == ["Thu 02:00–03:00 on orders-main"]
  expect tab.texts(css("#best-hour .gain")) == [
    "Ask Checkout for downtime. An urgent patch's worst wait would fall from 14 d 23 h to 9 d 1 h.",
  ]
  expect tab.texts(css("#best-hour li")) == [
    "Thu 05:00–06:00 on orders-main worst 9 d 2 h",
    "Sun 01:00–02:00 on orders-main worst 14 d 22 h",
  ]

  expect slots_drawn(tab, 1, "advised") == [thu + 2] and tab.count(css(".cells .advised")) == 1
}

test "painting an hour in gives the wait that was promised, and Undo brings the advice back" {
  tab = open_tab("/")
  tab.click("Paint it in")
  expect tab.texts(css("#worst-wait .answer")) == ["9 d 1 h if it arrives Tue 16 Mar 03:00"]
  tab.click("Undo")
  expect slots_drawn(tab, 1, "advised") == [thu + 2]
  tab.click("Paint in Thu 05:00–06:00 on orders-main")
  expect tab.texts(css("#worst-wait .answer")) == ["9 d 2 h if it arrives Tue 16 Mar 03:00"]
}

test "the copied message asks for the best hour, and says why" {
  tab = open_tab("/")
  tab.click("Copy a message")
  expect tab.copied()
    == "Could you allow downtime on orders-main every Thu 02:00–03:00 UTC? An urgent patch's worst wait would fall from 14 d 23 h to 9 d 1 h."
}

test "when the patch never fits, the hour that lets it fit comes first" {
  tab = open_tab("/")
  tab.click("Untouchable")
  paint_hour(tab, "orders-main", sun + 4)
  expect tab.texts(css("#best-hour .gain"))[0]
    .contains("An urgent patch would fit, with a worst wait of")
}

test "when no hour can help the patch, one that lets a job fit is advised, and then none is" {
  tab = open_tab("/")
  tab.click("Untouchable")
  for slot in [thu + 3, sun + 3, sun + 4] { paint_hour(tab, "orders-main", slot) }
  expect tab.texts(css("#best-hour .gain"))
    == ["Ask Analytics for downtime. “Repartition” would fit."]
  tab.click("Paint it in")
  expect tab.texts(css("#best-hour .answer")) == ["No single hour helps"]
  expect tab.count(css(".cells .advised")) == 0
}

// A second free hour would halve this job's worst wait, but only the patch's waits are weighed.
test "when no hour helps the patch, the page doesn't say that none would shorten a job's wait" {
  var week = Week.filled(:reduced)
  week.hours[0] = :free
  job = Job { id: 1, name: "Restart", scope: :everywhere, work: downtime(1, 0) }
  patch = Work { impact: :slowdown, hours: 1, undo: 0 }
  tab = open_with(workspace_of(cluster_of([week]), patch, jobs: [job]))
  expect tab.texts(css("#best-hour p"))
    == ["No single hour helps", "None would shorten the patch's wait, or let another job fit."]
}

// The worst arrival waits for the freeze to end on a Saturday morning, and no hour can change that.
// The 52 weeks end on Mon 28 Feb 2028, though the chart goes on for two more.
test "some patches would be done sooner only if they arrive in the next 52 weeks" {
  (last_day, gain) = each(
    ("2028-02-25", "An urgent patch's worst wait would stay, but some would be done sooner. "),
    ("2028-03-03", ""),
  )
  tab = open_lone_server()
  add_freeze(tab, "Migration", "2027-03-01", last_day)
  add_job(tab, "Long", 6)
  expect tab.texts(css("#best-hour .gain"))
    == ["Ask its team for downtime. {gain}“Long” would fit."]
}

test "no hour is advised for a week with none free, or with all free, and each says why" {
  tab = open_empty_cluster()
  expect tab.texts(css("#best-hour p"))
    == ["No single hour helps", "One more hour wouldn't be enough for the patch to fit."]

  tab.focus("Week of db-main")
  for key in ["shift+end"] + List.filled(6, "shift+down") + ["space", "tab"] { tab.press(key) }
  expect tab.texts(css(".caption")) == ["Free all week"]
  expect worst_wait(tab) == "2 h if it arrives Mon 1 Mar 09:00"
  expect tab.texts(css("#best-hour p"))
    == ["No single hour helps", "None would shorten the patch's wait, or let another job fit."]
}

test "an hour that lets a job fit is advised, and then the next that lets the patch fit" {
  tab = open_empty_cluster()
  paint_hour(tab, "db-main", sat)
  add_job(tab, "Restart", 1)
  expect tab.texts(css("#best-hour p"))
    == ["Fri 23:00–24:00 on db-main", "Ask its team for downtime. “Restart” would fit."]
  expect tab.texts(css("#best-hour li")) == ["Sat 01:00–02:00 on db-main fits “Restart”"]
  tab.click("Paint it in")
  expect tab.is_visible("Painted Fri 23:00–24:00 on db-main.")
  expect tab.texts(css("#best-hour p")) == [
    "Fri 22:00–23:00 on db-main",
    "Ask its team for downtime. An urgent patch would fit, with a worst wait of 7 d 1 h.",
  ]
}
