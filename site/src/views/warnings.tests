// No figure or plan is shown without the warnings that go with it.
import test_tabs { BrowserTab, css, open_tab }
import ../rules/calendar { Hour }
import ../rules/cluster { Freeze, Scope, Work }
import ../rules/example
import ../rules/samples { book, cluster_of, on_the_hour, week_with, workspace_of }
import ../rules/week { Impact }
import ../rules/workspace { Job }
import ../page_helpers {
  add_freeze, add_job, open_lone_server, open_with, show_plan, spare_list, start_hour, worst_wait,
}

with test_tabs

const only_copy = "This takes down the only copy, so the database is offline."

fn warning_of(freeze: Str) -> Text {
  "“{freeze}” ends over a year from now, so a later patch may wait longer."
}

fn warnings(tab: BrowserTab, panel: Str) -> List<Text> { tab.texts(css("#{panel} .warning")) }

fn message(tab: BrowserTab) -> Text {
  tab.click("Copy a message")
  tab.copied() else panic("nothing was copied")
}

test "the headline, the advice, its message and the chart each warn of a distant freeze" {
  tab = open_lone_server()
  add_freeze(tab, "Migration", "2028-04-01", "2028-06-30")
  expect worst_wait(tab).starts_with("6 d 22 h ")
  expect tab.texts(css("#best-hour .answer")) == ["Fri 23:00–24:00 on db-0"]
  expect warnings(tab, "worst-wait") == [only_copy, warning_of("Migration")]
  panels = ["best-hour", "waits"]
  for panel in panels { expect warnings(tab, panel) == [warning_of("Migration")] }
  warned = message(tab)

  tab.click("Remove Migration")
  expect warnings(tab, "worst-wait") == [only_copy]
  for panel in panels { expect warnings(tab, panel).is_empty() }
  expect warned == "{message(tab)} {warning_of("Migration")}"
}

test "a job's chart only warns of a freeze on one of its own servers" {
  tab = open_tab("/")
  add_freeze(tab, "Migration", "2028-04-01", "2028-06-30")
  tab.click("Edit Migration")
  tab.type("Servers", "Only orders-dr")
  tab.click("Save")
  expect warnings(tab, "waits") == [warning_of("Migration")]
  tab.type("Work to chart", "Swap disks")
  expect warnings(tab, "waits")
    == ["“Migration” ends over a year from now, so a later run of this job may wait longer."]
  tab.type("Work to chart", "Reindex orders")
  expect warnings(tab, "waits").is_empty()
}

// The names of the freezes that a panel warns of.
fn warned_of(tab: BrowserTab, panel: Str) -> List<Text> {
  warnings(tab, panel).map(warning => warning.cut_text("”").0.replace("“", ""))
}

test "each place names the first to start of the distant freezes that apply to it" {
  set_time_limit(3m)
  limit = start_hour + 54 * 168
  var workspace = example.workspace(on_the_hour(start_hour))

  // They're saved in this order, and start in any. The first to start is the last to end, and the
  // last to start ends by a single hour after the limit.
  scopes: List<(Text, Scope)> = [("Main", :only(1)), ("DR", :only(2)), ("All", :everywhere)]
  places = each([0, 1, 2], [0, 2, 1], [1, 0, 2], [1, 2, 0], [2, 0, 1], [2, 1, 0])
  workspace.save_freeze(Freeze {
    id: 0,
    name: "Near",
    scope: :everywhere,
    from: Hour(limit - 9),
    until: Hour(limit),
  })

  for at, (name, scope) in scopes {
    (from, until) = (limit - 3 + places[at], limit + 3 - places[at])
    workspace.save_freeze(Freeze { id: 0, name, scope, from: Hour(from), until: Hour(until) })
  }

  tab = open_with(workspace)
  first = scopes[places.find(0) else panic("one is first")].0
  for panel in ["worst-wait", "best-hour", "waits"] { expect warned_of(tab, panel) == [first] }
  expect message(tab).ends_with(warning_of(first))
  for (job, own) in [("Reindex orders", 0), ("Swap disks", 1)] {
    tab.type("Work to chart", job)
    expect warned_of(tab, "waits") == [if places[own] < places[2] { scopes[own].0 } else { "All" }]
  }
}

fn warning_of_booking(job: Str, work: Str = "patch") -> Text {
  "The booking of “{job}” ends over a year from now, so a later {work} may wait longer."
}

test "a distant booking is warned of wherever a distant freeze would be" {
  set_time_limit(2m)
  var workspace = example.workspace(on_the_hour(start_hour))
  workspace.save_job(Job { ..workspace.jobs[1], name: "Other disks", scope: :only(3) })
  book(edit workspace, "Swap disks", arrival: start_hour + 54 * 168)
  tab = open_with(workspace)
  for panel in ["worst-wait", "best-hour", "waits"] {
    expect warnings(tab, panel) == [warning_of_booking("Swap disks")]
  }

  expect message(tab).ends_with(warning_of_booking("Swap disks"))
  expect tab.count(css("#jobs .distant")) == 1
  tab.type("Work to chart", "Other disks")
  expect warnings(tab, "waits") == [warning_of_booking("Swap disks", work: "run of this job")]
  for job in ["Reindex orders", "Swap disks"] {
    tab.type("Work to chart", job)
    expect warnings(tab, "waits").is_empty()
  }

  // It's on Sat 18 Mar 2028, and the one that starts first is named.
  add_freeze(tab, "Later", "2028-03-19", "2028-03-20")
  expect warnings(tab, "worst-wait") == [warning_of_booking("Swap disks")]
  add_freeze(tab, "Sooner", "2028-03-16", "2028-03-16")
  expect warnings(tab, "worst-wait") == [warning_of("Sooner")]
}

test "the worst wait beside a plan is shown with the warning that booking it would bring" {
  set_time_limit(2m)
  tab = open_tab("/")
  add_freeze(tab, "Year's end", "2028-03-06", "2028-03-06")
  show_plan(tab, "Swap disks", hours_ahead: 53 * 168)
  expect warnings(tab, "plan").is_empty()
  show_plan(tab, "Swap disks", hours_ahead: 54 * 168 - 1)
  expect warnings(tab, "plan") == [warning_of_booking("Swap disks")]
  expect warnings(tab, "worst-wait").is_empty()
}

// Whether that's said beside the worst wait, and whether it's said with the plan.
fn says_only_copy(tab: BrowserTab) -> (Bool, Bool) {
  (warnings(tab, "worst-wait").has(only_copy), warnings(tab, "plan").has(only_copy))
}

test "downtime on a lone server is said to take down the only copy" {
  tab = open_lone_server()
  expect says_only_copy(tab) == (true, true)
  tab.click("Change the patch")
  tab.type("What it needs", "Reduced service")
  tab.click("Save")
  expect says_only_copy(tab) == (false, false)
  add_job(tab, "Restart", 2)
  tab.type("Work to chart", "Restart")
  expect says_only_copy(tab) == (false, true)
}

test "the example only warns of taking down the only copy once every standby has been removed" {
  tab = open_tab("/")
  expect says_only_copy(tab) == (false, false)
  tab.type("Work to chart", "Swap disks")
  expect tab.has_text(css("#plan h2"), "Swap disks") and says_only_copy(tab) == (false, false)
  for standby in ["orders-dr", "orders-reports"] {
    expect says_only_copy(tab) == (false, false)
    tab.click("More for {standby}")
    tab.click("Remove")
  }

  expect says_only_copy(tab) == (true, true)
  expect tab.value(spare_list) == "1"
}

test "the warning about the only copy is shown just when the work would leave none up" {
  set_time_limit(3m)
  (server_count, spare) = each((1, 0), (1, 1), (1, 2), (2, 1), (3, 2))
  (impact, hours) = each((Impact.downtime, 2), (Impact.downtime, 9), (Impact.slowdown, 2))
  cluster = cluster_of(List.filled(server_count, week_with([(10, 6)])), spare: spare)
  jobs = [
    Job {
      id: 1,
      name: "One",
      scope: :only(10),
      work: Work { impact: :downtime, hours: 2, undo: 1 },
    },
    Job {
      id: 2,
      name: "All",
      scope: :everywhere,
      work: Work { impact: :downtime, hours: 2, undo: 1 },
    },
    Job {
      id: 3,
      name: "Slow",
      scope: :everywhere,
      work: Work { impact: :slowdown, hours: 2, undo: 1 },
    },
  ]

  tab = open_with(workspace_of(cluster, Work { impact, hours, undo: 1 }, jobs: jobs))
  can_go_offline = server_count == 1 and spare > 0
  patch_does = can_go_offline and impact == :downtime and hours == 2
  expect says_only_copy(tab) == (patch_does, patch_does)
  for job in jobs {
    tab.type("Work to chart", job.name)
    expect says_only_copy(tab) == (patch_does, can_go_offline and job.name != "Slow")
  }
}

test "the warnings fit a phone, even with a long name" {
  tab = open_lone_server()
  tab.resize(360, 740)
  add_freeze(tab, "a_very_long_name_".repeat(5), "2028-04-01", "2028-06-30")
  expect tab.count(css(".warning")) == 5
  expect not tab.overflows_horizontally(css("html"))
  for panel in ["worst-wait", "best-hour", "waits"] {
    expect not tab.overflows_horizontally(css("#{panel} .warning:last-of-type"))
  }
}
