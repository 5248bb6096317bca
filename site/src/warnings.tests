// No figure or plan is shown without the warnings that go with it.
import test_tabs { BrowserTab, css, open_tab }
import ./steps { add_freeze, open_lone_server, worst_wait }

with test_tabs

fn warning_of(freeze: Str) -> Text {
  "“{freeze}” ends over a year from now, so a later patch may wait longer."
}

fn warnings(tab: BrowserTab, panel: Str) -> List<Text> { tab.texts(css("#{panel} .warning")) }

fn message(tab: BrowserTab) -> Text {
  tab.click("Copy a message")
  tab.copied() else panic("nothing was copied")
}

test "the headline, the advice, its message and the chart each warn of a distant freeze" {
  tab = open_lone_server()
  add_freeze(tab, "Migration", "2028-04-01", "2028-06-30")
  expect worst_wait(tab).starts_with("6 d 22 h ")
  expect tab.texts(css("#best-hour .answer")) == ["Fri 23:00–24:00 on db-0"]
  panels = ["worst-wait", "best-hour", "waits"]
  for panel in panels { expect warnings(tab, panel) == [warning_of("Migration")] }
  warned = message(tab)

  tab.click("Remove Migration")
  for panel in panels { expect warnings(tab, panel).is_empty() }
  expect warned == "{message(tab)} {warning_of("Migration")}"
}

test "a job's chart only warns of a freeze on one of its own servers" {
  tab = open_tab("/")
  add_freeze(tab, "Migration", "2028-04-01", "2028-06-30")
  tab.click("Edit Migration")
  tab.type("Servers", "Only orders-dr")
  tab.click("Save")
  expect warnings(tab, "waits") == [warning_of("Migration")]
  tab.type("Work to chart", "Swap disks")
  expect warnings(tab, "waits")
    == ["“Migration” ends over a year from now, so a later run of this job may wait longer."]
  tab.type("Work to chart", "Reindex orders")
  expect warnings(tab, "waits").is_empty()
}
