import ./openings { Openings }
import ./samples { Drawn, cluster_of, downtime, week_with }
import ./week { Week }

fn asked(week: Week, work: Work) -> Text? {
  shortfall(cluster_of([week]).servers[0], work).map(request => request.hours_text())
}

test "joining two short windows beats stretching the longest" {
  week = week_with([(1, 2), (4, 2), (7, 2), (50, 4)])
  expect asked(week, downtime(6, 2)) == "Mon 03:00–04:00, Mon 06:00–07:00"
  expect asked(week, downtime(3, 1)) is none
}

test "hours of reduced service are asked for before untouchable ones" {
  var week = week_with([(167, 2)], access: :reduced)
  for hour in 164..167 { week.open(hour, :downtime) }
  expect asked(week, downtime(4, 1)) == "Sun 23:00–Mon 01:00"
}

test "work that's longer than a week needs every hour of it" {
  expect asked(week_with([(0, 166)]), downtime(168, 20)) == "Sun 22:00–24:00"
  expect asked(Week.filled(:free), downtime(168, 20)) is none
}

test "there's a shortfall just when the work never fits, and granting it mends that" (
  drawn: Drawn,
) {
  var server = copy drawn.cluster().servers[0]
  work = Work { ..drawn.work(), undo: 3 }
  request = shortfall(server, work)
  expect (request is none) == (Openings.of(cluster_of([server.week]), work) is not none)
  for hour in request?.hours else [] { server.week.open(hour, work.impact) }
  expect Openings.of(cluster_of([server.week]), work) is not none
}
