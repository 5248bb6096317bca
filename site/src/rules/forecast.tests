import ./model
import ./samples {
  Drawn, booked, cluster_of, downtime, freeze, on_the_hour, scattered, scattered_work, slowdown,
  week_with, with_bookings,
}

fn one_window(freezes: List<Freeze>) -> Cluster {
  cluster_of([week_with([(10, 3)])], freezes: freezes)
}

fn forecast_of(cluster: Cluster) -> Forecast {
  Forecast.of(cluster, downtime(2, 1), period(cluster, on_the_hour(0))) else panic("it fits")
}

test "the worst arrival is the one that just misses the window" {
  forecast = forecast_of(one_window([]))
  expect (forecast.worst_arrival(), forecast.worst(), forecast.usual_worst) == (11, 169, 169)

  // The waits are 2 to 169, which average 85.5, and 84 of them are at most 85.
  expect forecast.average() == 86
  expect [1, 85, 168, 169].map(target => forecast.percent_within(target)) == [0, 50, 99, 100]
}

test "a freeze months away sets the worst wait, from the week before it" {
  forecast = forecast_of(one_window([freeze(168 * 30 + 12, 168 * 30 + 13)]))
  expect (forecast.worst_arrival(), forecast.worst()) == (168 * 29 + 11, 169 + 168)
  expect forecast.usual_worst == 169
}

fn weeks_tried(freezes: List<Freeze>) -> Int {
  period(one_window(freezes), on_the_hour(1000)).length() / 168
}

test "arrivals are tried for four weeks, or to a week past the freezes, for up to 54 weeks" {
  expect weeks_tried([freeze(0, 50)]) == 4
  expect weeks_tried([freeze(1001, 1000 + 168 * 9), freeze(1001, 1002)]) == 10
  expect weeks_tried([freeze(1001, 1001 + 168 * 9)]) == 11
  expect weeks_tried([freeze(1001, 80_000_000)]) == 54
  expect weeks_tried([freeze(70_000_000, 80_000_000)]) == 4
}

test "each wait is that of a plan made afresh for its hour" (drawn: Drawn) {
  (cluster, work) = (drawn.cluster(), drawn.work())
  forecast = Forecast.of(cluster, work, Span { from: 150, until: 360 })
  expect forecast?.waits == Planner.of(cluster, work).map(planner => {
    List.filled_by(210, offset => planner.plan(150 + offset).wait())
  })
}

test "a freeze is distant if it ends after the 54 weeks, by as little as an hour" {
  end = 1000 + 54 * 168
  cluster = one_window([freeze(end - 2, end), freeze(end - 1, end + 1)])
  expect distant_freezes(cluster, period(cluster, on_the_hour(1000))) == cluster.freezes[1..]
}

test "the waits are the model's, before, among and after long freezes" (seed: u64) {
  set_time_limit(2m)
  (cluster, work) = (scattered(seed, 1 + Int(seed % 6)), scattered_work(seed))
  forecast = Forecast.of(cluster, work, period(cluster, on_the_hour(100)))
  expect (forecast is not none) == model.ever_fits(cluster, work)
  found = forecast else return
  expect model.soonest_wait(cluster, work, found.worst_arrival()) == found.worst()
  for offset in 0..found.waits.size by 97 {
    expect model.soonest_wait(cluster, work, 100 + offset) == found.waits[offset]
  }
}

test "the year's waits are the model's, wherever the period ends" (seed: u64) {
  set_time_limit(2m)
  (cluster, work) = (scattered(seed, 1 + Int(seed % 6)), scattered_work(seed))
  forecast = Forecast.of(cluster, work, Span { from: 100, until: 101 }) else return
  for offset in 0..8736 by 397 {
    expect model.soonest_wait(cluster, work, 100 + offset) == forecast.year_waits[offset]
  }
}

// These are the owner's counts, for a year that runs from Monday 09:00.
test "the share counts each of the year's arrivals once" {
  (stocktake, year_end) = (freeze(120, 144), freeze(292 * 24, 308 * 24))
  for (freezes, on_time) in [([stocktake].list(), 8623), ([stocktake, year_end].list(), 8121)] {
    cluster = cluster_of([week_with([(120, 6)])], freezes: freezes)
    forecast =
      Forecast.of(cluster, downtime(2, 1), period(cluster, on_the_hour(9))) else panic("it fits")
    expect forecast.year_waits.count(wait => wait <= 168) == on_time
  }
}

type WeekAhead = Int where 0 <= it <= 60

test "a freeze in any week makes no figure look better" (seed: u64, week: WeekAhead, hours: u8) {
  (fewer, work) = (scattered(seed, 1 + Int(seed % 3)), scattered_work(seed))
  from = week * 168 + Int(seed % 168)
  more = Cluster { ..fewer, freezes: fewer.freezes + [freeze(from, from + 1 + hours)] }
  before = Forecast.of(fewer, work, period(fewer, on_the_hour(100))) else return
  after = Forecast.of(more, work, period(more, on_the_hour(100))) else panic("every freeze ends")
  expect after.worst() >= before.worst() and after.average() >= before.average()
  for target in [24, 72, 168] {
    expect after.percent_within(target) <= before.percent_within(target)
  }
}

fn booked_window(steps: List<BookedStep>) -> Cluster { Cluster { ..one_window([]), booked: steps } }

test "a booking months away sets the worst wait, and is left out of the usual worst" {
  forecast = forecast_of(booked_window([booked(10, 168 * 30 + 12, slowdown(1, 0))]))
  expect (forecast.worst_arrival(), forecast.worst()) == (168 * 29 + 11, 169 + 168)
  expect forecast.usual_worst == 169
}

test "a booked step and its undo time lengthen the period as a freeze of those hours does" {
  start = 1000 + each(0, 168 * 9 - 6, 168 * 9 - 5, 168 * 54 - 1, 168 * 54)
  cluster = booked_window([booked(10, start, downtime(4, 2))])
  expect period(cluster, on_the_hour(1000)).length() / 168
    == weeks_tried([freeze(start, start + 6)])
}

test "a booked step is distant if it ends after the 54 weeks, and could hold the work up" {
  end = 1000 + 54 * 168
  near = booked(10, end - 2, downtime(1, 1))
  (own, down_elsewhere) = (booked(10, end, slowdown(1, 0)), booked(11, end - 1, downtime(1, 1)))
  cluster = booked_window([near, own, down_elsewhere, booked(12, end, slowdown(1, 0))])
  expect distant_steps(cluster, downtime(2, 1), period(cluster, on_the_hour(1000)))
    == [down_elsewhere, own]
  expect distant_steps(cluster, slowdown(2, 1), period(cluster, on_the_hour(1000))) == [own]
}

test "the waits are the model's among bookings, which make no figure look better" (seed: u64) {
  set_time_limit(3m)
  (fewer, work) = (scattered(seed, 1 + Int(seed % 6)), scattered_work(seed))
  more = with_bookings(fewer, seed)
  before = Forecast.of(fewer, work, period(fewer, on_the_hour(100))) else return
  after = Forecast.of(more, work, period(more, on_the_hour(100))) else panic("every booking ends")
  expect model.soonest_wait(more, work, after.worst_arrival()) == after.worst()
  for offset in 0..after.waits.size by 59 {
    expect model.soonest_wait(more, work, 100 + offset) == after.waits[offset]
  }

  expect after.worst() >= before.worst() and after.average() >= before.average()
  expect after.percent_within(72) <= before.percent_within(72)
  expect after.usual_worst == before.usual_worst
}
