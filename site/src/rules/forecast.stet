// How long some work would wait, for each hour at which it might arrive.
import ./calendar { Present, Span }
import ./cluster {
  BookedStep, Cluster, Freeze, Work, applies_to, bears_on, end_of, is_dated, thawed,
}
import ./plan { Plan, Planner, Step, has_no_plan, is_in_order, is_safe, is_soonest, is_wait }
import ./shifts
import ./week { week_hours }

const min_weeks = 4
pub const max_weeks = 54
pub const year_weeks = 52
const year_hours = year_weeks * week_hours

// The arrivals to try. They run from now until a whole week after the last freeze or booked step,
// since every later one repeats that week. Those that are over a year away have to wait their turn.
pub fn period(cluster: Cluster, present: Present) -> Span {
  spec now = present.now
  claim result.from == now and 4 * 168 <= result.until - now <= 54 * 168
  claim every freeze in cluster.freezes {
    if freeze.from < now + 54 * 168 { result.until >= min(freeze.until + 168, now + 54 * 168) }
  }

  claim every booked in cluster.booked {
    if booked.start < now + 54 * 168 { result.until >= min(end_of(booked) + 168, now + 54 * 168) }
  }

  // It's whole weeks, and no more of them than some freeze or booked step calls for.
  claim (result.until - now) % 168 == 0
  claim result.until == now + 4 * 168 or any span: Span {
    is_dated(cluster, span) and span.from < now + 54 * 168 and result.until < span.until + 2 * 168
  }

  // One is only left outside if it ends over a year from now, as the page's warning says.
  claim every freeze in cluster.freezes {
    freeze.until <= result.until or freeze.until > now + 54 * 168
  }

  claim every booked in cluster.booked {
    end_of(booked) <= result.until or end_of(booked) > now + 54 * 168
  }

  var weeks = min_weeks
  for span in cluster.dated() {
    if span.from < present.now + max_weeks * week_hours {
      weeks = max(weeks, (span.until - present.now).ceil_div(week_hours) + 1)
    }
  }

  Span { from: present.now, until: present.now + min(weeks, max_weeks) * week_hours }
}

// The arrival whose plan is shown. The period moves with the clock and changes with the workspace.
pub fn shown_arrival(chosen: Int?, arrivals: Span, worst: Int) -> Int {
  require arrivals.from < arrivals.until
  claim if chosen is none { result == worst }

  // Once she has chosen an hour, the chart has none that's nearer to it than the one that's shown.
  claim if chosen is some(hour) {
    arrivals.from <= result < arrivals.until and every other in arrivals.from..arrivals.until {
      (result - hour).abs() <= (other - hour).abs()
    }
  }

  hour = chosen else return worst
  hour.clamp(arrivals.from, arrivals.until - 1)
}

// The freezes and booked steps that run on past the arrivals that are tried. A later arrival could
// meet one of them, and wait longer than the worst that's shown.
pub data Distant { freezes: List<Freeze>, steps: List<BookedStep> }

pub fn Distant.of(cluster: Cluster, work: Work, arrivals: Span) -> Distant {
  Distant {
    freezes: distant_freezes(cluster, arrivals),
    steps: distant_steps(cluster, work, arrivals),
  }
}

fn distant_freezes(cluster: Cluster, arrivals: Span) -> List<Freeze> {
  claim every freeze in result {
    cluster.freezes.has(freeze) and freeze.until > arrivals.until and applies_to(freeze, cluster)
  }

  // None is left out, and the page names the first, which is the one that starts first.
  claim every freeze in cluster.freezes {
    if freeze.until > arrivals.until and applies_to(freeze, cluster) {
      result.has(freeze) and result[0].from <= freeze.from
    }
  }

  cluster.freezes
    .filter(freeze => freeze.until > arrivals.until and cluster.is_under(freeze))
    .sorted_by(freeze => freeze.from)
}

fn distant_steps(cluster: Cluster, work: Work, arrivals: Span) -> List<BookedStep> {
  claim every booked in result {
    cluster.booked.has(booked)
      and end_of(booked) > arrivals.until
      and bears_on(booked, cluster, work)
  }

  claim every booked in cluster.booked {
    if end_of(booked) > arrivals.until and bears_on(booked, cluster, work) {
      result.has(booked) and result[0].start <= booked.start
    }
  }

  cluster.booked
    .filter(booked => booked.until() > arrivals.until and cluster.competes_with(booked, work))
    .sorted_by(booked => booked.start)
}

// `waits` has the wait for an arrival at `from`, and at each hour after it that was asked about.
// `year_waits` begins there too, but always covers 52 weeks, so that two forecasts can be compared.
// `usual_worst` is the longest wait that there would be with no freezes or bookings.
pub data Forecast { from: Int, waits: List<Int>, year_waits: List<Int>, usual_worst: Int }
  where waits.size > 0 and year_waits.size == year_hours

spec fn are_waits(cluster: Cluster, work: Work, from: Int, waits: [Int]) -> Bool {
  every offset, wait in waits { is_wait(cluster, work, from + offset, wait) }
}

// Returns none if the work never fits.
pub fn Forecast.of(cluster: Cluster, work: Work, arrivals: Span) -> Forecast? {
  require 0 <= arrivals.from < arrivals.until
  claim terminates
  claim if result is none { has_no_plan(cluster, work) }

  // Each wait is that of the soonest safe plan for its hour.
  claim if result is some(forecast) {
    forecast.from == arrivals.from
      and forecast.waits.size == arrivals.until - arrivals.from
      and are_waits(cluster, work, arrivals.from, forecast.waits)
      and forecast.year_waits.size == 8736
      and are_waits(cluster, work, arrivals.from, forecast.year_waits)
  }

  claim if result is some(forecast) {
    any usual: List<Int> {
      usual.size == week_hours
        and are_waits(thawed(cluster), work, 0, usual)
        and usual.max() == forecast.usual_worst
    }
  }

  usual = try usual_waits(cluster, work)
  usual_worst = usual.max() else panic("a week has hours")
  usual_week = List.filled_by(week_hours, offset => usual[(arrivals.from + offset) % week_hours])
  var cursor = Cursor { planner: try Planner.of(cluster, work) }
  var waits = List<Int>()
  dated = cluster.dated()
  for week in 0..max(arrivals.length().ceil_div(week_hours), year_weeks) {
    invariant waits.size == week * week_hours and are_waits(cluster, work, arrivals.from, waits)

    // A freeze or a booking can't help, so the usual plan is still the best unless one touches it.
    // The best hour takes hundreds of forecasts, so a week that's far from any is settled at once.
    start = arrivals.from + week * week_hours
    reach = start + week_hours + usual_worst + work.undo
    near = dated.filter(span => span.from < reach and start < span.until)
    if near.is_empty() {
      // No usual plan for this week runs on as far as `reach`.
      prove every offset, wait in usual_week { is_wait(cluster, work, start + offset, wait) } by {
        shifts.usual_wait_stands(cluster, work, start + offset, wait)
      }

      waits.extend(usual_week)
      continue
    }

    for offset, usual_wait in usual_week {
      arrival = start + offset
      end = arrival + usual_wait + work.undo
      if near.any(span => span.from < end and arrival < span.until) {
        waits.push(cursor.wait_from(arrival))
      } else {
        proof shifts.usual_wait_stands(cluster, work, arrival, usual_wait)
        waits.push(usual_wait)
      }
    }
  }

  asked = waits[..arrivals.length()].list()
  waits.truncate(year_hours)
  Forecast { from: arrivals.from, waits: asked, year_waits: waits, usual_worst }
}

// The wait from each slot of a week, if there were no freezes or bookings.
fn usual_waits(cluster: Cluster, work: Work) -> List<Int>? {
  claim if result is none { has_no_plan(cluster, work) }
  claim if result is some(waits) {
    waits.size == week_hours and are_waits(thawed(cluster), work, 0, waits)
  }

  var cursor = Cursor {
    planner: try Planner.of(Cluster { ..cluster, freezes: [], booked: [] }, work),
  }

  var waits = List<Int>()
  for slot in 0..week_hours { waits.push(cursor.wait_from(slot)) }
  waits
}

// Goes forward through the arrivals. A plan stays the best one until its first step has been
// missed.
type Cursor { planner: Planner, latest: Plan? = none }
  claim if @latest is some(plan) {
    (cluster, work) = (@planner.openings.cluster, @planner.openings.work)
    plan.work == work
      and is_in_order(plan.steps)
      and is_safe(cluster, work, plan.arrival, plan.steps)
      and is_soonest(cluster, work, plan.arrival, plan.steps[plan.steps.size - 1].start)
  }

spec fn Cursor.can_reach(self, arrival: Int) -> Bool {
  if @latest is some(plan) { plan.arrival <= arrival } else { true }
}

fn Cursor.wait_from(edit self, arrival: Int) -> Int {
  proved require @can_reach(arrival)
  claim @can_reach(arrival) and @planner == old @planner
  claim is_wait(@planner.openings.cluster, @planner.openings.work, arrival, result)

  if @latest is some(plan) and arrival <= plan.steps[0].start { return plan.done() - arrival }
  fresh = @planner.plan(arrival)
  @latest = fresh
  fresh.wait()
}

// How many hours after `from` the first of the unluckiest arrivals comes.
pub fn Forecast.worst_offset(self) -> Size {
  claim result < @waits.size and every wait in @waits { wait <= @waits[result] }
  claim every earlier in 0..result { @waits[earlier] < @waits[result] }

  var worst: Size = 0
  for offset, wait in @waits {
    if wait > @waits[worst] { worst = offset }
  }

  worst
}

pub fn Forecast.worst(self) -> Int {
  claim @waits.has(result) and every wait in @waits { wait <= result }

  @waits[@worst_offset()]
}

pub fn Forecast.worst_arrival(self) -> Int { @from + @worst_offset() }

// This and `percent_within` cover the year. It's to the nearest hour.
pub fn Forecast.average(self) -> Int {
  claim if @year_waits.sum() >= 0 {
    2 * (result * @year_waits.size - @year_waits.sum()).abs() <= @year_waits.size
  }

  (@year_waits.sum() + @year_waits.size / 2) / @year_waits.size
}

// It's rounded down, so 100% means that no arrival at all is late.
pub fn Forecast.percent_within(self, target: Int) -> Int {
  claim (result == 100) == every wait in @year_waits { wait <= target }
  claim 0
    <= @year_waits.count(wait => wait <= target) * 100 - result * @year_waits.size
    < @year_waits.size

  @year_waits.count(wait => wait <= target) * 100 / @year_waits.size
}

// The worst wait in the headline or in a chart is the true wait for the hour that it names. Unless
// there's a distant freeze or booking to warn of, no arrival from now on waits longer, however far
// off. A job's chart takes its period from the `whole` cluster, which has the job's own booking.
pub proof fn worst_wait_is_the_worst(
  whole: Cluster,
  cluster: Cluster,
  work: Work,
  present: Present,
  arrival: Int,
  wait: Int,
) {
  spec now = present.now

  require now >= 0

  spec arrivals = period(whole, present)
  claim if Forecast.of(cluster, work, arrivals) returns some(forecast) {
    distant = Distant.of(cluster, work, arrivals)
    is_covered =
      arrival < arrivals.until or (distant.freezes.is_empty() and distant.steps.is_empty())
    now <= forecast.worst_arrival() < arrivals.until
      and is_wait(cluster, work, forecast.worst_arrival(), forecast.worst())
      and if arrival >= now and is_covered and is_wait(cluster, work, arrival, wait) {
        wait <= forecast.worst()
      }
  }

  if Forecast.of(cluster, work, arrivals) returns some(forecast)
      and arrival >= now
      and is_wait(cluster, work, arrival, wait) {
    if arrival >= arrivals.until
        and distant_freezes(cluster, arrivals).is_empty()
        and distant_steps(cluster, work, arrivals).is_empty() {
      offset = (arrival - now) % week_hours
      shifts.later_is_no_worse(cluster, work, now + offset, forecast.waits[offset], arrival, wait)
    }
  }
}

// Whether the two differ only in that `more` has other freezes and booked steps as well.
pub spec fn adds_to(fewer: Cluster, more: Cluster) -> Bool {
  more.servers == fewer.servers
    and more.spare == fewer.spare
    and (every freeze in fewer.freezes { more.freezes.has(freeze) })
    and more.booked.size >= fewer.booked.size
    and more.booked[..fewer.booked.size] == fewer.booked
}

// No figure looks better for there being more freezes or bookings, wherever and whenever those are.
pub proof fn additions_never_flatter(
  fewer: Cluster,
  more: Cluster,
  work: Work,
  present: Present,
  target: Int,
) {
  spec now = present.now

  require now >= 0 and adds_to(fewer, more)

  claim if Forecast.of(fewer, work, period(fewer, present)) returns some(before)
      and Forecast.of(more, work, period(more, present)) returns some(after) {
    after.worst() >= before.worst()
      and after.average() >= before.average()
      and after.percent_within(target) <= before.percent_within(target)
  }

  if Forecast.of(fewer, work, period(fewer, present)) returns some(before)
      and Forecast.of(more, work, period(more, present)) returns some(after) {
    // The worst arrival from before is still among those that are tried.
    prove before.waits.size <= after.waits.size
    worst = before.worst_offset()
    additions_only_delay(fewer, more, work, now + worst, before.waits[worst], after.waits[worst])
    prove every at, wait in before.year_waits { wait <= after.year_waits[at] } by {
      additions_only_delay(fewer, more, work, now + at, wait, after.year_waits[at])
    }

    longer_waits_score_worse(before.year_waits, after.year_waits, target)
  }
}

proof fn additions_only_delay(
  fewer: Cluster,
  more: Cluster,
  work: Work,
  arrival: Int,
  before: Int,
  after: Int,
) {
  require adds_to(fewer, more)
  require is_wait(fewer, work, arrival, before) and is_wait(more, work, arrival, after)
  claim before <= after

  prove more.booked == fewer.booked + more.booked[fewer.booked.size..]
  prove every steps: List<Step> {
    if is_safe(more, work, arrival, steps) { is_safe(fewer, work, arrival, steps) }
  }
}

proof fn longer_waits_score_worse(before: [Int], after: [Int], target: Int) {
  require before.size == after.size and every at, wait in before { wait <= after[at] }
  claim before.sum() <= after.sum()
  claim before.count(wait => wait <= target) >= after.count(wait => wait <= target)

  if before.size > 0 { longer_waits_score_worse(before[1..], after[1..], target) }
}
