import random
import ./calendar { Hour, Present }
import ./plan { Planner, Step }
import ./samples {
  all_job, book, downtime, freeze, job_named, on_the_hour, partway_through, scattered,
  scattered_work, slowdown, trio, workspace_of,
}
import ./week { Access, Block, Slot, Week }

// Each booking's clashes, in the jobs' order.
fn clashes(workspace: Workspace, this_hour: Int = 9) -> List<List<Clash>> {
  bookings(workspace, partway_through(this_hour)).map(booking => booking.clashes)
}

fn booked_trio(names: [Str], spare: Int = 1) -> Workspace {
  var workspace = trio(spare: spare)
  workspace.save_job(all_job)
  for name in names { book(edit workspace, name) }
  workspace
}

test "a freeze on a step's server flags it, from its first hour to the end of its undo time" {
  var workspace = booked_trio(["A"])
  for harmless in [freeze(110, 120), freeze(126, 130), freeze(120, 126, scope: :only(11))] {
    workspace.save_freeze(harmless)
  }

  expect clashes(workspace) == [[]]
  workspace.save_freeze(each(freeze(119, 121), freeze(125, 126, scope: :only(10))))
  expect clashes(workspace) == [[:frozen("db1", "Freeze")]]
  expect clashes(workspace, this_hour: 125) == [[:frozen("db1", "Freeze")]]
  expect clashes(workspace, this_hour: 126) == [[]]
}

test "the window has to hold the hours that were booked, whatever the job needs now" {
  var workspace = booked_trio(["A"])
  workspace.paint(10, Block { anchor: 125, corner: 125 }, :reduced)
  expect clashes(workspace) == [[:no_window("db1")]]
  a = job_named(workspace, "A")
  workspace.save_job(
    Job { ..a, work: each(slowdown(4, 2), downtime(3, 2), downtime(4, 1), downtime(5, 1)) },
    replacing: a,
  )
  expect clashes(workspace) == [[:no_window("db1"), :other_work]]
}

test "too many copies down flags each booking that's down then, and no other" {
  var workspace = booked_trio(["A", "B", "C"], spare: 2)
  workspace.save_job(Job { id: 0, name: "Slow", scope: :only(12), work: slowdown(6, 0) })
  book(edit workspace, "Slow")
  workspace.set_spare(1)
  expect clashes(workspace) == [[:too_many_down(120)], [:too_many_down(120)], [], []]
}

test "a step that's over no longer counts as a copy down" {
  var workspace = booked_trio(["A"], spare: 2)
  workspace.save_job(Job { id: 0, name: "Brief", scope: :only(11), work: downtime(2, 1) })
  book(edit workspace, "Brief")
  workspace.set_spare(1)
  expect clashes(workspace, this_hour: 122) == [[:too_many_down(120)], [:too_many_down(120)]]
  expect clashes(workspace, this_hour: 123) == [[], []]
}

test "a job on every server is flagged by a new standby or another main server" {
  var workspace = booked_trio(["A", "All"])
  workspace.rename_server(10, "renamed", "")
  workspace.remove_standby(11)
  expect clashes(workspace) == [[], []]
  var grown = copy workspace
  grown.add_standby("db4", "", Week.filled(:free))
  expect clashes(grown) == [[], [:other_servers]]
  workspace.make_main(10)
  expect clashes(workspace) == [[], [:other_main]]
  workspace.remove_standby(12)
  expect clashes(workspace) == [[], [:other_main]]
}

test "a job is flagged by being moved to other servers, or to more or fewer" {
  (name, server_id) = each(("A", some(11)), ("A", none), ("All", some(12)))
  var workspace = booked_trio([name])
  job = job_named(workspace, name)
  workspace.save_job(
    Job { ..job, scope: if server_id is some(id) { :only(id) } else { :everywhere } },
    replacing: job,
  )
  expect clashes(workspace) == [[:other_servers]]
}

test "the spare copy that goes with a standby can leave too many booked down" {
  var workspace = booked_trio(["A", "C"], spare: 2)
  workspace.remove_standby(11)
  expect clashes(workspace) == [[:too_many_down(120)], [:too_many_down(120)]]
}

test "a booking keeps its first start, and is past once its last undo time ends" {
  workspace = booked_trio(["All"])
  hours = [9, 123, 290, 291]
  expect hours.map(
    hour => (
      bookings(workspace, partway_through(hour))[0].start,
      bookings(workspace, partway_through(hour))[0].is_past,
    )
  ) == [(120, false), (120, false), (120, false), (120, true)]
  expect hours.map(hour => Int(upcoming(workspace, partway_through(hour)).size)) == [3, 2, 1, 0]
}

test "steps that start together are listed in the servers' order, whatever their ids" {
  var workspace = booked_trio(["C", "B", "A"], spare: 2)
  expect upcoming(workspace, partway_through(9)).map(step => step.server_id) == [11, 12, 10]
  workspace.make_main(11)
  expect upcoming(workspace, partway_through(9)).map(step => step.server_id) == [12, 11, 10]
}

fn flagged_ids(workspace: Workspace, this_hour: Int) -> List<Int> {
  bookings(workspace, partway_through(this_hour))
    .filter(it => not it.clashes.is_empty())
    .map(it => it.job.id)
}

// Goes an hour at a time, and calls none of the rules.
fn expect_sound(workspace: Workspace, this_hour: Int) {
  (cluster, flagged) = (workspace.cluster, flagged_ids(workspace, this_hour))
  var held = Set<(Int, Int)>(), down = Map<Int, Int>()
  for step in cluster.booked {
    end = step.start + step.work.hours + step.work.undo
    week = (cluster.server(step.server_id) else panic("its server is there")).week
    for hour in step.start..end {
      expect not held.has((step.server_id, hour))
      held.add((step.server_id, hour))
      if end <= this_hour or flagged.has(step.job_id) { continue }
      access = week.hours[hour % 168]
      expect access == :free or (access == :reduced and step.work.impact == :slowdown)
      expect not cluster.freezes.any(it => {
        it.from <= hour < it.until
          and (it.scope == :everywhere or it.scope == :only(step.server_id))
      })

      if step.work.impact == :downtime { down.get_or_insert(hour, 0) += 1 }
    }
  }

  expect down.all((_, count) => count <= cluster.spare)
}

// The booked steps after a job's are put off, going an hour at a time from README.md's words.
fn put_off_by_hand(booked: [BookedStep], job_id: Int, now: Int) -> List<BookedStep> {
  var after = List<BookedStep>(), held = Set<(Int, Int)>()
  for was in booked {
    var step = copy was
    if step.job_id == job_id and step.start >= now { step.start += 7 * 24 }
    for hour in step.start..step.start + step.work.hours + step.work.undo {
      if held.has((step.server_id, hour)) { return booked }
      held.add((step.server_id, hour))
    }

    after.push(step)
  }

  after
}

// Plans a job and asks to book it, and checks both against the work that's under way.
fn plan_again(edit workspace: Workspace, job: Job, present: Present, arrival: Int) {
  cluster = workspace.cluster_for_planning(job, present)
  planner = Planner.of(cluster, job.work) else return
  steps = planner.plan(arrival).steps
  under_way = workspace.cluster.booked.filter(it => {
    it.start < present.now and present.this_hour < it.start + it.work.hours + it.work.undo
  })

  length = job.work.hours + job.work.undo
  for step in steps {
    for hour in step.start..step.start + length {
      held = under_way.filter(it => hour < it.start + it.work.hours + it.work.undo)
      down = held.count(it => it.work.impact == :downtime)
        + steps.count(it => it.start <= hour < it.start + length)
      expect job.work.impact == :slowdown or down <= cluster.spare
      expect held.all(it => it.server_id != cluster.servers[step.server].id)
    }
  }

  is_booked = workspace.book(job, cluster.servers.map(it => it.id), steps, present)
  expect is_booked == under_way.all(it => it.job_id != job.id)
}

test "a job is under way from when a step's start has passed until the last such step ends" {
  var workspace = booked_trio([], spare: 2)
  steps = List.filled_by(3, at => Step { server: at, start: [121, 120, 288][at] })
  expect workspace.book(job_named(workspace, "All"), [10, 11, 12], steps, on_the_hour(9))
  hours = [(119, 120), (120, 120), (120, 121), (121, 122), (123, 124), (124, 124), (288, 289)]
  expect hours.map(((this_hour, now)) => workspace.under_way_until(4, Present { this_hour, now }))
    == [none, none, 123, 124, 124, none, 291]
  expect workspace.under_way_until(1, on_the_hour(122)) is none
}

test "through any edits, bookings stay put, and those that aren't flagged keep the rules" (
  seed: u64,
) {
  set_time_limit(3m)
  var rng = random.new(seed), this_hour = 0
  cluster = scattered(seed, 1 + Int(seed % 5))
  jobs = List.filled_by(6, at => Job {
    id: at + 1,
    name: "{at}",
    scope: if at < 2 { :everywhere } else { :only(10 + at % cluster.servers.size) },
    work: scattered_work(seed +% u64(at)),
  })

  var workspace = workspace_of(cluster, downtime(2, 1), jobs: jobs)
  for _ in 0..50 {
    job = copy workspace.jobs[rng.below(workspace.jobs.size)]
    server = copy workspace.cluster.servers[rng.below(workspace.cluster.servers.size)]
    (from, slot) = (Hour(this_hour + rng.below(300)), Slot(rng.below(168)))
    var kept = copy workspace.cluster.booked
    match rng.below(21) {
      0 => workspace.save_freeze(freeze(from, from + 1 + rng.below(48)))
      1 => workspace.paint(server.id, Block { anchor: slot, corner: 0 }, Access.all[rng.below(3)])
      2 => workspace.set_spare(rng.below(4))
      3 => workspace.make_main(server.id)
      4 => workspace.add_standby("new", "", server.week)
      5 => workspace.save_job(Job { ..job, work: scattered_work(u64(from)) }, replacing: job)
      6 => this_hour += rng.below(100)
      12 => {
        // The time seldom falls in a step by chance.
        next = upcoming(workspace, partway_through(this_hour)).first()
        this_hour = max(this_hour, (next?.start else 0) + rng.below(3))
      }
      7 => {
        workspace.remove_standby(server.id)
        kept.retain(it => {
          workspace.cluster.server(it.server_id) is not none
            and workspace.jobs.any(other => other.id == it.job_id)
        })
      }
      8..=11 => {
        (seen, now) = (workspace.steps_booked_for(job.id), this_hour + rng.below(2))
        _ = workspace.put_off(job.id, seen, Present { this_hour, now })
        kept = put_off_by_hand(kept, job.id, now)
      }
      else => {
        flagged = flagged_ids(workspace, this_hour)
        present = Present { this_hour, now: this_hour + rng.below(2) }
        plan_again(edit workspace, job, present, present.now + rng.below(24))
        expect flagged_ids(workspace, this_hour).all(id => flagged.has(id))
        if workspace.cluster.booked != kept {
          expect not flagged_ids(workspace, this_hour).has(job.id)
          kept = kept.filter(it => it.job_id != job.id) + workspace.steps_booked_for(job.id)
        }
      }
    }

    expect workspace.cluster.booked == kept
    expect_sound(workspace, this_hour)
  }
}
