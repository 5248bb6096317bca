// Finds the extra hour that's most worth asking for, by granting each in turn and planning again.
import ./calendar { Present, Span }
import ./cluster { Work, is_for }
import ./forecast { Forecast }
import ./openings { has_window }
import ./plan { Planner, has_no_plan }
import ./request { Request }
import ./week { Access, Impact, Week, permits, week_hours }
import ./workspace { Job, Workspace }

const max_offers = 3

// How a workspace fares. `worst` is the patch's longest wait, or none if it never fits, and `total`
// adds up its waits for the arrivals of the next 52 weeks.
pub data Outcome { worst: Int?, total: Int, stuck_jobs: List<Job> }

pub fn Outcome.of(workspace: Workspace, arrivals: Span) -> Outcome {
  forecast = Forecast.of(workspace.cluster, workspace.patch, arrivals)
  Outcome {
    worst: forecast?.worst(),
    total: forecast?.year_waits.sum() else 0,
    stuck_jobs: stuck_jobs(workspace),
  }
}

// The lower the better. The worst wait counts most, then the jobs that fit, and then the average.
fn Outcome.rank(self) -> (Int, Int, Int) { (@worst else Int.max_value(), @stuck_jobs.size, @total) }

spec fn is_stuck(workspace: Workspace, job: Job) -> Bool {
  (job.work.impact == :downtime and workspace.cluster.spare == 0)
    or any server in workspace.cluster.servers {
      is_for(job.scope, server) and not has_window(server.week, job.work)
    }
}

pub fn stuck_jobs(workspace: Workspace) -> List<Job> {
  claim result == workspace.jobs.filter(job => is_stuck(workspace, job))

  // She's never told to give up on a job that could be done.
  claim every job in result {
    every present: Present {
      has_no_plan(workspace.cluster_for_planning(job, present), job.work)
    }
  }

  stuck =
    workspace.jobs.filter(job => Planner.of(workspace.cluster_narrowed_to(job), job.work) is none)
  prove every job in stuck {
    every present: Present {
      has_no_plan(workspace.cluster_for_planning(job, present), job.work)
    }
  } by {
    prove Planner.of(workspace.cluster_for_planning(job, present), job.work) is none
  }

  stuck
}

// An hour that could be asked for, on the server that has this id.
pub data Ask { server_id: Int, slot: Int, impact: Impact, was: Access }

pub fn Ask.request(self) -> Request {
  Request { server_id: @server_id, hours: [@slot], impact: @impact }
}

// An hour can only help if it lets the patch or a stuck job start where it couldn't before.
pub fn worth_trying(workspace: Workspace) -> List<Ask> {
  stuck = stuck_jobs(workspace)
  var asks = List<Ask>()
  for server in workspace.cluster.servers {
    works = [workspace.patch] + stuck.filter(job => job.scope.has(server)).map(job => job.work)
    for slot in 0..week_hours {
      for impact in Impact.all {
        if works.any(work => work.impact == impact and completes_window(server.week, slot, work)) {
          asks.push(Ask { server_id: server.id, slot, impact, was: server.week.at(slot) })
        }
      }
    }
  }

  asks
}

// Whether this hour is closed, and would make room for the work along with the hours around it.
fn completes_window(week: Week, slot: Int, work: Work) -> Bool {
  not permits(week.at(slot), work.impact) and week.has_room_around(slot, work.length(), work.impact)
}

pub data Offer { key ask: Ask, outcome: Outcome }

pub fn weigh(workspace: Workspace, ask: Ask, arrivals: Span) -> Offer {
  var granted = copy workspace
  granted.grant(ask.request())
  Offer { ask, outcome: Outcome.of(granted, arrivals) }
}

// Of two hours that help equally, a team will sooner give up one that's already reduced service,
// and will sooner allow reduced service than downtime.
fn Ask.difficulty(self) -> Int { Int(@was == :untouchable) + Int(@impact == :downtime) }

// The README's order. Letting the patch fit comes first, then its worst wait, then the jobs that
// fit, and then its average wait.
spec fn is_better(a: Outcome, b: Outcome) -> Bool {
  (worst_a, worst_b) = (a.worst else Int.max_value(), b.worst else Int.max_value())
  if worst_a != worst_b { return worst_a < worst_b }
  if a.stuck_jobs.size != b.stuck_jobs.size { return a.stuck_jobs.size < b.stuck_jobs.size }
  a.total < b.total
}

// The few offers that do the most good, best first. One that does none is left out.
pub fn best_offers(now: Outcome, offers: [Offer]) -> List<Offer> {
  claim every offer in result { offers.has(offer) and is_better(offer.outcome, now) }

  // No hour that was weighed does better than the first. If there's no first, none of them helps.
  claim every offer in offers {
    not is_better(offer.outcome, result.first()?.outcome else now)
  }

  helpful = offers.filter(offer => offer.outcome.rank() < now.rank())
  var best = List<Offer>()
  for offer in helpful.sorted_by(it => (it.outcome.rank(), it.ask.difficulty())) {
    is_repeat =
      best.any(it => it.ask.server_id == offer.ask.server_id and it.ask.slot == offer.ask.slot)
    if best.size < max_offers and not is_repeat { best.push(offer) }
  }

  best
}
