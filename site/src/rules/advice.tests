import ./cluster { Cluster, Scope }
import ./model
import ./samples {
  Drawn, cluster_of, downtime, freeze, scattered, scattered_work, week_with, workspace_of,
}

const arrivals = Span { from: 100, until: 436 }

fn advice(workspace: Workspace) -> List<Offer> {
  offers = worth_trying(workspace).map(ask => weigh(workspace, ask, arrivals))
  best_offers(Outcome.of(workspace, arrivals), offers)
}

// Each hour, with the worst wait that it would leave.
fn advised(workspace: Workspace) -> List<(Int, Int?)> {
  advice(workspace).map(offer => (offer.ask.slot, offer.outcome.worst))
}

test "an hour that makes a second window beats one that stretches the first" {
  cluster = cluster_of([week_with([(10, 3), (100, 2)])])
  expect advised(workspace_of(cluster, downtime(2, 1))) == [(99, 90), (102, 91), (9, 168)]
}

test "of two hours that help equally, the one that's already reduced service comes first" {
  var week = week_with([(10, 2)])
  week.hours[12] = :reduced
  expect advised(workspace_of(cluster_of([week]), downtime(2, 1))) == [(12, 169), (9, 169)]
}

test "of two hours that shorten the wait equally, the one that lets a job fit comes first" {
  cluster = cluster_of([week_with([(10, 3), (14, 1)])])
  job = Job { id: 1, name: "Long", scope: :only(10), work: downtime(4, 1) }
  offers = advice(workspace_of(cluster, downtime(2, 1), jobs: [job]))
  expect offers.map(it => (it.ask.slot, it.outcome.stuck_jobs.size)) == [(13, 0), (9, 1)]
}

test "an hour is advised once, and for no more than the help needs" {
  // With no copy to spare, downtime would do the job no good.
  cluster = cluster_of([week_with([(10, 2)])], spare: 0)
  job = Job { id: 1, name: "Long", scope: :everywhere, work: downtime(2, 1) }
  offers = advice(workspace_of(cluster, Work { impact: :slowdown, hours: 2, undo: 1 }, jobs: [job]))
  expect offers.map(it => (it.ask.slot, it.ask.impact))
    == [(9, Impact.slowdown), (12, Impact.slowdown)]
}

test "an hour that a freeze would cancel isn't advised" {
  cluster = cluster_of([week_with([(10, 3), (100, 2)])], freezes: [freeze(267, 268)])
  expect advised(workspace_of(cluster, downtime(2, 1))).first() == (102, some(91))
}

test "nothing is advised if no one hour would help" {
  expect advised(workspace_of(cluster_of([week_with([(10, 1)])]), downtime(2, 1))).is_empty()
  expect advised(workspace_of(cluster_of([Week.filled(:free)]), downtime(2, 1))).is_empty()
}

test "the last closed hour of the week is worth asking for, however long the patch" {
  workspace = workspace_of(cluster_of([week_with([(1, 167)])]), downtime(168, 30))
  expect advised(workspace) == [(0, 168)]
}

test "no hour that was passed over would have helped" (drawn: Drawn, job_is_slowdown: Bool) {
  work = Work { impact: if job_is_slowdown { :slowdown } else { :downtime }, hours: 4, undo: 1 }
  job = Job { id: 1, name: "Long", scope: :only(10), work }
  workspace = workspace_of(drawn.cluster(), drawn.work(), jobs: [job])
  (tried, now) = (worth_trying(workspace), Outcome.of(workspace, arrivals))

  // The drawn windows all lie in these hours.
  for hour in 162..186 {
    for server in workspace.cluster.servers {
      ask = Ask { server_id: server.id, slot: hour % 168, impact: :downtime, was: :free }
      if not tried.any(it => it.server_id == ask.server_id and it.slot == ask.slot) {
        expect weigh(workspace, ask, arrivals).outcome == now
      }
    }
  }
}

// What follows tries every hour of every server, and does its own granting and ranking. All that
// it takes from the program is the forecast, whose waits are proved.
data Score { worst: Int, stuck_jobs: Int, total: Int, concession: Int }
Score is Ordered

const forever = 1_000_000

fn score(workspace: Workspace, cluster: Cluster, concession: Int) -> Score {
  year = Span { from: arrivals.from, until: arrivals.from + 8736 }
  waits = Forecast.of(cluster, workspace.patch, year)?.waits else []
  worst = waits[..min(waits.size, arrivals.length())].max() else forever
  stuck = workspace.jobs.count(job => {
    servers = cluster.servers.filter(it => job.scope == :everywhere or job.scope == :only(it.id))
    not model.ever_fits(Cluster { ..cluster, servers }, job.work)
  })

  Score { worst, stuck_jobs: stuck, total: waits.sum(), concession }
}

// It's none if that would be no concession at all.
fn score_with(workspace: Workspace, server: Size, slot: Int, access: Access) -> Score? {
  var cluster = copy workspace.cluster
  was = replace(edit cluster.servers[server].week.hours[slot], access)
  if was == :free or was == access { return none }
  score(workspace, cluster, Int(was == :untouchable) + Int(access == :free))
}

fn best_scores(workspace: Workspace) -> List<Score> {
  now = score(workspace, workspace.cluster, 0)
  var helpful = List<Score>()
  for server in 0..workspace.cluster.servers.size {
    for slot in 0..168 {
      scores = [Access.reduced, :free].filter_map(it => score_with(workspace, server, slot, it))
      if scores.min() is some(best) and best < now { helpful.push(best) }
    }
  }

  helpful.sorted()[..min(helpful.size, 3)]
}

fn expect_best_advice(workspace: Workspace) {
  (offers, expected) = (advice(workspace), best_scores(workspace))
  expect offers.size == expected.size
  expect Set.of(offers.map(it => (it.ask.server_id, it.ask.slot))).size == offers.size
  for at, Offer { ask, outcome } in offers {
    access: Access = if ask.impact == :downtime { :free } else { :reduced }
    expect score_with(workspace, ask.server_id - 10, ask.slot, access) == expected[at]

    // The gain that the page promises is the one that the hour brings.
    expect (outcome.worst else forever, Int(outcome.stuck_jobs.size), outcome.total)
      == (expected[at].worst, expected[at].stuck_jobs, expected[at].total)
  }
}

// Each is about as long as the longest windows, so that one more hour often lets it fit.
fn long_jobs(seed: u64, server_count: Size) -> List<Job> {
  scopes: List<Scope> = [:everywhere, :only(10), :only(9 + server_count)]
  List.filled_by(3, at => {
    work = scattered_work(seed +% u64(at + 1))
    Job {
      id: at + 1,
      name: "Long",
      scope: scopes[at],
      work: Work { ..work, hours: work.hours + 4 },
    }
  })
}

test "the hours that are advised are the best of all, with scattered windows" (seed: u64) {
  set_time_limit(3m)
  server_count = Size(1 + seed % 4)
  var cluster = scattered(seed, server_count)
  if seed % 11 == 10 { cluster.spare = 0 }
  expect_best_advice(
    workspace_of(cluster, scattered_work(seed), jobs: long_jobs(seed, server_count))
  )
}

test "the hours that are advised are the best of all, with crowded windows" (
  drawn: Drawn,
  seed: u64,
) {
  set_time_limit(3m)
  cluster = drawn.cluster()
  expect_best_advice(
    workspace_of(cluster, drawn.work(), jobs: long_jobs(seed, cluster.servers.size))
  )
}
