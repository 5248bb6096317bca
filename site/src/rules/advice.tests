import ./samples { Drawn, cluster_of, downtime, freeze, week_with, workspace_of }

const arrivals = Span { from: 100, until: 436 }

fn advice(workspace: Workspace) -> List<Offer> {
  offers = worth_trying(workspace).map(ask => weigh(workspace, ask, arrivals))
  best_offers(Outcome.of(workspace, arrivals), offers)
}

// Each hour, with the worst wait that it would leave.
fn advised(workspace: Workspace) -> List<(Int, Int?)> {
  advice(workspace).map(offer => (offer.ask.slot, offer.outcome.worst))
}

test "an hour that makes a second window beats one that stretches the first" {
  cluster = cluster_of([week_with([(10, 3), (100, 2)])])
  expect advised(workspace_of(cluster, downtime(2, 1))) == [(99, 90), (102, 91), (9, 168)]
}

test "of two hours that help equally, the one that's already reduced service comes first" {
  var week = week_with([(10, 2)])
  week.hours[12] = :reduced
  expect advised(workspace_of(cluster_of([week]), downtime(2, 1))) == [(12, 169), (9, 169)]
}

test "of two hours that shorten the wait equally, the one that lets a job fit comes first" {
  cluster = cluster_of([week_with([(10, 3), (14, 1)])])
  job = Job { id: 1, name: "Long", scope: :only(10), work: downtime(4, 1) }
  offers = advice(workspace_of(cluster, downtime(2, 1), jobs: [job]))
  expect offers.map(it => (it.ask.slot, it.outcome.stuck_jobs.size)) == [(13, 0), (9, 1)]
}

test "an hour is advised once, and for no more than the help needs" {
  // With no copy to spare, downtime would do the job no good.
  cluster = cluster_of([week_with([(10, 2)])], spare: 0)
  job = Job { id: 1, name: "Long", scope: :everywhere, work: downtime(2, 1) }
  offers = advice(workspace_of(cluster, Work { impact: :slowdown, hours: 2, undo: 1 }, jobs: [job]))
  expect offers.map(it => (it.ask.slot, it.ask.impact))
    == [(9, Impact.slowdown), (12, Impact.slowdown)]
}

test "an hour that a freeze would cancel isn't advised" {
  cluster = cluster_of([week_with([(10, 3), (100, 2)])], freezes: [freeze(267, 268)])
  expect advised(workspace_of(cluster, downtime(2, 1))).first() == (102, some(91))
}

test "nothing is advised if no one hour would help" {
  expect advised(workspace_of(cluster_of([week_with([(10, 1)])]), downtime(2, 1))).is_empty()
  expect advised(workspace_of(cluster_of([Week.filled(:free)]), downtime(2, 1))).is_empty()
}

test "the last closed hour of the week is worth asking for, however long the patch" {
  workspace = workspace_of(cluster_of([week_with([(1, 167)])]), downtime(168, 30))
  expect advised(workspace) == [(0, 168)]
}

test "no hour that was passed over would have helped" (drawn: Drawn, job_is_slowdown: Bool) {
  work = Work { impact: if job_is_slowdown { :slowdown } else { :downtime }, hours: 4, undo: 1 }
  job = Job { id: 1, name: "Long", scope: :only(10), work }
  workspace = workspace_of(drawn.cluster(), drawn.work(), jobs: [job])
  (tried, now) = (worth_trying(workspace), Outcome.of(workspace, arrivals))

  // The drawn windows all lie in these hours.
  for hour in 162..186 {
    for server in workspace.cluster.servers {
      ask = Ask { server_id: server.id, slot: hour % 168, impact: :downtime, was: :free }
      if not tried.any(it => it.server_id == ask.server_id and it.slot == ask.slot) {
        expect weigh(workspace, ask, arrivals).outcome == now
      }
    }
  }
}
