// A slow, plain planner for tests to compare with. It's written from the README's rules, and reads
// the cluster's fields without calling any of the program's functions.
import ./cluster { BookedStep, Cluster, Work }

fn is_open(cluster: Cluster, work: Work, server: Size, hour: Int) -> Bool {
  (id, access) = (cluster.servers[server].id, cluster.servers[server].week.hours[hour % 168])
  (access == :free or (access == :reduced and work.impact == :slowdown))
    and not cluster.freezes.any(freeze => {
      freeze.from <= hour < freeze.until
        and (freeze.scope == :everywhere or freeze.scope == :only(id))
    })
    and not cluster.booked.any(booked => booked.server_id == id and holds(booked, hour))
    and has_copies(cluster, work, 1, hour)
}

fn holds(booked: BookedStep, hour: Int) -> Bool {
  booked.start <= hour < booked.start + booked.work.hours + booked.work.undo
}

// Whether this many servers may be held for the work at this hour, beside those that are booked.
fn has_copies(cluster: Cluster, work: Work, count: Int, hour: Int) -> Bool {
  booked_down = cluster.booked.count(it => it.work.impact == :downtime and holds(it, hour))
  work.impact == :slowdown or count == 0 or count + booked_down <= cluster.spare
}

fn can_start(cluster: Cluster, work: Work, server: Size, start: Int) -> Bool {
  for hour in start..start + work.hours + work.undo {
    if not is_open(cluster, work, server, hour) { return false }
  }

  true
}

pub fn ever_fits(cluster: Cluster, work: Work) -> Bool {
  thawed = Cluster { ..cluster, freezes: [], booked: [] }
  for server in 0..cluster.servers.size {
    if not List.filled_by(168, start => can_start(thawed, work, server, start)).has(true) {
      return false
    }
  }

  work.impact == :slowdown or cluster.spare > 0
}

type Standby = unpatched | held(hours: Int) | patched

// Goes forward an hour at a time, with every state that the standbys could be in by then. So it
// knows nothing of orders or turns.
pub fn soonest_wait(cluster: Cluster, work: Work, arrival: Int) -> Int? {
  if not ever_fits(cluster, work) { return none }
  main = cluster.servers.size - 1
  var states = Set.of([List.filled(main, Standby.unpatched)]), hour = arrival
  while not (states.has(List.filled(main, Standby.patched))
      and can_start(cluster, work, main, hour)) {
    for standby in 0..main {
      if not can_start(cluster, work, standby, hour) { continue }
      for state in copy states {
        has_place = work.impact == :slowdown or state.count(it => it is :held(_)) < cluster.spare
        if state[standby] == :unpatched and has_place {
          var started = copy state
          started[standby] = :held(work.hours + work.undo)
          states.add(started)
        }
      }
    }

    var later = Set<List<Standby>>()
    for state in states {
      if has_copies(cluster, work, state.count(it => it is :held(_)), hour) {
        later.add(state.map(an_hour_later))
      }
    }

    (states, hour) = (later, hour + 1)
  }

  hour + work.hours - arrival
}

fn an_hour_later(standby: Standby) -> Standby {
  match standby {
    :held(1) => :patched
    :held(hours) => :held(hours - 1)
    else => standby
  }
}
