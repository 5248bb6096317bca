// The edits to the servers: their weeks, their names, their roles and how many can be spared.
part of workspace

// Servers are named by their ids, and a change to one that another tab has removed does nothing.
fn Workspace.position_of(self, id: Int) -> Size? {
  @cluster.servers.find_where(server => server.id == id)
}

// Whether the servers' weeks are all that differs.
spec fn is_repainted(before: Workspace, after: Workspace) -> Bool {
  has_same_work(before, after)
    and has_same_limits(before.cluster, after.cluster)
    and after.cluster.servers.size == before.cluster.servers.size
    and every at, server in after.cluster.servers {
      server == Server { ..before.cluster.servers[at], week: server.week }
    }
}

pub fn Workspace.paint(edit self, server_id: Int, block: Block, access: Access) {
  // It paints that block on that server, and changes nothing else.
  claim is_repainted(old self, self)
  claim every at, server in old @cluster.servers {
    every slot, was in server.week.hours {
      is_painted = server.id == server_id and is_in_block(block, slot)
      @cluster.servers[at].week.hours[slot] == if is_painted { access } else { was }
    }
  }

  at = @position_of(server_id) else return
  @cluster.servers[at].week.paint(block, access)
}

pub fn Workspace.grant(edit self, request: Request) {
  // It opens the hours that were asked for on that server, and changes nothing else.
  claim is_repainted(old self, self)
  claim every at, server in old @cluster.servers {
    every slot, was in server.week.hours {
      is_asked = server.id == request.server_id
        and any hour in request.hours { hour.floor_mod(week_hours) == slot }
      @cluster.servers[at].week.hours[slot]
        == if is_asked { opened(was, request.impact) } else { was }
    }
  }

  // No hour that had been agreed is lost.
  claim every at, server in old @cluster.servers {
    every slot, was in server.week.hours {
      now = @cluster.servers[at].week.hours[slot]
      now == was or now == :free or was == :untouchable
    }
  }

  at = @position_of(request.server_id) else return
  for done, hour in request.hours {
    // The prover can find these by itself, but only by a long search.
    invariant is_repainted(old self, self)
    invariant every other, server in old @cluster.servers {
      other == at or @cluster.servers[other] == server
    }

    invariant every slot, was in (old @cluster.servers)[at].week.hours {
      is_asked = any earlier in request.hours[..done] { earlier.floor_mod(week_hours) == slot }
      @cluster.servers[at].week.hours[slot]
        == if is_asked { opened(was, request.impact) } else { was }
    }

    @cluster.servers[at].week.open(hour, request.impact)
  }
}

pub fn Workspace.rename_server(edit self, id: Int, name: Str, team: Str) {
  claim has_same_work(old self, self) and has_same_limits(old @cluster, @cluster)
  claim @cluster.servers.size == old @cluster.servers.size
  claim every at, server in old @cluster.servers {
    @cluster.servers[at] == if server.id == id { Server { ..server, name, team } } else { server }
  }

  at = @position_of(id) else return
  @cluster.servers[at].name = name
  @cluster.servers[at].team = team
}

pub fn Workspace.add_standby(edit self, name: Str, team: Str, week: Week) {
  spec main = old @cluster.servers.size - 1
  claim has_same_work(old self, self) and has_same_limits(old @cluster, @cluster)
  claim if main + 1 == max_servers { @cluster.servers == old @cluster.servers }

  // It goes just before the main server, which stays the main one.
  claim if main + 1 < max_servers {
    added = Server { id: @cluster.servers[main].id, name, team, week }
    @cluster.servers == old @cluster.servers[..main] + [added] + old @cluster.servers[main..]
  }

  if @cluster.servers.size == max_servers { return }
  id = unused_id(@cluster.servers.map(server => server.id))
  @cluster.servers.insert(@cluster.main(), Server { id, name, team, week })
}

pub fn Workspace.make_main(edit self, id: Int) {
  claim has_same_work(old self, self) and has_same_limits(old @cluster, @cluster)
  claim is_permutation(@cluster.servers, old @cluster.servers)
  claim if is_known(:only(id), @cluster.servers) { @cluster.servers[@cluster.main()].id == id }
  claim if not is_known(:only(id), @cluster.servers) { self == old self }

  at = @position_of(id) else return
  @cluster.servers.swap(at, @cluster.main())
}

// The standby's own jobs, freezes and booked steps go with it, and there's one copy fewer to spare.
pub fn Workspace.remove_standby(edit self, id: Int) {
  spec is_standby = any at in 0..old @cluster.main() { old @cluster.servers[at].id == id }
  claim if not is_standby { self == old self }
  claim if is_standby {
    @cluster.servers == (old @cluster.servers).filter(server => server.id != id)
      and @cluster.freezes == (old @cluster.freezes).filter(freeze => freeze.scope != :only(id))
      and @jobs == (old @jobs).filter(job => job.scope != :only(id))
      and @cluster.spare == max(old @cluster.spare - 1, min(old @cluster.spare, 1))
      and @patch == old @patch
      and @target == old @target
  }

  // A step on another server only goes if its job does.
  claim if is_standby {
    @cluster.booked == (old @cluster.booked).filter(step => {
      step.server_id != id and any job in @jobs { job.id == step.job_id }
    })
  }

  // No server that's left is freed from a freeze.
  claim every server in @cluster.servers {
    every freeze in old @cluster.freezes {
      if is_for(freeze.scope, server) { @cluster.freezes.has(freeze) }
    }
  }

  at = @position_of(id) else return
  if at == @cluster.main() { return }
  @jobs.retain(job => job.scope != :only(id))
  @cluster.freezes.retain(freeze => freeze.scope != :only(id))
  @cluster.booked.retain(step => step.server_id != id and @jobs.any(job => job.id == step.job_id))
  _ = @cluster.servers.remove(at)
  if @cluster.spare > 1 { @cluster.spare -= 1 }
}

pub fn Workspace.set_spare(edit self, spare: Spare) {
  claim has_same_work(old self, self) and @cluster == Cluster { ..old @cluster, spare }

  @cluster.spare = spare
}
