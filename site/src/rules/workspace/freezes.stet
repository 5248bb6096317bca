// The edits to the dated freezes.
part of workspace

// Replaces a freeze if that's still there as it was, or else adds this one with an id of its own.
// An id isn't enough to go by, since another tab may have given it to a new freeze.
pub fn Workspace.save_freeze(edit self, freeze: Freeze, replacing: Freeze? = none) {
  spec before = old @cluster.freezes
  claim has_same_work(old self, self)
  claim @cluster == Cluster { ..old @cluster, freezes: @cluster.freezes }
  claim if not is_known(freeze.scope, @cluster.servers) {
    @cluster.freezes == before
  } else if replacing is some(was) and before.has(was) {
    @cluster.freezes
      == before.map(other => if other == was { Freeze { ..freeze, id: was.id } } else { other })
  } else {
    @cluster.freezes.last() is some(added)
      and @cluster.freezes == before + [Freeze { ..freeze, id: added.id }]
  }

  // The only freeze that can be lost is the one that she was looking at.
  claim every other in before { other == replacing or @cluster.freezes.has(other) }

  if not is_known(freeze.scope, @cluster.servers) { return }
  edit freezes = @cluster.freezes
  match freezes.find_where(other => other == replacing) {
    some(at) => freezes[at] = Freeze { ..freeze, id: freezes[at].id }
    none => freezes.push(Freeze { ..freeze, id: unused_id(freezes.map(other => other.id)) })
  }
}

pub fn Workspace.remove_freeze(edit self, id: Int) {
  claim has_same_work(old self, self)
  claim @cluster == Cluster { ..old @cluster, freezes: @cluster.freezes }
  claim @cluster.freezes == (old @cluster.freezes).filter(freeze => freeze.id != id)

  @cluster.freezes.retain(freeze => freeze.id != id)
}
