import ../samples { freeze }

test "a new freeze doesn't replace one from a file that has the id of an unsaved one" {
  var workspace = sample()
  workspace.cluster.freezes[0].id = unsaved
  workspace.save_freeze(Freeze { ..freeze(7, 9), id: unsaved })
  expect workspace.cluster.freezes.map(it => it.from) == [0, 1, 2, 7]
}
