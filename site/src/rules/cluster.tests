import ./samples { cluster_of, freeze }

test "a freeze closes its own servers, from its first hour until just before its end" {
  open = Week.filled(:free)
  cluster = cluster_of([open, open], freezes: [freeze(5, 7, scope: :only(11)), freeze(9, 10)])
  hours = [4, 5, 6, 7, 9, 5 + 168]
  expect hours.filter(hour => cluster.access(0, hour) == :untouchable) == [9]
  expect hours.filter(hour => cluster.access(1, hour) == :untouchable) == [5, 6, 9]
}

test "a job sees only the servers that it's for" {
  open = Week.filled(:free)
  cluster = cluster_of([open, open, open])
  expect cluster.within(:everywhere) == cluster
  expect cluster.within(:only(11))?.servers == [cluster.servers[1]]
  expect cluster.within(:only(1)) is none
}
