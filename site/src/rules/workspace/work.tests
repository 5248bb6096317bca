test "a job is replaced or added, unless its server has gone" {
  var workspace = sample()
  workspace.save_job(job(1, :only(11)), replacing: job(1, :only(10)))
  for added in [job(0, :only(12)), job(0, :only(99))] { workspace.save_job(added) }
  expect workspace.jobs == [job(1, :only(11)), job(2, :everywhere), job(3, :only(12))]
}

test "a job can be added to a file that has the largest id there is" {
  var workspace = sample()
  workspace.jobs[1].id = Int.max_value()
  workspace.save_job(job(unsaved, :everywhere))
  expect workspace.jobs.map(it => it.id) == [1, Int.max_value(), 2]
}
