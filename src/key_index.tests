test "a search finds the first or last key that's in its range, and still in the index" {
  var index = KeyIndex.new()
  for key in ["job/3", "job0", "job/10", "Job/1", "job/2"] { index.add(key) }
  jobs = KeyRange.with_prefix("job/")
  expect index.first_in(jobs) == "job/10"
  expect index.last_in(jobs) == "job/3"
  expect index.last_in(jobs.before("job/3")) == "job/2"
  expect index.last_in(jobs.before("job/10")) is none

  index.remove("job/2")
  expect index.first_in(jobs.after("job/10")) == "job/3"
  expect index.first_in(jobs.after("job/3")) is none
}
