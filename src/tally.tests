type Position = Int where 0 <= it <= 5
type Parts = List<Position> where 1 <= it.size <= 6

data Job { charge: Int where 0 <= it <= 2, units: u8, parts: Parts }

test "what's left is the tasks that a remaining part needs" (
  jobs: List<Job>,
  omitted: List<Position>,
) {
  tasks = jobs.map(job => Task {
    charge: job.charge,
    units: job.units,
    parts: job.parts.map(part => Size(part)),
  })

  needed = jobs.filter(job => job.parts.any(part => not omitted.has(part)))
  expected = [0, 1, 2].map(charge => needed.sum(job => if job.charge == charge {
    Int(job.units)
  } else {
    0
  }))

  left = Tally.of(tasks, 3).without(omitted.map(part => Size(part)))
  expect left.map(units => Int(units)) == expected
}

test "tasks for the same parts share a node, in whatever order they list them" {
  tasks = [Task { charge: 0, units: 1, parts: [4, 2] }, Task { charge: 0, units: 2, parts: [2, 4] }]

  expect Tally.of(tasks, 1).nodes.size == 3
}
