import ./lifespan { record }

fn two_lives() -> Solution {
  var solution = Solution {}
  for name in ["Elder", "Younger"] { _ = solution.add_life(Portrait { name }) }
  solution
}

test "the order of writing makes no difference to what students get" (
  picks: List<(Bool, Bool, Bool)>,
) {
  answers = picks.map(((is_census, is_late, is_elder)) => Answer {
    record: record(
      if is_census { :census } else { :marriage },
      1901,
      1850,
      if is_late { 1860 } else { 1855 },
    ),
    life_id: if is_elder { 1 } else { 2 },
  })

  var forward = two_lives(), backward = two_lives()
  for answer in answers { forward.add_entry(answer) }
  for answer in answers.reversed() { backward.add_entry(answer) }
  expect forward.records() == backward.records()
}

test "entries are numbered by date, and go when their life does" {
  var solution = two_lives()
  solution.add_entry(Answer { record: record(:census, 1901, 1850, 1855), life_id: 1 })
  solution.add_entry(Answer { record: record(:baptism, 1870, 1870, 1870), life_id: 2 })
  solution.add_entry(Answer { record: record(:baptism, 1852, 1852, 1852), life_id: 1 })
  expect solution.entries_of(1).map(entry => entry.number) == [1, 3]
  solution.remove_life(1)
  expect solution.records().map(it => it.year) == [1870] and not solution.has_life(1)
}

test "a solution needs two entries, and lives that are possible" {
  var solution = two_lives()
  solution.add_entry(Answer { record: record(:baptism, 1852, 1852, 1852), life_id: 2 })
  expect solution.problem() == "Write at least two entries."
  solution.add_entry(Answer { record: record(:census, 1901, 1860, 1865), life_id: 1 })
  expect solution.problem() is none
  solution.add_entry(Answer { record: record(:census, 1911, 1860, 1865), life_id: 2 })
  expect solution.problem() == "The entries for “Younger” can't all be one person's."
}
