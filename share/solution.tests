import ./records { Year, Years, record }

fn two_lives() -> Solution {
  var solution = Solution {}
  for name in ["Elder", "Younger"] { _ = solution.add_life(Portrait { name }) }
  solution
}

test "the order of writing makes no difference to what students get" (
  picks: List<(Bool, Bool, Bool)>,
) {
  answers = picks.map(((is_census, is_late, is_elder)) => Answer {
    record: record(
      if is_census { :census } else { :marriage },
      1901,
      1850,
      if is_late { 1860 } else { 1855 },
    ),
    life_id: if is_elder { 1 } else { 2 },
  })

  var forward = two_lives(), backward = two_lives()
  for answer in answers { forward.add_entry(answer) }
  for answer in answers.reversed() { backward.add_entry(answer) }
  expect forward.records() == backward.records()
}

test "entries are numbered by date, and go when their life does" {
  var solution = two_lives()
  solution.add_entry(Answer { record: record(:census, 1901, 1850, 1855), life_id: 1 })
  solution.add_entry(Answer { record: record(:baptism, 1870, 1870, 1870), life_id: 2 })
  solution.add_entry(Answer { record: record(:baptism, 1852, 1852, 1852), life_id: 1 })
  expect solution.entries_of(1).map(entry => entry.number) == [1, 3]
  solution.remove_life(1)
  expect solution.records().map(it => it.year) == [1870] and not solution.has_life(1)
}

test "an entry moves when its date is edited, and keeps its id" {
  var solution = two_lives()
  for year in [1870, 1880, 1890] {
    solution.add_entry(Answer { record: record(:marriage, Year(year), 1850, 1855), life_id: 1 })
  }

  solution.put_entry(3, Answer { record: record(:marriage, 1885, 1850, 1855), life_id: 2 })
  expect solution.entries.map(it => (it.id, Int(it.answer.record.year), it.answer.life_id))
    == [(4, 1880, 1), (3, 1885, 2), (5, 1890, 1)]
}

// Saved entries are already numbered in this order, so it can't change without an upgrade.
test "entries of one year go by kind, place, name, details and birth years" {
  plain = Record { ..record(:marriage, 1901, 1850, 1855), place: "B", name: "B", details: "B" }
  in_order = [
    Record { ..plain, kind: :baptism, place: "C" },
    Record { ..plain, place: "A", name: "C" },
    Record { ..plain, name: "A", details: "C" },
    Record { ..plain, details: "A", born: Years { earliest: 1851, latest: 1855 } },
    Record { ..plain, born: Years { earliest: 1849, latest: 1856 } },
    Record { ..plain, born: Years { earliest: 1850, latest: 1854 } },
    plain,
    Record { ..plain, kind: :census, place: "A" },
    Record { ..plain, kind: :childs_baptism, place: "A" },
    Record { ..plain, kind: :sponsor, place: "A" },
    Record { ..plain, kind: :burial, place: "A" },
  ]

  var solution = two_lives()
  for it in in_order.reversed() { solution.add_entry(Answer { record: it, life_id: 1 }) }
  expect solution.records() == in_order
}

test "anything that a student can see tells two entries apart" {
  plain = record(:marriage, 1901, 1850, 1855)
  other = each(
    Record { ..plain, kind: :census },
    Record { ..plain, kind: :childs_baptism },
    Record { ..plain, kind: :sponsor },
    Record { ..plain, kind: :burial },
    Record { ..plain, year: 1902 },
    Record { ..plain, name: "Máire" },
    Record { ..plain, place: "Ardmore" },
    Record { ..plain, details: "A widow." },
    Record { ..plain, born: Years { earliest: 1851, latest: 1855 } },
    Record { ..plain, name: " MARY" },
  )

  var solution = two_lives()
  solution.add_entry(Answer { record: record(:baptism, 1852, 1852, 1852), life_id: 1 })
  solution.add_entry(Answer { record: plain, life_id: 1 })
  solution.add_entry(Answer { record: other, life_id: 2, clue: "Students can't see this." })
  expect (solution.problem() is none) == (other.name != " MARY")
}

test "a solution needs two entries, and lives that are possible" {
  var solution = two_lives()
  solution.add_entry(Answer { record: record(:baptism, 1852, 1852, 1852), life_id: 2 })
  expect solution.problem() == "Write at least two entries."
  solution.add_entry(Answer { record: record(:census, 1901, 1860, 1865), life_id: 1 })
  expect solution.problem() is none
  solution.add_entry(Answer { record: record(:census, 1911, 1860, 1865), life_id: 2 })
  expect solution.problem() == "The entries for “Younger” can't all be one person's."
}
