import ./sample

// The sample's lives are 1, 5, 7, 12 and 15; 2, 9 and 13; 3; 4, 6, 11 and 16; and 8, 10 and 14.
fn sorting_of(groups: List<List<Int>>) -> Sorting {
  var sorting = Sorting.blank(16)
  for id, group in groups {
    for number in group { sorting.place(number, id) }
  }

  sorting
}

fn texts(given: Feedback) -> List<Text> { (given.merged + given.split).map(it => it.text) }

test "mistakes are told by the student's own names, and by the tutor's once it has closed" {
  sorting = sorting_of([[1, 5, 10], [7, 12, 15], [2, 9], [3], [4, 6, 11, 16]])
  expect texts(sealed(sorting, sample.solution().owners())) == [
    "Person A is really 2 different people.",
    "One life is split between Person A and Person B.",
    "One life is split between Person A and unsorted entries 8 and 14.",
    "One life is split between Person C and unsorted entry 13.",
  ]
  expect texts(revealed(sorting, sample.solution())) == [
    "Person A merges Mary of Gortnagree (entries 1 and 5) and Mary who married in (entry 10).",
    "Mary of Gortnagree is split between Person A (entries 1 and 5) and Person B (entries 7, 12 and 15).",
    "Mary the dressmaker is split between Person C (entries 2 and 9) and unsorted entry 13.",
    "Mary who married in is split between Person A (entry 10) and unsorted entries 8 and 14.",
  ]
}

type Label = Int where 0 <= it <= 3

test "there's a finding just when a pair is wrong, and lives' ids don't show" (
  entries: List<(Label?, Label)>,
) {
  var sorting = Sorting.blank(entries.size)
  for i, (owner, _) in entries { sorting.place(i + 1, owner.map(label => Int(label))) }
  given = sealed(sorting, entries.map(it => some(Int(it.1))))
  expect given.merged.is_empty() == (given.tally.merged == 0)
  expect given.split.is_empty() == (given.tally.split == 0)
  expect given == sealed(sorting, entries.map(it => some(9 - it.1)))
}
