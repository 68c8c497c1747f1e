import ../share/records { Year, wedding }
import ../share/solution { Answer, Portrait }
import ./sample

// This sorts the sample, whose true lives are `sample_100` in scenes/groupings.tests.
fn sorting_of(groups: List<List<Int>>) -> Sorting {
  var sorting = Sorting.blank(16)
  for id, group in groups {
    for number in group { sorting.place(number, id) }
  }

  sorting
}

fn texts(given: Feedback) -> List<Text> { (given.merged + given.split).map(it => it.text) }

test "mistakes are told by the student's own names, and by the tutor's once it has closed" {
  sorting = sorting_of([[1, 5, 10], [7, 12, 15], [2, 9], [3], [4, 6, 11, 16]])
  expect texts(sealed(sorting, sample.solution().owners())) == [
    "Person A is really 2 different people.",
    "Person A has only part of a life.",
    "Person B has only part of a life.",
    "Person C has only part of a life.",
    "Some unsorted entries belong with others.",
  ]
  expect texts(revealed(sorting, sample.solution())) == [
    "Person A merges Mary of Gortnagree (entries 1 and 5) and Mary who married in (entry 10).",
    "Mary of Gortnagree is split between Person A (entries 1 and 5) and Person B (entries 7, 12 and 15).",
    "Mary the dressmaker is split between Person C (entries 2 and 9) and unsorted entry 13.",
    "Mary who married in is split between Person A (entry 10) and unsorted entries 8 and 14.",
  ]
}

test "split lines follow the board, with one for each person, whatever they're called" {
  // Person C has parts of two lives, and two others have the same name.
  var sorting = sorting_of([[1], [2], [4, 8], [5]])
  sorting.people[0].notes.name = "Widow"
  sorting.people[1].notes.name = "Dressmaker"
  sorting.people[3].notes.name = "Widow"
  expect sealed(sorting, sample.solution().owners()).split == [
    Finding { text: "Widow has only part of a life.", person_ids: [0] },
    Finding { text: "Dressmaker has only part of a life.", person_ids: [1] },
    Finding { text: "Person C has only part of a life.", person_ids: [2] },
    Finding { text: "Widow has only part of a life.", person_ids: [3] },
    Finding { text: "Some unsorted entries belong with others.", person_ids: [] },
  ]
}

test "four entries get the same marks whichever way they pair off" {
  (one, other): (List<Int?>, List<Int?>) = ([1, 1, 2, 2], [1, 2, 1, 2])
  var sorting = Sorting.blank(4)
  sorting.place(1, 1)
  expect sealed(sorting, one) == sealed(sorting, other)
  expect texts(sealed(sorting, one))
    == ["Person A has only part of a life.", "Some unsorted entries belong with others."]
  expect sealed(sorting, one).tally == Tally { matched: 0, merged: 0, split: 2 }

  for number in 2..=4 { sorting.place(number, number) }
  given = sealed(sorting, one)
  expect given == sealed(sorting, other)
  expect texts(given) == ["A", "B", "C", "D"].map(it => "Person {it} has only part of a life.")
  expect given.percent == 0 and given.tally == Tally { matched: 0, merged: 0, split: 2 }
}

type Label = Int where 0 <= it <= 3

test "there's a finding just when a pair is wrong, and lives' ids don't show" (
  entries: List<(Label?, Label)>,
) {
  var sorting = Sorting.blank(entries.size)
  for i, (owner, _) in entries { sorting.place(i + 1, owner.map(label => Int(label))) }
  given = sealed(sorting, entries.map(it => some(Int(it.1))))
  expect given.merged.is_empty() == (given.tally.merged == 0)
  expect given.split.is_empty() == (given.tally.split == 0)
  expect given == sealed(sorting, entries.map(it => some(9 - it.1)))
}

test "the split lines are those that the sizes of the lives call for" (
  entries: List<(Label?, Label)>,
) {
  var sorting = Sorting.blank(entries.size)
  for i, (owner, _) in entries { sorting.place(i + 1, owner.map(label => Int(label))) }

  var expected = List<Finding>()
  for person in sorting.people {
    has_part = entries.any(((_, life)) => {
      held = entries.count(it => it.0 == Label.of(person.id) and it.1 == life)
      0 < held < entries.count(it => it.1 == life)
    })

    if has_part {
      expected.push(Finding {
        text: "{person.name()} has only part of a life.",
        person_ids: [person.id],
      })
    }
  }

  if entries.any(((owner, life)) => owner is none and entries.count(it => it.1 == life) > 1) {
    expected.push(Finding { text: "Some unsorted entries belong with others.", person_ids: [] })
  }

  expect sealed(sorting, entries.map(it => some(Int(it.1)))).split == expected
}

// ## A plain model of the lines after the close

const life_names: [Str] = ["Peg", "Nan", "Kit", "Bid"]

// Gives "a, b and c".
fn listing(items: [Text]) -> Text {
  var text = ""
  for i, item in items {
    if i > 0 {
      text.add(if i == items.size - 1 { " and " } else { ", " })
    }

    text.add(item)
  }

  text
}

// Gives "entry 2" or "entries 2 and 5", or none if no entry has this owner and this life.
fn cell(entries: [(Label?, Label)], owner: Label?, life: Label) -> Text? {
  var found = List<Text>()
  for i, entry in entries {
    if entry == (owner, life) { found.push("{i + 1}") }
  }

  match found.size {
    0 => none
    1 => "entry {found[0]}"
    else => "entries {listing(found)}"
  }
}

type Entries = List<(Label?, Label)> where it.size <= 60

test "the lines after the close agree with a plain model" (entries: Entries) {
  var solution = Solution {}, sorting = Sorting.blank(entries.size), lives = List<Label>()
  life_ids = life_names.map(name => solution.add_life(Portrait { name }))
  for i, (owner, life) in entries {
    solution.add_entry(Answer { record: wedding(Year(1870 + i)), life_id: life_ids[life] })
    sorting.place(i + 1, owner.map(label => Int(label)))
    if not lives.has(life) { lives.push(life) }
  }

  var merged = List<Finding>(), split = List<Finding>()
  for person in sorting.people {
    parts = lives.filter_map(life => {
      "{life_names[life]} ({try cell(entries, Label(person.id), life)})"
    })

    text = "{person.name()} merges {listing(parts)}."
    if parts.size > 1 { merged.push(Finding { text, person_ids: [person.id] }) }
  }

  for life in lives {
    var places = List<Text>(), person_ids = List<Int>()
    for person in sorting.people {
      held = cell(entries, Label(person.id), life) else continue
      places.push("{person.name()} ({held})")
      person_ids.push(person.id)
    }

    if cell(entries, none, life) is some(left) { places.push("unsorted {left}") }
    text = "{life_names[life]} is split between {listing(places)}."
    if person_ids.size + entries.count(it => it == (none, life)) > 1 {
      split.push(Finding { text, person_ids })
    }
  }

  given = revealed(sorting, solution)
  expect given.merged == merged and given.split == split
  expect given.true_lives == entries.map(it => "{life_names[it.1]}")
}
