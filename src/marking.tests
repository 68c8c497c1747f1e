import ../share/records { Place, Record, record }
import ../share/solution { Answer, Portrait, Solution }

test "a worked example" {
  // The student has 0-1 and 3-4 right, merges 2 with 3 and 4, and splits it from 0 and 1, and 5
  // from those three.
  marks = tally([7, 7, 8, 8, 8, none], [1, 1, 1, 2, 2, 1])
  expect marks == Tally { matched: 2, merged: 2, split: 5 } and marks.percent() == 22
}

test "sorting nothing earns nothing, unless every entry is a different person" {
  expect tally([none, none, none], [1, 1, 2]).percent() == 0
  expect tally([none, none, none], [1, 2, 3]).percent() == 100
}

expect Tally { matched: 1_769, merged: 0, split: 1 }.percent() == 99

type Label = Int where 0 <= it <= 3

// This counts pairs in another way, from the sizes of the groups and of their overlaps.
fn pairs_within<T: Key + Copy + Owned>(labels: [T]) -> Int {
  var sizes = Map<T, Int>()
  for label in labels { sizes.get_or_insert(label, 0) += 1 }
  sizes.values().sum(size => size * (size - 1) / 2)
}

test "the tally agrees with the sizes of the groups" (entries: List<(Label?, Label)>) {
  marks =
    tally(entries.map(it => it.0.map(label => Int(label))), entries.map(it => some(Int(it.1))))
  sorted = entries.filter(it => it.0 is not none)
  expect marks.matched == pairs_within(sorted.map(it => (it.0 else 0, it.1)))
  expect marks.matched + marks.merged == pairs_within(sorted.map(it => it.0 else 0))
  expect marks.matched + marks.split == pairs_within(entries.map(it => it.1))
}

// Each row has one place, as a tutor might type it.
const spellings: List<List<Place>> = [
  ["Pier Road", "Pier Road ", "pier  road", "Pier\u{a0}Road"],
  ["Dún Mór", " Dún Mór", "DÚN MÓR", "Du\u{301}n Mór"],
  ["Dun Mor", "Dun Mor", "Dun Mor", "Dun Mor"],
  ["", " ", "", ""],
]

type Pick = Int where 0 <= it <= 3
type Weddings = List<(Pick, Pick, Pick)> where 2 <= it.size <= 6

test "an exercise opens just when taking an entry for one that reads alike would cost no marks" (
  weddings: Weddings,
) {
  var solution = Solution {}
  life_ids = List.filled_by(4, _ => solution.add_life(Portrait { name: "Mary" }))
  for (place, spelling, life) in weddings {
    typed = Record { ..record(:marriage, 1880, 1850, 1855), place: spellings[place][spelling] }
    solution.add_entry(Answer { record: typed, life_id: life_ids[life] })
  }

  places = solution.records().map(it => spellings.find_where(row => row.has(it.place)))
  is_fair = pairs(places.size).all(pair => {
    var answer = solution.owners()
    if places[pair.first] == places[pair.second] { answer.swap(pair.first, pair.second) }
    percent(answer, solution.owners()) == 100
  })

  expect (solution.problem() is none) == is_fair
}
