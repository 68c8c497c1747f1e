// Which entries a class got wrong most often. Each answer is a student's list of owners.
import ./marking { Pair }

// A pair of entries, by their numbers, and how many students got it wrong. A pair that's one life's
// can only be split, and any other can only be merged.
pub data ConfusedPair { first: Int, second: Int, is_one_life: Bool, students: Int }

// `merged` and `split` count the wrong pairs that this entry is in, over the whole class.
pub data ConfusedEntry { number: Int, students: Int, merged: Int, split: Int }

fn is_wrong(answer: [Int?], truth: [Int?], pair: Pair) -> Bool {
  marking.judge(answer, truth, pair) is :merged | :split
}

// Gives the most often wrong first, and leaves out those that everyone got right.
pub fn of_pairs(answers: [List<Int?>], truth: [Int?]) -> List<ConfusedPair> {
  counted = marking.pairs(truth.size).map(pair => ConfusedPair {
    first: pair.first + 1,
    second: pair.second + 1,
    is_one_life: truth[pair.first] == truth[pair.second],
    students: answers.count(answer => is_wrong(answer, truth, pair)),
  })

  counted.filter(it => it.students > 0).sorted_by(it => (-it.students, it.first, it.second))
}

// One misplaced entry spoils a pair for each of its neighbors, but is itself in all of those pairs.
// So ranking by wrong pairs puts it above them, where ranking by students wouldn't.
pub fn of_entries(answers: [List<Int?>], truth: [Int?]) -> List<ConfusedEntry> {
  all_pairs = marking.pairs(truth.size)
  counted = List.filled_by(truth.size, at => {
    its_pairs = all_pairs.filter(pair => pair.first == at or pair.second == at)
    verdicts = answers.flat_map(answer => its_pairs.map(pair => marking.judge(answer, truth, pair)))
    ConfusedEntry {
      number: at + 1,
      students: answers.count(answer => its_pairs.any(pair => is_wrong(answer, truth, pair))),
      merged: verdicts.count(it => it is :merged),
      split: verdicts.count(it => it is :split),
    }
  })

  counted.filter(it => it.students > 0).sorted_by(it => (-it.merged - it.split, -it.students))
}

test "the entry that was misplaced comes above its neighbors" {
  (truth, answer): (List<Int?>, List<Int?>) = ([1, 1, 2, 2, 2, 3], [5, 5, 6, 6, 5, none])
  expect of_entries([answer, truth], truth).map(it => (it.number, it.merged, it.split))
    == [(5, 2, 2), (1, 1, 0), (2, 1, 0), (3, 0, 1), (4, 0, 1)]
  expect of_entries([], truth).is_empty() and of_pairs([truth], truth).is_empty()
}
