// Which entries a class got wrong most often. Each answer is a student's list of owners.
import ./marking { Pair }

// A pair of entries, by their numbers, and how many students got it wrong. A pair that's one life's
// can only be split, and any other can only be merged.
pub data ConfusedPair { first: Int, second: Int, is_one_life: Bool, students: Int }

// `merged` and `split` count the wrong pairs that this entry is in, over the whole class.
pub data ConfusedEntry { number: Int, students: Int, merged: Int, split: Int }

fn is_wrong(answer: [Int?], truth: [Int?], pair: Pair) -> Bool {
  claim result == is_mistaken(answer, truth, pair)

  marking.judge(answer, truth, pair) is :merged | :split
}

// Gives the most often wrong first, and leaves out those that everyone got right.
fn of_pairs(answers: [List<Int?>], truth: [Int?]) -> List<ConfusedPair> {
  claim are_confused_pairs(result, answers, truth)

  all_pairs = marking.pairs(truth.size)
  wrong = all_pairs.map(pair => of_pair(answers, truth, pair)).filter(it => it.students > 0)
  prove every pair: Pair {
    if pair.second < truth.size {
      wrong.count(it => it.is_about(pair)) == min(mistaken_by(pair, answers, truth), 1)
    }
  } by {
    prove wrong.count(it => it.is_about(pair))
      == all_pairs.count(it => it == pair and mistaken_by(pair, answers, truth) > 0)
  }

  wrong.sorted_by(it => (-it.students, it.first, it.second))
}

// The first few of those.
pub fn top_pairs(answers: [List<Int?>], truth: [Int?], limit: Size) -> List<ConfusedPair> {
  claim are_top_pairs(result, limit, answers, truth)

  var ranked = of_pairs(answers, truth)
  ranked.truncate(limit)
  ranked
}

fn of_pair(answers: [List<Int?>], truth: [Int?], pair: Pair) -> ConfusedPair {
  claim result.is_about(pair) and result.students == mistaken_by(pair, answers, truth)
  claim result.is_one_life == marking.have_one_owner(truth, pair)

  ConfusedPair {
    first: pair.first + 1,
    second: pair.second + 1,
    is_one_life: marking.are_together(truth, pair),
    students: answers.count(answer => is_wrong(answer, truth, pair)),
  }
}

// One misplaced entry spoils a pair for each of its neighbors, but is itself in all of those pairs.
// So ranking by wrong pairs puts it above them, where ranking by students wouldn't.
pub fn of_entries(answers: [List<Int?>], truth: [Int?]) -> List<ConfusedEntry> {
  claim are_confused_entries(result, answers, truth)

  all_pairs = marking.pairs(truth.size)
  counted = List.filled_by(truth.size, at => of_entry(answers, truth, all_pairs, at))
  prove every number in 1..=truth.size {
    counted[number - 1].number == number
      and counted[number - 1].students == confused_by(number, answers, truth)
  }

  counted.filter(it => it.students > 0).sorted_by(it => (-it.merged - it.split, -it.students))
}

fn of_entry(answers: [List<Int?>], truth: [Int?], all_pairs: [Pair], at: Size) -> ConfusedEntry {
  proved require all_pairs == marking.all_pairs(truth.size)
  claim result.number == at + 1 and result.is_right(answers, truth)

  its_pairs = all_pairs.filter(pair => pair.first == at or pair.second == at)
  prove its_pairs == pairs_of(at + 1, truth.size)
  var entry = ConfusedEntry { number: at + 1, students: 0, merged: 0, split: 0 }
  for done, answer in answers {
    invariant entry.number == at + 1 and entry.is_right(answers[..done], truth)

    merged = its_pairs.count(pair => marking.judge(answer, truth, pair) is :merged)
    split = its_pairs.count(pair => marking.judge(answer, truth, pair) is :split)
    prove merged == its_pairs.count(pair => marking.is_merged(answer, truth, pair))
    prove split == its_pairs.count(pair => marking.is_split(answer, truth, pair))
    proof count_range(its_pairs, pair => marking.is_merged(answer, truth, pair))
    proof count_range(its_pairs, pair => marking.is_split(answer, truth, pair))
    prove (merged + split > 0) == its_pairs.any(pair => is_mistaken(answer, truth, pair))
    prove answers[..done + 1] == answers[..done] + [answer]
    entry.merged += merged
    entry.split += split
    if merged + split > 0 { entry.students += 1 }
  }

  entry
}

// ## What the claims mean

spec fn is_mistaken(answer: [Int?], truth: [Int?], pair: Pair) -> Bool {
  marking.have_one_owner(answer, pair) != marking.have_one_owner(truth, pair)
}

spec fn mistaken_by(pair: Pair, answers: [List<Int?>], truth: [Int?]) -> Int {
  answers.count(answer => is_mistaken(answer, truth, pair))
}

spec fn ConfusedPair.is_about(self, pair: Pair) -> Bool {
  @first == pair.first + 1 and @second == pair.second + 1
}

// Each pair that anyone got wrong is listed once, with how many did, and no other is.
spec fn are_confused_pairs(listed: [ConfusedPair], answers: [List<Int?>], truth: [Int?]) -> Bool {
  (every it in listed { 1 <= it.first < it.second <= truth.size and it.students > 0 })
    and (every pair: Pair {
      if pair.second < truth.size {
        students = mistaken_by(pair, answers, truth)
        listed.count(it => it.is_about(pair)) == min(students, 1) and every it in listed {
          if it.is_about(pair) {
            it.students == students and it.is_one_life == marking.have_one_owner(truth, pair)
          }
        }
      }
    })
    and every i in 1..listed.size { listed[i - 1].students >= listed[i].students }
}

// They're the start of such a list.
pub spec fn are_top_pairs(
  listed: [ConfusedPair],
  limit: Size,
  answers: [List<Int?>],
  truth: [Int?],
) -> Bool {
  any all: List<ConfusedPair> {
    are_confused_pairs(all, answers, truth) and listed == all[..min(limit, all.size)]
  }
}

spec fn pairs_of(number: Int, count: Size) -> [Pair] {
  marking.all_pairs(count).filter(pair => pair.first == number - 1 or pair.second == number - 1)
}

spec fn confused_by(number: Int, answers: [List<Int?>], truth: [Int?]) -> Int {
  answers.count(
    answer => pairs_of(number, truth.size).any(pair => is_mistaken(answer, truth, pair))
  )
}

spec fn ConfusedEntry.is_right(self, answers: [List<Int?>], truth: [Int?]) -> Bool {
  its = pairs_of(@number, truth.size)
  @students == confused_by(@number, answers, truth)
    and @merged == answers.sum(answer => its.count(pair => marking.is_merged(answer, truth, pair)))
    and @split == answers.sum(answer => its.count(pair => marking.is_split(answer, truth, pair)))
}

// Each entry that's in anyone's wrong pair is listed once, and no other is. Those that are in the
// most wrong pairs come first.
pub spec fn are_confused_entries(
  listed: [ConfusedEntry],
  answers: [List<Int?>],
  truth: [Int?],
) -> Bool {
  (every it in listed { 1 <= it.number <= truth.size and it.is_right(answers, truth) })
    and listed.all_distinct(it => it.number)
    and (every number in 1..=truth.size {
      listed.any(it => it.number == number) == (confused_by(number, answers, truth) > 0)
    })
    and every i in 1..listed.size {
      listed[i - 1].merged + listed[i - 1].split >= listed[i].merged + listed[i].split
    }
}

test "the entry that was misplaced comes above its neighbors" {
  (truth, answer): (List<Int?>, List<Int?>) = ([1, 1, 2, 2, 2, 3], [5, 5, 6, 6, 5, none])
  expect of_entries([answer, truth], truth).map(it => (it.number, it.merged, it.split))
    == [(5, 2, 2), (1, 1, 0), (2, 1, 0), (3, 0, 1), (4, 0, 1)]
  expect of_entries([], truth).is_empty() and of_pairs([truth], truth).is_empty()
}

type Label = Int where 0 <= it <= 2
type Marked = List<(Label, Label?, Label?)> where it.size <= 8

test "ties go to the entry that more students confused, and then by number" (rows: Marked) {
  truth = rows.map(it => some(Int(it.0)))
  answers = [rows.map(it => it.1.map(id => Int(id))), rows.map(it => it.2.map(id => Int(id)))]
  expect of_entries(answers, truth)
    .is_sorted_by(it => (-it.merged - it.split, -it.students, it.number))
  expect of_pairs(answers, truth).is_sorted_by(it => (-it.students, it.first, it.second))
}
