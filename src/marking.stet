// Marking compares which pairs of entries are together. Both sides are given as a list of owners,
// with a place for each entry, so no name or letter can affect it.

// Two entries, by their positions.
pub data Pair { first: Size, second: Size } where first < second

// Every pair, once each.
pub fn pairs(count: Size) -> List<Pair> {
  claim every pair: Pair { result.count(it => it == pair) == times(pair.second < count) }

  var found = List<Pair>()
  for second in 0..count {
    invariant every pair: Pair { found.count(it => it == pair) == times(pair.second < second) }

    for first in 0..second {
      invariant every pair: Pair {
        found.count(it => it == pair)
          == times(pair.second < second or (pair.second == second and pair.first < first))
      }

      found.push(Pair { first, second })
    }
  }

  found
}

spec fn times(is_listed: Bool) -> Int {
  if is_listed { 1 } else { 0 }
}

// An entry that's nobody's is a person by itself.
fn are_together(owners: [Int?], pair: Pair) -> Bool {
  claim result == any id: Int { owners[pair.first] == id and owners[pair.second] == id }

  owners[pair.first] is not none and owners[pair.first] == owners[pair.second]
}

pub type Verdict = matched | merged | split | apart

table verdict(by_student: Bool, by_tutor: Bool) -> Verdict {
  true  | true  => :matched
  true  | false => :merged
  false | true  => :split
  false | false => :apart
}

pub fn judge(owners: [Int?], truth: [Int?], pair: Pair) -> Verdict {
  verdict(are_together(owners, pair), are_together(truth, pair))
}

// How many pairs were rightly put together, wrongly put together, and wrongly kept apart.
pub data Tally { matched: Size, merged: Size, split: Size }

pub fn tally(owners: [Int?], truth: [Int?]) -> Tally {
  require owners.size == truth.size
  claim (result.merged == 0) == keeps_together(owners, truth)
  claim (result.split == 0) == keeps_together(truth, owners)

  all = pairs(truth.size)
  prove every pair: Pair { all.has(pair) == (pair.second < truth.size) }
  verdicts = all.map(pair => judge(owners, truth, pair))
  Tally {
    matched: verdicts.count(it => it is :matched),
    merged: verdicts.count(it => it is :merged),
    split: verdicts.count(it => it is :split),
  }
}

// Most pairs are rightly apart even if nothing is sorted, so those don't count. This rounds down,
// so that it's never 100 with a mistake.
pub fn Tally.percent(self) -> Int {
  claim 0 <= result <= 100
  claim (result == 100) == (@merged == 0 and @split == 0)

  total = @matched + @merged + @split
  if total == 0 { 100 } else { @matched * 100 / total }
}

// Any two entries that `these` gives to one person, `those` does too.
pub spec fn keeps_together(these: [Int?], those: [Int?]) -> Bool {
  every pair: Pair {
    if pair.second < these.size and are_together(these, pair) { are_together(those, pair) }
  }
}

// Two students who group the entries alike get the same mark, whichever people they give them to.
pub proof fn labels_do_not_count(anns: [Int?], bos: [Int?], truth: [Int?]) {
  require anns.size == truth.size and bos.size == truth.size
  require keeps_together(anns, bos) and keeps_together(bos, anns)
  claim if tally(anns, truth) returns ann {
    if tally(bos, truth) returns bo { ann == bo }
  }

  all = pairs(truth.size)
  prove every pair in all { judge(anns, truth, pair) == judge(bos, truth, pair) }
  prove all.map(pair => judge(anns, truth, pair)) == all.map(pair => judge(bos, truth, pair))
}
