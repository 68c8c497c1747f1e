// Marking compares which pairs of entries are together. Both sides are given as a list of owners,
// with a place for each entry, so no name or letter can affect it.

// Two entries, by their positions.
pub data Pair { first: Size, second: Size } where first < second

// Every pair, once each.
pub fn pairs(count: Size) -> List<Pair> {
  claim every pair: Pair { result.count(it => it == pair) == times(pair.second < count) }
  claim result == all_pairs(count)

  var found = List<Pair>()
  for second in 0..count {
    invariant every pair: Pair { found.count(it => it == pair) == times(pair.second < second) }
    invariant found == all_pairs(second)

    for first in 0..second {
      invariant found == all_pairs(second) + pairs_with(second)[..first]
      invariant every pair: Pair {
        found.count(it => it == pair)
          == times(pair.second < second or (pair.second == second and pair.first < first))
      }

      found.push(Pair { first, second })
    }
  }

  found
}

spec fn times(is_listed: Bool) -> Int {
  if is_listed { 1 } else { 0 }
}

// An entry that's nobody's is a person by itself.
pub fn are_together(owners: [Int?], pair: Pair) -> Bool {
  claim result == have_one_owner(owners, pair)

  owners[pair.first] is not none and owners[pair.first] == owners[pair.second]
}

pub type Verdict = matched | merged | split | apart

table verdict(by_student: Bool, by_tutor: Bool) -> Verdict {
  true  | true  => :matched
  true  | false => :merged
  false | true  => :split
  false | false => :apart
}

pub fn judge(owners: [Int?], truth: [Int?], pair: Pair) -> Verdict {
  claim (result == :matched) == is_matched(owners, truth, pair)
  claim (result == :merged) == is_merged(owners, truth, pair)
  claim (result == :split) == is_split(owners, truth, pair)

  verdict(are_together(owners, pair), are_together(truth, pair))
}

// How many pairs were rightly put together, wrongly put together, and wrongly kept apart.
pub data Tally { matched: Size, merged: Size, split: Size }

pub fn tally(owners: [Int?], truth: [Int?]) -> Tally {
  require owners.size == truth.size
  claim result.is_of(owners, truth)
  claim result.percent() == mark(owners, truth) by {
    either_adds_up(all_pairs(truth.size), owners, truth)
  }

  claim (result.merged == 0) == keeps_together(owners, truth)
  claim (result.split == 0) == keeps_together(truth, owners)

  all = pairs(truth.size)
  prove keeps_together(owners, truth) == every pair in all { not is_merged(owners, truth, pair) }
  prove keeps_together(truth, owners) == every pair in all { not is_split(owners, truth, pair) }
  verdicts = all.map(pair => judge(owners, truth, pair))
  Tally {
    matched: verdicts.count(it => it is :matched),
    merged: verdicts.count(it => it is :merged),
    split: verdicts.count(it => it is :split),
  }
}

// Most pairs are rightly apart even if nothing is sorted, so those don't count. This rounds down,
// so that it's never 100 with a mistake.
pub fn Tally.percent(self) -> Int {
  claim result == percentage(@matched, @matched + @merged + @split)
  claim 0 <= result <= 100
  claim (result == 100) == (@merged == 0 and @split == 0)

  total = @matched + @merged + @split
  if total == 0 { 100 } else { @matched * 100 / total }
}

// The mark, for when the counts aren't wanted.
pub fn percent(owners: [Int?], truth: [Int?]) -> Int {
  require owners.size == truth.size
  claim result == mark(owners, truth)
  claim (result == 100) == group_alike(owners, truth)

  tally(owners, truth).percent()
}

// ## What marking means
// The claims are written in these terms, which share no code with the marking above.

pub spec fn all_pairs(count: Size) -> [Pair] {
  claim every pair: Pair { result.has(pair) == (pair.second < count) }

  if count == 0 { [] } else { all_pairs(count - 1) + pairs_with(count - 1) }
}

spec fn pairs_with(second: Size) -> [Pair] {
  claim result.size == second
  claim every first in 0..second { result[first] == Pair { first, second } }
  claim every pair: Pair { result.has(pair) == (pair.second == second) } by {
    prove if pair.second == second { result[pair.first] == pair }
  }

  range_list(0, second).map(first => Pair { first, second })
}

pub spec fn have_one_owner(owners: [Int?], pair: Pair) -> Bool {
  pair.second < owners.size and owners[pair.first] is some(id) and owners[pair.second] == id
}

spec fn is_matched(owners: [Int?], truth: [Int?], pair: Pair) -> Bool {
  have_one_owner(owners, pair) and have_one_owner(truth, pair)
}

pub spec fn is_merged(owners: [Int?], truth: [Int?], pair: Pair) -> Bool {
  have_one_owner(owners, pair) and not have_one_owner(truth, pair)
}

pub spec fn is_split(owners: [Int?], truth: [Int?], pair: Pair) -> Bool {
  not have_one_owner(owners, pair) and have_one_owner(truth, pair)
}

pub spec fn Tally.is_of(self, owners: [Int?], truth: [Int?]) -> Bool {
  all = all_pairs(truth.size)
  @matched == all.count(pair => is_matched(owners, truth, pair))
    and @merged == all.count(pair => is_merged(owners, truth, pair))
    and @split == all.count(pair => is_split(owners, truth, pair))
}

// The pairs that both the student and the tutor put together, out of the pairs that either did.
pub spec fn mark(owners: [Int?], truth: [Int?]) -> Int {
  all = all_pairs(truth.size)
  percentage(
    all.count(pair => is_matched(owners, truth, pair)),
    all.count(pair => have_one_owner(owners, pair) or have_one_owner(truth, pair)),
  )
}

spec fn percentage(part: Int, whole: Int) -> Int {
  claim if part >= 0 and whole > 0 { result * whole <= 100 * part < (result + 1) * whole }

  if whole == 0 { 100 } else { 100 * part / whole }
}

// Any two entries that `these` gives to one person, `those` does too.
pub spec fn keeps_together(these: [Int?], those: [Int?]) -> Bool {
  every pair: Pair {
    if have_one_owner(these, pair) { have_one_owner(those, pair) }
  }
}

spec fn group_alike(these: [Int?], those: [Int?]) -> Bool {
  these.size == those.size and keeps_together(these, those) and keeps_together(those, these)
}

// The mark depends only on how each side groups the entries, whichever people the student gives
// them to, and whichever lives the tutor does.
pub proof fn labels_do_not_count(anns: [Int?], bos: [Int?], noras: [Int?], owens: [Int?]) {
  require anns.size == noras.size
  require group_alike(anns, bos) and group_alike(noras, owens)
  claim if tally(anns, noras) returns ann {
    if tally(bos, owens) returns bo { ann == bo }
  }

  all = pairs(noras.size)
  prove all.map(pair => judge(anns, noras, pair)) == all.map(pair => judge(bos, owens, pair))
}

proof fn either_adds_up(some_pairs: [Pair], owners: [Int?], truth: [Int?]) {
  claim some_pairs.count(pair => have_one_owner(owners, pair) or have_one_owner(truth, pair))
    == some_pairs.count(pair => is_matched(owners, truth, pair))
      + some_pairs.count(pair => is_merged(owners, truth, pair))
      + some_pairs.count(pair => is_split(owners, truth, pair))
}
