// Tells a student which lives they merged or split. Until an exercise closes, that's said only in
// terms of their own people.
import ../share/solution { Solution }
import ../share/sorting { Sorting }
import ./marking { Tally }
import ./mistakes {
  Merge, Split, has_part_of_a_life, has_unsorted_with_others, is_split, lives_in, mixes_lives,
}

// A mistake in words, and the student's people that it's about.
pub data Finding { text: Text, person_ids: List<Int> }

// `true_lives` names each entry's life. It's empty while the solution is hidden.
pub data Feedback {
  tally: Tally,
  percent: Int,
  merged: List<Finding>,
  split: List<Finding>,
  true_lives: List<Text> = [],
}

// The counts and the mark are this sorting's. Something is listed as merged exactly when some pair
// is wrongly together, and as split exactly when some pair is wrongly apart.
pub spec fn Feedback.is_fair(self, sorting: Sorting, truth: [Int?]) -> Bool {
  @tally.is_of(sorting.owners, truth)
    and @percent == marking.mark(sorting.owners, truth)
    and if sorting.is_whole() {
      @split.is_empty() == marking.keeps_together(truth, sorting.owners)
        and if not truth.has(none) {
          @merged.is_empty() == marking.keeps_together(sorting.owners, truth)
        }
    }
}

// This says that a life is split, but never where the rest of it is. It isn't given the lives'
// names or the tutor's notes, so it can't give those away either.
pub fn sealed(sorting: Sorting, truth: [Int?]) -> Feedback {
  require sorting.owners.size == truth.size
  claim result.is_fair(sorting, truth) and result.true_lives.is_empty()

  // These are the lines, word for word.
  claim result.merged
    == sorting.people.filter(it => mixes_lives(sorting, truth, it.id)).map(person => Finding {
      text: "{person.name()} is really {lives_in(sorting, truth, person.id).size} different people.",
      person_ids: [person.id],
    })

  spec partial = sorting.people.filter(it => has_part_of_a_life(sorting, truth, it.id))
  claim result.split
    == partial.map(person => Finding {
      text: "{person.name()} has only part of a life.",
      person_ids: [person.id],
    })
      + if has_unsorted_with_others(sorting, truth) {
        [Finding { text: "Some unsorted entries belong with others.", person_ids: [] }]
      } else {
        []
      }

  merged = mistakes.mixed_people(sorting, truth).map(person => Finding {
    text: "{person.name()} is really {lives_in(sorting, truth, person.id).size} different people.",
    person_ids: [person.id],
  })

  var split = sorting.people.filter(it => is_split(sorting, truth, it.id)).map(person => Finding {
    text: "{person.name()} has only part of a life.",
    person_ids: [person.id],
  })

  if is_split(sorting, truth, none) {
    split.push(Finding { text: "Some unsorted entries belong with others.", person_ids: [] })
  }

  proof mistakes.merged_people_are_merged_pairs(sorting, truth)
  proof mistakes.partial_lives_are_split_pairs(sorting, truth)
  marked(sorting, truth, merged, split)
}

// This names each life that was merged or split, and says where its entries are.
pub fn revealed(sorting: Sorting, solution: Solution) -> Feedback {
  require sorting.owners.size == solution.entries.size
  claim result.is_fair(sorting, mistakes.lives_of(solution))
  claim solution.are_true_lives(result.true_lives)

  // There's a line for each mistake, and `merges` and `splits` claim what those hold.
  claim result.merged == mistakes.merges(sorting, solution).map(merge_line)
  claim result.split == mistakes.splits(sorting, solution).map(split_line)

  proof mistakes.merged_people_are_merged_pairs(sorting, mistakes.lives_of(solution))
  proof mistakes.scattered_lives_are_split_pairs(sorting, mistakes.lives_of(solution))
  merged = mistakes.merges(sorting, solution).map(merge_line)
  split = mistakes.splits(sorting, solution).map(split_line)
  Feedback {
    ..marked(sorting, solution.owners(), merged, split),
    true_lives: solution.true_lives(),
  }
}

fn marked(sorting: Sorting, truth: [Int?], merged: [Finding], split: [Finding]) -> Feedback {
  claim result.tally.is_of(sorting.owners, truth)
    and result.percent == marking.mark(sorting.owners, truth)
  claim result.merged == merged and result.split == split and result.true_lives.is_empty()

  tally = marking.tally(sorting.owners, truth)
  Feedback { tally, percent: tally.percent(), merged, split }
}

// ## Putting them into words

fn merge_line(merge: Merge) -> Finding {
  claim result.person_ids == [merge.person.id]

  lives = merge.parts.map(it => "{it.life.portrait.name} ({entries_in_words(it.numbers)})")
  Finding { text: "{merge.person.name()} merges {in_words(lives)}.", person_ids: [merge.person.id] }
}

fn split_line(split: Split) -> Finding {
  claim result.person_ids == split.parts.map(it => it.person.id)

  var places = split.parts.map(it => "{it.person.name()} ({entries_in_words(it.numbers)})")
  if not split.unsorted.is_empty() { places.push("unsorted {entries_in_words(split.unsorted)}") }
  Finding {
    text: "{split.life.portrait.name} is split between {in_words(places)}.",
    person_ids: split.parts.map(it => it.person.id),
  }
}

fn entries_in_words(listed: [Int]) -> Text {
  noun = if listed.size == 1 { "entry" } else { "entries" }
  "{noun} {in_words(listed.map(number => "{number}"))}"
}

// Gives "a, b and c".
fn in_words(parts: [Text]) -> Text {
  if parts.size < 2 { return parts.join("") }
  "{parts[..parts.size - 1].join(", ")} and {parts[parts.size - 1]}"
}

// ## What a student may learn before the close

// They may learn their counts of pairs, how many lives each of their people mixes, which of those
// people have only part of a life, and whether any unsorted entry belongs with another. Two
// solutions that agree on that much get them the very same feedback.
pub proof fn sealed_tells_no_more(sorting: Sorting, one: [Int?], other: [Int?]) {
  require one.size == sorting.owners.size and other.size == sorting.owners.size
  require marking.tally(sorting.owners, one) == marking.tally(sorting.owners, other)
  require every person in sorting.people {
    lives_in(sorting, one, person.id).size == lives_in(sorting, other, person.id).size
      and has_part_of_a_life(sorting, one, person.id)
        == has_part_of_a_life(sorting, other, person.id)
  }

  require has_unsorted_with_others(sorting, one) == has_unsorted_with_others(sorting, other)
  claim if sealed(sorting, one) returns first {
    if sealed(sorting, other) returns second { first == second }
  }

  prove every person in sorting.people {
    mixes_lives(sorting, one, person.id) == mixes_lives(sorting, other, person.id)
  }

  filter_same(
    sorting.people,
    it => mixes_lives(sorting, one, it.id),
    it => mixes_lives(sorting, other, it.id),
  )
  prove sorting.people.filter(it => has_part_of_a_life(sorting, one, it.id))
    == sorting.people.filter(it => has_part_of_a_life(sorting, other, it.id))
}
