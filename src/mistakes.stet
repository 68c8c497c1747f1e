// Finds which of a student's people mix several lives, and which lives they've split up. `truth`
// has the life that each entry describes. feedback.stet puts these into words.
import ../share/solution { Life, Solution }
import ../share/sorting { Person, Sorting }
import ./marking { Pair }

part proofs/mistakes

// The numbers of the entries that the student gave to `owner`, and that describe this life.
fn numbers(sorting: Sorting, truth: [Int?], owner: Int?, life_id: Int) -> List<Int> {
  require sorting.owners.size == truth.size
  claim result.is_empty() == not holds(sorting, truth, owner, life_id)
  claim are_shared(result, sorting, truth, owner, life_id)

  var found = List<Int>()
  for i, its_owner in sorting.owners {
    if its_owner == owner and truth[i] == life_id { found.push(i + 1) }
  }

  found
}

fn life_ids(truth: [Int?]) -> List<Int> {
  claim every id: Int {
    result.count(it => it == id) == if truth.has(id) { 1 } else { 0 }
  }

  claim every i in 0..result.size {
    every j in 0..i { result[i] != result[j] }
  }

  var ids = List<Int>()
  for owner in truth {
    if owner is some(id) and not ids.has(id) { ids.push(id) }
  }

  ids
}

// The lives that this person has entries of, once each.
pub fn lives_in(sorting: Sorting, truth: [Int?], person_id: Int) -> List<Int> {
  require sorting.owners.size == truth.size
  claim every id: Int { result.count(it => it == id) <= 1 }
  claim every id: Int {
    result.has(id) == any i in 0..truth.size { sorting.owners[i] == person_id and truth[i] == id }
  }

  claim (result.size > 1) == mixes_lives(sorting, truth, person_id)

  ids = life_ids(truth).filter(id => not numbers(sorting, truth, person_id, id).is_empty())
  prove every id: Int {
    ids.has(id) == any i in 0..truth.size { sorting.owners[i] == person_id and truth[i] == id }
  }

  prove if ids.size > 1 { ids.has(ids[0]) and ids.has(ids[1]) and ids[0] != ids[1] }
  prove every i in 0..truth.size {
    if sorting.owners[i] == person_id and truth[i] is some(id) { ids.has(id) }
  }

  ids
}

// The people who have entries of several lives.
pub fn mixed_people(sorting: Sorting, truth: [Int?]) -> List<Person> {
  require sorting.owners.size == truth.size
  claim result == sorting.people.filter(it => mixes_lives(sorting, truth, it.id))

  sorting.people.filter(it => lives_in(sorting, truth, it.id).size > 1)
}

// Whether one of `owner`'s entries is wrongly apart from another. Pass none for the unsorted.
pub fn is_split(sorting: Sorting, truth: [Int?], owner: Int?) -> Bool {
  require sorting.owners.size == truth.size
  claim result
    == if owner is some(id) {
      has_part_of_a_life(sorting, truth, id)
    } else {
      has_unsorted_with_others(sorting, truth)
    }

  all = marking.pairs(truth.size)
  prove every i in 0..truth.size {
    every j in 0..i { all.has(Pair { first: j, second: i }) }
  }

  all.any(pair => {
    (sorting.owners[pair.first] == owner or sorting.owners[pair.second] == owner)
      and marking.judge(sorting.owners, truth, pair) is :split
  })
}

// ## The mistakes in full, for when the solution may be seen

// The entries of one life that the student gave to one person, by their numbers.
pub data Part { person: Person, life: Life, numbers: List<Int> }

// A person who has parts of several lives.
pub data Merge { person: Person, parts: List<Part> }

// A life whose entries are in several places.
pub data Split { life: Life, parts: List<Part>, unsorted: List<Int> }

pub fn merges(sorting: Sorting, solution: Solution) -> List<Merge> {
  require sorting.owners.size == solution.entries.size
  claim result.map(it => it.person)
    == sorting.people.filter(it => mixes_lives(sorting, lives_of(solution), it.id))
  claim every merge in result { merge.is_right(sorting, solution) }

  mixed_people(sorting, solution.owners()).map(person => merge_of(sorting, solution, person))
}

// This is inline so that replies.stet can prove that each of its lives is found.
inline fn merge_of(sorting: Sorting, solution: Solution, person: Person) -> Merge {
  require sorting.owners.size == solution.entries.size
  claim result.person == person and result.is_right(sorting, solution)

  truth = solution.owners()
  parts = lives_in(sorting, truth, person.id).map(id => Part {
    person,
    life: solution.life(id),
    numbers: numbers(sorting, truth, person.id, id),
  })

  Merge { person, parts }
}

pub fn splits(sorting: Sorting, solution: Solution) -> List<Split> {
  require sorting.owners.size == solution.entries.size
  claim if sorting.is_whole() {
    every id: Int {
      result.any(it => it.life.id == id) == is_scattered(sorting, lives_of(solution), id)
    }
  }

  claim result.all_distinct(it => it.life.id)
  claim every split in result { split.is_right(sorting, solution) }

  life_ids(solution.owners())
    .map(id => places_of(sorting, solution, id))
    .filter(it => it.parts.size + it.unsorted.size > 1)
}

// Where a life's entries are, even if that's all in one place.
fn places_of(sorting: Sorting, solution: Solution, life_id: Int) -> Split {
  require sorting.owners.size == solution.entries.size and solution.has_life(life_id)
  claim result.life.id == life_id and result.is_right(sorting, solution)
  claim if sorting.is_whole() {
    (result.parts.size + result.unsorted.size > 1)
      == is_scattered(sorting, lives_of(solution), life_id)
  }

  (truth, life) = (solution.owners(), solution.life(life_id))
  holders = sorting.people.filter(it => not numbers(sorting, truth, it.id, life_id).is_empty())
  parts = holders.map(person => Part {
    person,
    life,
    numbers: numbers(sorting, truth, person.id, life_id),
  })

  unsorted = numbers(sorting, truth, none, life_id)

  // Any two of these places give two entries that are apart.
  spec is_apart = is_scattered(sorting, truth, life_id)
  prove if unsorted.size > 1 { unsorted[0] < unsorted[1] and is_apart }
  prove if holders.size > 1 and sorting.is_whole() { holders[0].id != holders[1].id and is_apart }

  Split { life, parts, unsorted }
}

// ## What the claims mean

// The person holds entries of two different lives.
pub spec fn mixes_lives(sorting: Sorting, truth: [Int?], person_id: Int) -> Bool {
  require sorting.owners.size == truth.size

  any i in 0..truth.size {
    any j in 0..truth.size {
      sorting.owners[i] == person_id
        and sorting.owners[j] == person_id
        and truth[i] is not none
        and truth[j] is not none
        and truth[i] != truth[j]
    }
  }
}

// The person holds some, but not all, of a life's entries.
pub spec fn has_part_of_a_life(sorting: Sorting, truth: [Int?], person_id: Int) -> Bool {
  require sorting.owners.size == truth.size

  any i in 0..truth.size {
    any j in 0..truth.size {
      sorting.owners[i] == person_id
        and sorting.owners[j] != person_id
        and truth[i] is not none
        and truth[i] == truth[j]
    }
  }
}

// An unsorted entry shares a life with another entry.
pub spec fn has_unsorted_with_others(sorting: Sorting, truth: [Int?]) -> Bool {
  require sorting.owners.size == truth.size

  any i in 0..truth.size {
    any j in 0..truth.size {
      sorting.owners[i] is none and i != j and truth[i] is not none and truth[i] == truth[j]
    }
  }
}

// The life that each entry describes.
pub spec fn lives_of(solution: Solution) -> [Int?] {
  solution.entries.map(it => some(it.answer.life_id))
}

// The student gave `owner` an entry of this life.
spec fn holds(sorting: Sorting, truth: [Int?], owner: Int?, life_id: Int) -> Bool {
  require sorting.owners.size == truth.size

  any i in 0..truth.size { sorting.owners[i] == owner and truth[i] == life_id }
}

// Two of the life's entries aren't with one person.
pub spec fn is_scattered(sorting: Sorting, truth: [Int?], life_id: Int) -> Bool {
  require sorting.owners.size == truth.size

  any i in 0..truth.size {
    any j in 0..truth.size {
      i != j
        and truth[i] == life_id
        and truth[j] == life_id
        and (sorting.owners[i] is none or sorting.owners[i] != sorting.owners[j])
    }
  }
}

// `listed` has the number of each entry that's both `owner`'s and the life's, in order, and no
// other.
spec fn are_shared(
  listed: [Int],
  sorting: Sorting,
  truth: [Int?],
  owner: Int?,
  life_id: Int,
) -> Bool {
  require sorting.owners.size == truth.size

  (every k in 0..listed.size {
    every j in 0..k { listed[j] < listed[k] }
  })
    and (every number in listed {
      1 <= number <= truth.size
        and sorting.owners[number - 1] == owner
        and truth[number - 1] == life_id
    })
    and every i in 0..truth.size {
      if sorting.owners[i] == owner and truth[i] == life_id { listed.has(i + 1) }
    }
}

spec fn Part.is_right(self, sorting: Sorting, solution: Solution) -> Bool {
  require sorting.owners.size == solution.entries.size

  solution.lives.has(@life)
    and are_shared(@numbers, sorting, lives_of(solution), @person.id, @life.id)
}

// It has a part for each life that the person has entries of, once each.
pub spec fn Merge.is_right(self, sorting: Sorting, solution: Solution) -> Bool {
  require sorting.owners.size == solution.entries.size

  (every it in @parts { it.person == @person and it.is_right(sorting, solution) })
    and @parts.all_distinct(it => it.life.id)
    and every id: Int {
      @parts.any(it => it.life.id == id) == holds(sorting, lives_of(solution), @person.id, id)
    }
}

// It has a part for each person who has entries of the life, in the board's order.
pub spec fn Split.is_right(self, sorting: Sorting, solution: Solution) -> Bool {
  require sorting.owners.size == solution.entries.size

  truth = lives_of(solution)
  solution.lives.has(@life)
    and (every it in @parts { it.life == @life and it.is_right(sorting, solution) })
    and @parts.map(it => it.person)
      == sorting.people.filter(it => holds(sorting, truth, it.id, @life.id))
    and are_shared(@unsorted, sorting, truth, none, @life.id)
}
