// Finds which of a student's people mix several lives, and which lives they've split up. `truth`
// has the life that each entry describes. feedback.stet puts these into words.
import ../share/sorting { Person, Sorting }
import ./marking { Pair }

part proofs/mistakes

// The numbers of the entries that the student gave to `owner`, and that describe this life.
pub fn numbers(sorting: Sorting, truth: [Int?], owner: Int?, life_id: Int) -> List<Int> {
  require sorting.owners.size == truth.size
  claim result.is_empty()
    == every i in 0..truth.size { sorting.owners[i] != owner or truth[i] != life_id }

  var found = List<Int>()
  for i, its_owner in sorting.owners {
    if its_owner == owner and truth[i] == life_id { found.push(i + 1) }
  }

  found
}

fn life_ids(truth: [Int?]) -> List<Int> {
  claim every id: Int {
    result.count(it => it == id) == if truth.has(id) { 1 } else { 0 }
  }

  claim every i in 0..result.size {
    every j in 0..i { result[i] != result[j] }
  }

  var ids = List<Int>()
  for owner in truth {
    if owner is some(id) and not ids.has(id) { ids.push(id) }
  }

  ids
}

// The lives that this person has entries of, once each.
pub fn lives_in(sorting: Sorting, truth: [Int?], person_id: Int) -> List<Int> {
  require sorting.owners.size == truth.size
  claim every id: Int { result.count(it => it == id) <= 1 }
  claim every id: Int {
    result.has(id) == any i in 0..truth.size { sorting.owners[i] == person_id and truth[i] == id }
  }

  claim (result.size > 1) == mixes_lives(sorting, truth, person_id)

  ids = life_ids(truth).filter(id => not numbers(sorting, truth, person_id, id).is_empty())
  prove every id: Int {
    ids.has(id) == any i in 0..truth.size { sorting.owners[i] == person_id and truth[i] == id }
  }

  prove if ids.size > 1 { ids.has(ids[0]) and ids.has(ids[1]) and ids[0] != ids[1] }
  prove every i in 0..truth.size {
    if sorting.owners[i] == person_id and truth[i] is some(id) { ids.has(id) }
  }

  ids
}

// The people who have entries of several lives.
pub fn mixed_people(sorting: Sorting, truth: [Int?]) -> List<Person> {
  require sorting.owners.size == truth.size
  claim result == sorting.people.filter(it => mixes_lives(sorting, truth, it.id))

  sorting.people.filter(it => lives_in(sorting, truth, it.id).size > 1)
}

// Whether one of `owner`'s entries is wrongly apart from another. Pass none for the unsorted.
pub fn is_split(sorting: Sorting, truth: [Int?], owner: Int?) -> Bool {
  require sorting.owners.size == truth.size
  claim result
    == if owner is some(id) {
      has_part_of_a_life(sorting, truth, id)
    } else {
      has_unsorted_with_others(sorting, truth)
    }

  all = marking.pairs(truth.size)
  prove every i in 0..truth.size {
    every j in 0..i { all.has(Pair { first: j, second: i }) }
  }

  all.any(pair => {
    (sorting.owners[pair.first] == owner or sorting.owners[pair.second] == owner)
      and marking.judge(sorting.owners, truth, pair) is :split
  })
}

// A life whose entries are in several places. `unsorted` has entries' numbers.
pub data Split { life_id: Int, people: List<Person>, unsorted: List<Int> }

pub fn splits(sorting: Sorting, truth: [Int?]) -> List<Split> {
  life_ids(truth).filter_map(life_id => {
    people = sorting.people.filter(it => not numbers(sorting, truth, it.id, life_id).is_empty())
    unsorted = numbers(sorting, truth, none, life_id)
    if people.size + unsorted.size > 1 { Split { life_id, people, unsorted } } else { none }
  })
}

// ## What the claims mean

// The person holds entries of two different lives.
pub spec fn mixes_lives(sorting: Sorting, truth: [Int?], person_id: Int) -> Bool {
  require sorting.owners.size == truth.size

  any i in 0..truth.size {
    any j in 0..truth.size {
      sorting.owners[i] == person_id
        and sorting.owners[j] == person_id
        and truth[i] is not none
        and truth[j] is not none
        and truth[i] != truth[j]
    }
  }
}

// The person holds some, but not all, of a life's entries.
pub spec fn has_part_of_a_life(sorting: Sorting, truth: [Int?], person_id: Int) -> Bool {
  require sorting.owners.size == truth.size

  any i in 0..truth.size {
    any j in 0..truth.size {
      sorting.owners[i] == person_id
        and sorting.owners[j] != person_id
        and truth[i] is not none
        and truth[i] == truth[j]
    }
  }
}

// An unsorted entry shares a life with another entry.
pub spec fn has_unsorted_with_others(sorting: Sorting, truth: [Int?]) -> Bool {
  require sorting.owners.size == truth.size

  any i in 0..truth.size {
    any j in 0..truth.size {
      sorting.owners[i] is none and i != j and truth[i] is not none and truth[i] == truth[j]
    }
  }
}
