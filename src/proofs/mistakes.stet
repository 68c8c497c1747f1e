// Lemmas that tie the lines about people and lives to the counts of pairs.
part of mistakes

pub proof fn merged_people_are_merged_pairs(sorting: Sorting, truth: [Int?]) {
  require sorting.owners.size == truth.size <= Size.largest()
  claim if sorting.is_whole() and not truth.has(none) {
    marking.keeps_together(sorting.owners, truth)
      == every person in sorting.people { not mixes_lives(sorting, truth, person.id) }
  }

  proof pairs_by_position(sorting.owners, truth)
}

pub proof fn partial_lives_are_split_pairs(sorting: Sorting, truth: [Int?]) {
  require sorting.owners.size == truth.size <= Size.largest()
  claim if sorting.is_whole() {
    marking.keeps_together(truth, sorting.owners)
      == (not has_unsorted_with_others(sorting, truth)
        and every person in sorting.people { not has_part_of_a_life(sorting, truth, person.id) })
  }

  proof pairs_by_position(truth, sorting.owners)
}

pub proof fn scattered_lives_are_split_pairs(sorting: Sorting, truth: [Int?]) {
  require sorting.owners.size == truth.size <= Size.largest()
  claim marking.keeps_together(truth, sorting.owners) == every life in truth {
    if life is some(id) { not is_scattered(sorting, truth, id) }
  }

  proof pairs_by_position(truth, sorting.owners)
}

// This says `keeps_together` of any two positions, in either order.
proof fn pairs_by_position(these: [Int?], those: [Int?]) {
  require these.size == those.size <= Size.largest()
  claim marking.keeps_together(these, those) == every i in 0..these.size {
    every j in 0..these.size {
      if i != j and these[i] is not none and these[i] == these[j] {
        those[i] is not none and those[i] == those[j]
      }
    }
  }

  prove if marking.keeps_together(these, those) {
    every i in 0..these.size {
      every j in 0..i {
        if marking.have_one_owner(these, Pair { first: j, second: i }) {
          marking.have_one_owner(those, Pair { first: j, second: i })
        }
      }
    }
  }
}
