fn names(sorting: Sorting) -> List<Text> { sorting.people.map(person => person.name()) }

test "a person appears with their first entry, and goes with their last" {
  var sorting = Sorting.blank(3)
  sorting.place(1, 70)
  sorting.place(2, 50)
  sorting.place(3, 50)
  expect names(sorting) == ["Person A", "Person B"] and sorting.sorted_count() == 3
  sorting.place(1, 50)
  expect names(sorting) == ["Person B"]
  sorting.place(2, 90)
  expect names(sorting) == ["Person B", "Person A"] and sorting.owners == [50, 90, 50]
  sorting.remove_person(50)
  expect names(sorting) == ["Person A"] and sorting.owners == [none, 90, none]
}

test "a person with notes stays when their last entry goes" {
  var sorting = Sorting.blank(1)
  sorting.place(1, 70)
  sorting.people[0].notes.name = " The widow "
  sorting.place(1, none)
  expect names(sorting) == ["The widow"] and sorting.sorted_count() == 0
}

expect [0, 25, 26, 53].map(index => letters(index)) == ["A", "Z", "AA", "BBB"]
