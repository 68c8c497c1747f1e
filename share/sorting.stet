// A student's answer: the people that they've found, and whom each entry belongs to. The page makes
// each move with this code too, so that it shows at once.
import ./records { Note }

pub type Nickname = Text where it.char_count() <= 60, "Keep the name to 60 characters."

// What a student jots down about a person. Marking ignores it.
pub data Notes { name: Nickname = "", note: Note = "" }

// The page draws `id` at random, so two tabs never give one to different people. `letter` counts
// from 0 for A, and names them until the student does.
pub data Person { key id: Int, letter: Size, notes: Notes = Notes {} }

pub fn Person.name(self) -> Text {
  if @notes.name.is_blank() { "Person {letters(@letter)}" } else { @notes.name.trim() }
}

// After Z come AA, BB and so on.
fn letters(index: Size) -> Text { "{Char(u8('A' + index % 26))}".repeat(index / 26 + 1) }

// A person with the numbers of their entries, which is all that's undone when they're removed.
pub data Group { person: Person, numbers: List<Int> }

// `owners` has one place for each entry, which holds a person's id, or none while it's unsorted. So
// an entry can't belong to two people.
pub data Sorting { owners: List<Int?>, people: List<Person> = [] }

pub fn Sorting.blank(entry_count: Size) -> Sorting {
  claim result.is_whole() and result.owners.size == entry_count
  claim result.people.is_empty() and every owner in result.owners { owner is none }

  Sorting { owners: List.filled(entry_count, none) }
}

// Every entry is either unsorted or with someone who is listed, and nobody is listed twice.
pub fn Sorting.is_whole(self) -> Bool {
  @owners.all(owner => if owner is some(id) { @has_person(id) } else { true })
    and @people.all(person => @people.count(other => other.id == person.id) == 1)
}

pub fn Sorting.has_person(self, id: Int) -> Bool { @people.any(person => person.id == id) }

pub fn Sorting.sorted_count(self) -> Size { @owners.count(owner => owner is not none) }

pub fn Sorting.group(self, person: Person) -> Group {
  claim result.person == person
  claim every i, owner in @owners { result.numbers.has(i + 1) == (owner == person.id) }

  var numbers = List<Int>()
  for i, owner in @owners {
    if owner == person.id { numbers.push(i + 1) }
  }

  Group { person, numbers }
}

// Gives an entry to a person, who is added if they're new, or else puts it back with the unsorted.
// Someone who is left with no entries and no notes goes.
pub fn Sorting.place(edit self, number: Int, owner: Int?) {
  require 1 <= number <= @owners.size
  claim @owners.size == (old @owners).size and @owners[number - 1] == owner
  claim every i in 0..@owners.size { i == number - 1 or @owners[i] == (old @owners)[i] }
  claim every it in old @people { @people.has(it) or it.notes == Notes {} }
  claim if (old self).is_whole() { @is_whole() }

  @owners[number - 1] = owner
  owners = @owners
  @people.retain(person => owners.has(person.id) or person.notes != Notes {})
  if owner is some(id) and not @has_person(id) {
    @people.push(Person { id, letter: @first_free_letter() })
  }
}

fn Sorting.first_free_letter(self) -> Size {
  for letter in 0..@people.size {
    if not @people.any(person => person.letter == letter) { return letter }
  }

  @people.size
}

// `at` is the person's position.
pub fn Sorting.describe(edit self, at: Size, notes: Notes) {
  claim @owners == (old @owners)
  claim if (old self).is_whole() { @is_whole() }

  @people[at].notes = notes
}

// Their entries go back with the unsorted.
pub fn Sorting.remove_person(edit self, id: Int) {
  claim every it in old @people { @people.has(it) == (it.id != id) }
  claim @owners == (old @owners).map(owner => if owner == id { none } else { owner })
  claim if (old self).is_whole() { @is_whole() }

  @owners = @owners.map(owner => if owner == id { none } else { owner })
  @people.retain(person => person.id != id)
}
