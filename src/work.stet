// A student sorts an exercise's entries. Each move is saved as it's made.
import calls { Edit, Seen }
import server/backend { Now, User }
import server/private_rows { Private }
import ../share/records { Entry, Record }
import ../share/sorting { Group, Notes, Person, Sorting }
import ./access { Visit }
import ./feedback { Feedback }
import ./state { State, Work }

// Each entry can be a person, with some to spare for those who have only notes.
const max_people = 100

// `feedback` is none until the viewer may see it.
pub data WorkPage {
  records: List<Record>,
  sorting: Sorting,
  handed_in_at: Moment? = none,
  feedback: Feedback? = none,
}

// It shows this student's work on this exercise, marked against this exercise's solution, and as
// fully as `viewer` may see.
pub spec fn WorkPage.is_right(self, db: State, viewer: User, id: Str, student_id: Str) -> Bool {
  exercise = db.exercises.row(id) else return false
  @records == exercise.records
    and access.is_their_sorting(@sorting, db, id, student_id)
    and @handed_in_at == db.works.row((id, student_id))?.handed_in_at
    and if access.saved_solution(db, id) is some(solution) {
      access.are_due(
        @feedback,
        @sorting,
        solution,
        exercise,
        access.teaches(db, viewer, exercise.class_id),
        @handed_in_at is not none,
      )
    }
}

// A tutor gets a blank sorting to try out, even of a draft. Theirs is never saved.
export query mine(user: User, db: State, id: Text) -> WorkPage {
  claim succeeds == access.may_visit(db, user, id)
  claim if succeeds and db.exercises.row(id) is some(exercise) {
    access.teaches(db, user, exercise.class_id) or result.is_right(db, user, id, user.id)
  }

  visit = access.visit(db, user, id)
  if not visit.is_tutor() { return page_of(db, visit, user.id) }
  records = access.solution(db, visit).records()
  WorkPage { sorting: Sorting.blank(records.size), records }
}

pub fn page_of(db: State, visit: Visit, student_id: Str) -> WorkPage {
  WorkPage {
    records: visit.exercise.records,
    sorting: access.sorting(db, visit, student_id),
    handed_in_at: access.handed_in_at(db, visit, student_id),
    feedback: access.feedback_on(db, visit, student_id),
  }
}

// Gives an entry to a person, or to nobody. It comes whole, as the student saw it, since the
// numbers may have changed if the exercise was taken back.
export mutation place(
  user: User,
  edit db: State,
  now: Now,
  id: Text,
  entry: Entry,
  person_id: Int?,
) {
  // It's the entry that the student meant.
  claim if succeeds {
    db.exercises.row(id)?.records.get(entry.number - 1) == entry.record
  }

  // The move is saved, no other entry changes hands, and nothing is handed in.
  claim if succeeds {
    not access.is_handed_in(db, id, user.id)
      and access.saved_sorting(db, id, user.id) is some(saved)
      and every i, owner in saved.owners {
        owner
          == if i == entry.number - 1 {
            person_id
          } else if access.saved_sorting(old db, id, user.id) is some(earlier) {
            earlier.owners[i]
          } else {
            none
          }
      }
  }

  // Nothing that the student has written about anyone is lost.
  claim if succeeds and access.saved_sorting(old db, id, user.id) is some(earlier) {
    access.saved_sorting(db, id, user.id) is some(saved) and every it in earlier.people {
      saved.people.has(it) or (it.notes.name == "" and it.notes.note == "")
    }
  }

  var sorting = access.sorting_to_change(db, user, now, id)
  if not entry.is_among(access.visit(db, user, id).exercise.records) {
    fail calls.invalid("Your tutor has changed the entries, so that move wasn't saved.")
  }

  sorting.place(entry.number, person_id)
  if sorting.people.size > max_people {
    fail calls.invalid("That's too many people. Remove some who have no entries.")
  }

  save(edit db, user, id, sorting)
}

export mutation describe(
  user: User,
  edit db: State,
  now: Now,
  id: Text,
  person_id: Int,
  change: Edit<Notes>,
) -> Notes {
  // The notes are saved on that person, nothing else changes, and nothing is handed in.
  claim if succeeds and access.saved_sorting(old db, id, user.id) is some(earlier) {
    not access.is_handed_in(db, id, user.id)
      and access.saved_sorting(db, id, user.id) is some(saved)
      and saved.owners == earlier.owners
      and earlier.people.find_where(it => it.id == person_id) is some(at)
      and saved.people.size == earlier.people.size
      and every i, it in earlier.people {
        saved.people[i] == if i == at { Person { ..it, notes: result } } else { it }
      }
  }

  var sorting = access.sorting_to_change(db, user, now, id)
  at = sorting.people.find_where(person => person.id == person_id)
    else fail calls.invalid("You've removed that person.")
  notes = change.over(sorting.people[at].notes)
  sorting.describe(at, notes)
  save(edit db, user, id, sorting)
  notes
}

export mutation remove_person(user: User, edit db: State, now: Now, id: Text, seen: Seen<Group>) {
  // No notes go, and no entry is unsorted, that the student hadn't seen with that person.
  claim if succeeds and access.saved_sorting(old db, id, user.id) is some(earlier) {
    shown = seen.value
    access.saved_sorting(db, id, user.id) is some(saved)
      and (saved == earlier or earlier.people.has(shown.person))
      and (every it in earlier.people { saved.people.has(it) or it.id == shown.person.id })
      and every i, owner in earlier.owners { saved.owners[i] == owner or shown.numbers.has(i + 1) }
  }

  var sorting = access.sorting_to_change(db, user, now, id)
  person = sorting.people.first_where(it => it.id == seen.value.person.id) else return
  seen.check_unchanged(sorting.group(person))
  sorting.remove_person(seen.value.person.id)
  save(edit db, user, id, sorting)
}

fn save(edit db: State, user: User, id: Str, sorting: Sorting) {
  db.works.put((id, user.id), Work { sorting: Private(user.id, sorting) })
}
