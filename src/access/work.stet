// Who may read a student's work, and when that student may change it.
part of access

pub fn handed_in_at(db: State, visit: Visit, student_id: Str) -> Moment? {
  db.works.get((visit.id, student_id))?.handed_in_at
}

pub fn may_see_work(db: State, visit: Visit, student_id: Str) -> Bool {
  visit.is_tutor()
    or student_id == visit.member.user_id
    or (visit.exercise.stage is :closed and handed_in_at(db, visit, student_id) is not none)
}

pub fn sorting(db: State, visit: Visit, student_id: Str) -> Sorting {
  claim if succeeds { is_their_sorting(result, db, visit.id, student_id) }
  claim if succeeds and visit.member.class_role == :student and student_id != visit.member.user_id {
    visit.exercise.stage == :closed
      and db.works.row((visit.id, student_id))?.handed_in_at is not none
  }

  claim if succeeds and invariants.hold(db) and db.exercises.row(visit.id) == visit.exercise {
    result.is_whole() and result.owners.size == visit.exercise.records.size
  }

  if not may_see_work(db, visit, student_id) {
    if visit.exercise.stage is :closed { fail calls.not_found("That wasn't handed in.") }
    fail calls.forbidden("Your classmates' work is hidden until the exercise closes.")
  }

  if not db.enrollments.has((visit.member.class_id, student_id)) {
    fail calls.not_found("That student isn't in this class.")
  }

  work = db.works.get((visit.id, student_id)) else return Sorting.blank(visit.exercise.records.size)
  work.sorting.read(private_rows.read_as(student_id)) else panic("work belongs to its student")
}

// The user's own sorting, if they may still change it.
pub fn sorting_to_change(db: State, user: User, now: Moment, id: Str) -> Sorting {
  claim succeeds == may_sort(db, user, now, id)
  claim if succeeds { is_their_sorting(result, db, id, user.id) }

  found = visit(db, user, id)
  if found.is_tutor() { fail calls.forbidden("Only a student's sorting is saved.") }
  if handed_in_at(db, found, user.id) is not none {
    fail calls.invalid("You've handed this in, so it can't be changed.")
  }

  if found.exercise.stage is not :open or found.exercise.is_due(now) {
    fail calls.invalid("This exercise has closed, so your work can't be changed or handed in.")
  }

  sorting(db, found, user.id)
}

// ## What the claims mean

// A student's work is for them and their tutor, and for classmates once it's handed in and closed.
pub spec fn may_read_work(db: State, user: User, id: Str, student_id: Str) -> Bool {
  exercise = db.exercises.row(id) else return false
  may_visit(db, user, id)
    and db.enrollments.row((exercise.class_id, student_id)) is not none
    and (teaches(db, user, exercise.class_id)
      or student_id == user.id
      or (exercise.stage == :closed and is_handed_in(db, id, student_id)))
}

pub spec fn is_handed_in(db: State, id: Str, student_id: Str) -> Bool {
  db.works.row((id, student_id))?.handed_in_at is not none
}

pub spec fn saved_sorting(db: State, id: Str, student_id: Str) -> Sorting? {
  work = try db.works.row((id, student_id))
  work.sorting.read(private_rows.read_as(student_id))
}

// Work that hasn't been begun is blank.
pub spec fn is_their_sorting(given: Sorting, db: State, id: Str, student_id: Str) -> Bool {
  if db.works.row((id, student_id)) is not none {
    saved_sorting(db, id, student_id) == given
  } else {
    given.people.is_empty() and every owner in given.owners { owner is none }
  }
}

pub spec fn may_sort(db: State, user: User, now: Moment, id: Str) -> Bool {
  exercise = db.exercises.row(id) else return false
  attends(db, user, exercise.class_id)
    and exercise.stage == :open
    and not is_handed_in(db, id, user.id)
    and if exercise.details.closes_at is some(at) { now < at }
}
