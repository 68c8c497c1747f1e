// What's true of the saved rows at all times. Every change is proved to keep it, and a release
// tests it of the rows that it starts on. Both are in state.stet.
import server/private_rows { Private }
import server/saved_state { Checks }
import ../share/solution { Solution }
import ./state { Exercise, State, Work }

pub spec fn hold(db: State) -> Bool {
  all_are_solved(db) and all_work_fits(db) and no_tutor_attends(db)
}

spec fn all_are_solved(db: State) -> Bool {
  every id: Text {
    if db.exercises.row(id) is some(exercise) {
      db.solutions.row(id) is some(stored) and solves(stored, exercise)
    }
  }
}

spec fn all_work_fits(db: State) -> Bool {
  every key: (Text, Text) {
    if db.works.row(key) is some(work) {
      db.exercises.row(key.0) is some(exercise) and fits(work, key.1, exercise)
    }
  }
}

spec fn no_tutor_attends(db: State) -> Bool {
  every key: (Text, Text) {
    if db.enrollments.row(key) is not none {
      db.classes.row(key.0) is some(class) and class.tutor_id != key.1
    }
  }
}

pub proof fn hold_at_first() { claim hold(State {}) }

pub fn check_all(db: State, edit checks: Checks) {
  claim if checks.have_passed() { hold(db) }

  checks.guard_rule(
    "an exercise has a solution, whose entries are in order and have one life each",
    exercises_are_solved(db),
  )

  checks.guard_rule(
    "work has one place for each of its exercise's entries, and lists each entry's person",
    work_fits(db),
  )

  checks.guard_rule(
    "a student's class exists, and they aren't its tutor",
    tutors_are_not_students(db),
  )
}

// Once an exercise has opened, the entries that students get are the solution's, so each has a
// life to be marked by.
fn solves(stored: Private<Solution>, exercise: Exercise) -> Bool {
  solution = stored.read(private_rows.read_as(stored.owner)) else return false
  solution.is_whole() and (exercise.stage is :draft or solution.has_records(exercise.records))
}

fn fits(work: Work, student_id: Str, exercise: Exercise) -> Bool {
  sorting = work.sorting.read(private_rows.read_as(student_id)) else return false
  exercise.stage is not :draft
    and sorting.owners.size == exercise.records.size
    and sorting.is_whole()
}

pub fn exercises_are_solved(db: State) -> Bool {
  claim result == all_are_solved(db)

  for row in db.exercises.all() {
    stored = db.solutions.get(row.key()) else return false
    if not solves(stored, row.value()) { return false }
  }

  true
}

pub fn work_fits(db: State) -> Bool {
  claim result == all_work_fits(db)

  for row in db.works.all() {
    (id, student_id) = row.key()
    exercise = db.exercises.get(id) else return false
    if not fits(row.value(), student_id, exercise) { return false }
  }

  true
}

pub fn tutors_are_not_students(db: State) -> Bool {
  claim result == no_tutor_attends(db)

  for row in db.enrollments.all() {
    (class_id, student_id) = row.key()
    class = db.classes.get(class_id) else return false
    if class.tutor_id == student_id { return false }
  }

  true
}
