// An exercise goes from a draft to open, and then closes, by the tutor's hand or at its time.
import calls
import server/backend { Now, Tx, User }
import ./access
import ./state { Exercise, State }

// Opening copies the records out of the private solution, which is how students come to see them.
export mutation open(user: User, edit db: State, now: Now, id: Text) {
  visit = access.tutors_visit(db, user, id)
  match visit.exercise.stage {
    :draft => {}
    :open => return
    :closed => fail calls.invalid("A closed exercise can't be opened again. Make a copy instead.")
  }

  solution = access.solution(db, visit)
  if solution.problem() is some(problem) { fail calls.invalid(problem) }
  if visit.exercise.details.is_overdue(now) {
    fail calls.invalid("Its closing time has passed. Change that in Details first.")
  }

  db.exercises.put(id, Exercise { ..visit.exercise, stage: :open, records: solution.records() })
}

// For a tutor who notices a mistake just after opening.
export mutation take_back(user: User, edit db: State, id: Text) {
  exercise = access.tutors_visit(db, user, id).exercise
  if exercise.stage is :closed { fail calls.invalid("It has closed. Make a copy instead.") }
  if db.works.count_under(id) > 0 {
    fail calls.invalid("A student has begun, so it can't be taken back. Make a copy instead.")
  }

  db.exercises.put(id, Exercise { ..exercise, stage: :draft, records: [] })
}

export mutation close(user: User, edit db: State, id: Text) {
  exercise = access.tutors_visit(db, user, id).exercise
  if exercise.stage is :draft { fail calls.invalid("It hasn't been opened yet.") }
  db.exercises.put(id, Exercise { ..exercise, stage: :closed })
}

// This may run late, as after a restart, so work is refused by the time itself, and not by this.
pub fn close_when_due(edit db: State, edit tx: Tx, id: Str) {
  exercise = db.exercises.get(id) else panic("a row that's due is there")
  if exercise.is_due(tx.now) {
    db.exercises.put(id, Exercise { ..exercise, stage: :closed })
  }
}
