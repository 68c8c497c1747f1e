// What's true of the saved rows at all times. `hold` says it for the proofs, and the functions
// below it test the rows that a change touched. `State.invariants` in state.stet proves that they
// agree.
import server/private_rows
import ./state { Exercise, State, Work }

pub spec fn hold(db: State) -> Bool {
  every id: Text {
    every student_id: Text {
      if db.works.row((id, student_id)) is some(work) {
        db.exercises.row(id) is some(exercise) and fits(work, student_id, exercise)
      }
    }
  }
}

pub proof fn hold_at_first() { claim hold(State {}) }

fn fits(work: Work, student_id: Str, exercise: Exercise) -> Bool {
  sorting = work.sorting.read(private_rows.read_as(student_id)) else return false
  exercise.stage is not :draft
    and sorting.owners.size == exercise.records.size
    and sorting.is_whole()
}

pub fn work_fits(before: State, after: State) -> Bool {
  after.works.all_changes(before.works, ((id, student_id), _, now) => {
    work = now else return true
    after.exercises.get(id) is some(exercise) and fits(work, student_id, exercise)
  })
}

pub fn begun_exercises_stay(before: State, after: State) -> Bool {
  after.exercises.all_changes(before.exercises, (id, was, now) => {
    previous = was else return true
    after.works.count_under(id) == 0
      or (now is some(next)
        and next.stage is not :draft
        and next.records.size == previous.records.size)
  })
}
