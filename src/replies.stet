// Proofs about whole queries, as a browser calls them. Nothing calls these functions.
import server/backend { User }
import ./access
import ./invariants
import ./results
import ./state { State }
import ./work

// The queries claim whom they answer, and with what. That says nothing of a call that panics, so
// these show that none does, on any rows that can be saved.

pub fn own_marks_are_given(db: State, user: User, id: Text) {
  proved require invariants.hold(db)
  claim never panics

  proof has_a_solution(db, id)
  _ = work.mine(user, db, id)
}

pub fn others_marks_are_given(db: State, user: User, id: Text, student_id: Text) {
  proved require invariants.hold(db)
  claim never panics

  proof has_a_solution(db, id)
  _ = results.of_student(user, db, id, student_id)
}

proof fn has_a_solution(db: State, id: Text) {
  require invariants.hold(db)
  claim if db.exercises.row(id) is some(exercise) {
    access.saved_solution(db, id) is some(solution)
      and solution.is_whole()
      and (exercise.stage == :draft or solution.entries.size == exercise.records.size)
  }
}
