// The rules that every change to the saved data has to keep. Each function says whether a change
// from `before` to `after` does, and `State.rules` in state.stet enforces them all.
import server/saved_state { Tx }
import ./roles { Role }
import ./state { State }

pub fn names_are_kept(before: State, after: State, tx: Tx) -> Bool {
  tx.role >= Role.tutor.rank()
    or after.names.all_changes(before.names, (id, _, _) => id == tx.user_id)
}

pub fn classes_are_their_tutors(before: State, after: State, tx: Tx) -> Bool {
  after.classes.all_changes(before.classes, (_, old_class, new_class) => {
    tx.role >= Role.tutor.rank()
      and (old_class is none or old_class?.tutor_id == tx.user_id)
      and (new_class is none or new_class?.tutor_id == tx.user_id)
  })
}

pub fn students_join_by_themselves(before: State, after: State, tx: Tx) -> Bool {
  after.enrollments.all_changes(before.enrollments, ((class_id, student_id), _, enrollment) => {
    class = before.classes.get(class_id) else return false
    if enrollment is none { return class.tutor_id == tx.user_id }
    student_id == tx.user_id and student_id != class.tutor_id
  })
}

fn teaches(db: State, tx: Tx, class_id: Str) -> Bool {
  db.classes.get(class_id)?.tutor_id == tx.user_id and tx.role >= Role.tutor.rank()
}

pub fn exercises_are_their_tutors(before: State, after: State, tx: Tx) -> Bool {
  after.exercises.all_changes(before.exercises, (_, was, now) => match (was, now) {
    (some(previous), some(next)) =>
      next.class_id == previous.class_id and teaches(before, tx, previous.class_id)
    (some(only), none) | (none, some(only)) => teaches(before, tx, only.class_id)
    (none, none) => true
  })
}

pub fn solutions_change_in_drafts(before: State, after: State, tx: Tx) -> Bool {
  after.solutions.all_changes(before.solutions, (id, _, solution) => {
    exercise = (before.exercises.get(id) else after.exercises.get(id)) else return false
    exercise.stage is :draft
      and teaches(before, tx, exercise.class_id)
      and (solution is none or solution?.owner == tx.user_id)
  })
}
