// The rules that every change to the saved data has to keep. Each function says whether a change
// from `before` to `after` does, and `State.rules` in state.stet enforces them all.
import server/private_rows
import server/saved_state { Tx }
import ./roles { Role }
import ./state { Class, Exercise, State }

pub fn names_are_kept(before: State, after: State, tx: Tx) -> Bool {
  tx.role >= Role.tutor.rank()
    or after.names.all_changes(before.names, (id, _, _) => id == tx.user_id)
}

pub fn classes_are_their_tutors(before: State, after: State, tx: Tx) -> Bool {
  after.classes.all_changes(before.classes, (_, old_class, new_class) => {
    if old_class is some(previous)
        and new_class is some(next)
        and next.tutor_id != previous.tutor_id {
      return is_handed_over(previous, next, tx) and keeps_contents(before, after)
    }

    tx.role >= Role.tutor.rank()
      and (old_class is none or old_class?.tutor_id == tx.user_id)
      and (new_class is none or new_class?.tutor_id == tx.user_id)
  })
}

fn is_handed_over(previous: Class, next: Class, tx: Tx) -> Bool {
  old_tutor = tx.members.get(previous.tutor_id) else return false
  tx.role >= Role.admin.rank()
    and (old_tutor.disabled or old_tutor.role < Role.tutor.rank())
    and next == Class { ..previous, tutor_id: next.tutor_id }
}

fn keeps_contents(before: State, after: State) -> Bool {
  after.enrollments.all_changes(before.enrollments, (_, _, _) => false)
    and after.exercises.all_changes(before.exercises, (_, _, _) => false)
    and after.solutions.all_changes(before.solutions, (_, _, _) => false)
    and after.works.all_changes(before.works, (_, _, _) => false)
}

pub fn students_join_by_themselves(before: State, after: State, tx: Tx) -> Bool {
  after.enrollments.all_changes(before.enrollments, ((class_id, student_id), _, enrollment) => {
    class = before.classes.get(class_id) else return false
    if enrollment is none { return class.tutor_id == tx.user_id }
    student_id == tx.user_id and student_id != class.tutor_id
  })
}

fn teaches(db: State, tx: Tx, class_id: Str) -> Bool {
  db.classes.get(class_id)?.tutor_id == tx.user_id and tx.role >= Role.tutor.rank()
}

pub fn exercises_are_their_tutors(before: State, after: State, tx: Tx) -> Bool {
  after.exercises.all_changes(before.exercises, (_, was, now) => match (was, now) {
    (some(previous), some(next)) => (next.class_id == previous.class_id
        and teaches(before, tx, previous.class_id))
      or (previous.is_due(tx.now) and next == Exercise { ..previous, stage: :closed })
    (some(only), none) | (none, some(only)) => teaches(before, tx, only.class_id)
    (none, none) => true
  })
}

pub fn stages_are_in_order(before: State, after: State) -> Bool {
  after.exercises.all_changes(before.exercises, (id, was, now) => match (was?.stage, now?.stage) {
    (none | some(:draft), none | some(:draft)) | (some(:draft), some(:open)) => true
    (some(:open), some(:draft)) => after.works.count_under(id) == 0
    (some(:open), some(:open)) | (some(:open | :closed), some(:closed)) =>
      was?.records == now?.records
    else => false
  })
}

pub fn openings_are_sound(before: State, after: State) -> Bool {
  after.exercises.all_changes(before.exercises, (id, was, now) => {
    if was?.stage != :draft or now?.stage != :open { return true }
    stored = after.solutions.get(id) else return false
    solution = stored.read(private_rows.read_as(stored.owner)) else return false
    now?.records == solution.records() and solution.problem() is none
  })
}

pub fn solutions_change_in_drafts(before: State, after: State, tx: Tx) -> Bool {
  after.solutions.all_changes(before.solutions, (id, _, solution) => {
    exercise = (before.exercises.get(id) else after.exercises.get(id)) else return false
    exercise.stage is :draft
      and teaches(before, tx, exercise.class_id)
      and (solution is none or solution?.owner == tx.user_id)
  })
}

pub fn work_is_its_students(before: State, after: State, tx: Tx) -> Bool {
  after.works.all_changes(before.works, ((exercise_id, student_id), _, work) => {
    exercise = after.exercises.get(exercise_id) else return false
    student_id == tx.user_id
      and work?.sorting.owner == student_id
      and before.enrollments.has((exercise.class_id, student_id))
      and exercise.stage is :open
      and not (exercise.details.closes_at is some(at) and tx.now >= at)
  })
}

pub fn hand_ins_are_final(before: State, after: State) -> Bool {
  after.works.all_changes(
    before.works,
    (_, was, now) => now is not none and was?.handed_in_at is none,
  )
}
