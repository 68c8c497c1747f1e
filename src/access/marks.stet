// Who gets the marks on a student's work, when, and how much of them.
part of access

// Returns none if the viewer has to wait for them.
pub fn feedback_on(db: State, visit: Visit, student_id: Str) -> Feedback? {
  claim if succeeds and saved_solution(db, visit.id) is some(its) {
    are_due(
      result,
      sorting(db, visit, student_id),
      its,
      visit.exercise,
      visit.is_tutor(),
      is_handed_in(db, visit.id, student_id),
    )
  }

  // Before the close, a student only gets marks for their own final answer, and no life is named.
  claim if succeeds and visit.member.class_role == :student and visit.exercise.stage != :closed {
    if result is some(given) {
      student_id == visit.member.user_id
        and db.works.row((visit.id, student_id))?.handed_in_at is not none
        and not visit.exercise.details.holds_marks
        and given.true_lives.is_empty()
    }
  }

  // They get just what `sealed` gave, and `feedback.sealed_tells_no_more` limits that.
  claim if succeeds and visit.member.class_role == :student and visit.exercise.stage != :closed {
    if result is some(given) { last feedback.sealed returned marks and marks == given }
  }

  answer = sorting(db, visit, student_id)
  if visit.exercise.stage is :draft { return none }
  if visit.is_tutor() or visit.exercise.stage is :closed {
    return feedback.revealed(answer, solution(db, visit))
  }

  if handed_in_at(db, visit, student_id) is none or visit.exercise.details.holds_marks {
    return none
  }

  feedback.sealed(answer, unseal_solution(db, visit).owners())
}

// ## What the claims mean

// The tutor gets the marks in full, and so does everyone after the close. Until then, a student who
// has handed in gets the sealed ones, unless the tutor is keeping those back.
pub spec fn are_due(
  given: Feedback?,
  answer: Sorting,
  solution: Solution,
  exercise: Exercise,
  is_tutor: Bool,
  is_final: Bool,
) -> Bool {
  if exercise.stage == :closed or (exercise.stage == :open and is_tutor) {
    given == feedback.revealed(answer, solution)
  } else if exercise.stage == :open and is_final and not exercise.details.holds_marks {
    given == feedback.sealed(answer, solution.owners())
  } else {
    given is none
  }
}
