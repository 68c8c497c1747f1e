// How a student is doing over the term: the marks on their handed-in work, and their average.
import ./access
import ./access { Visit }
import ./marking
import ./state { State }

// Returns none if the work wasn't handed in, or if the viewer has to wait for its mark.
pub fn mark_on(db: State, visit: Visit, student_id: Str) -> Int? {
  if access.handed_in_at(db, visit, student_id) is none { return none }
  if not visit.is_tutor() { return access.feedback_on(db, visit, student_id)?.percent }

  // A tutor's page marks the whole class after every save, so this skips wording the mistakes.
  marking.percent(access.sorting(db, visit, student_id).owners, access.solution(db, visit).owners())
}

pub data Average { percent: Int, exercise_count: Size }

// Their average over these exercises, from the marks that the viewer may see.
pub fn of_student(db: State, visits: [Visit], student_id: Str) -> Average? {
  of_marks(visits.filter_map(visit => mark_on(db, visit, student_id)))
}

fn of_marks(marks: [Int]) -> Average? {
  if marks.is_empty() { return none }
  Average { percent: marks.sum() / marks.size, exercise_count: marks.size }
}
