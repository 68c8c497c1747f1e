// How a student is doing over the term: the marks on their handed-in work, and their average.
import ./access
import ./access { Visit }
import ./invariants
import ./marking
import ./mistakes
import ./state { State }

// Returns none if the work wasn't handed in, or if the viewer has to wait for its mark.
pub fn mark_on(db: State, visit: Visit, student_id: Str) -> Int? {
  claim if may_ask(db, visit, student_id) { succeeds }
  claim if succeeds and invariants.hold(db) and db.exercises.row(visit.id) == visit.exercise {
    result == shown_mark(db, visit.is_tutor(), visit.id, student_id)
  }

  // Before the close, a student gets no mark but their own, and none that's kept back.
  claim if succeeds and result is not none and not visit.is_tutor() {
    visit.exercise.stage == :closed
      or (student_id == visit.member.user_id and not visit.exercise.details.holds_marks)
  }

  if access.handed_in_at(db, visit, student_id) is none { return none }
  if not visit.is_tutor() { return access.feedback_on(db, visit, student_id)?.percent }

  // A tutor's page marks the whole class after every save, so this skips wording the mistakes.
  marking.percent(access.sorting(db, visit, student_id).owners, access.solution(db, visit).owners())
}

pub data Average { percent: Int, exercise_count: Size }

// Their average over these exercises, from the marks that the viewer may see.
pub fn of_student(db: State, visits: [Visit], student_id: Str) -> Average? {
  proved require every it in visits { db.exercises.row(it.id) == it.exercise }
  claim if succeeds and invariants.hold(db) { is_theirs(result, db, visits, student_id) }
  claim if every it in visits { may_ask(db, it, student_id) } { succeeds }

  var marks = List<Int>()
  for done, visit in visits {
    invariant if invariants.hold(db) { marks == shown_marks(db, visits[..done], student_id) }

    if mark_on(db, visit, student_id) is some(mark) { marks.push(mark) }
  }

  of_marks(marks)
}

fn of_marks(marks: [Int]) -> Average? {
  claim is_average(result, marks)

  // Nobody is shown as doing worse than their worst mark, or better than their best.
  claim if result is some(average) {
    marks.any(it => it <= average.percent) and marks.any(it => it >= average.percent)
  }

  if marks.is_empty() { return none }
  Average { percent: marks.sum().floor_div(marks.size), exercise_count: marks.size }
}

// ## What the claims mean

// A current student's marks may be asked for by that student, or by their tutor.
spec fn may_ask(db: State, visit: Visit, student_id: Str) -> Bool {
  db.enrollments.row((visit.member.class_id, student_id)) is not none
    and (visit.is_tutor() or visit.member.user_id == student_id)
}

// The mark for the student's saved sorting, by that exercise's solution. There's none unless it was
// handed in, nor for a student while it's kept back.
spec fn shown_mark(db: State, is_tutor: Bool, id: Str, student_id: Str) -> Int? {
  exercise = try db.exercises.row(id)
  is_kept_back = exercise.details.holds_marks and exercise.stage != :closed
  if not access.is_handed_in(db, id, student_id) or (is_kept_back and not is_tutor) { return none }
  sorting = try access.saved_sorting(db, id, student_id)
  marking.mark(sorting.owners, mistakes.lives_of(try access.saved_solution(db, id)))
}

spec fn shown_marks(db: State, visits: [Visit], student_id: Str) -> [Int] {
  visits.filter_map(it => shown_mark(db, it.is_tutor(), it.id, student_id))
}

pub spec fn is_theirs(given: Average?, db: State, visits: [Visit], student_id: Str) -> Bool {
  is_average(given, shown_marks(db, visits, student_id))
}

// Each mark counts equally, and the average is rounded down.
spec fn is_average(given: Average?, marks: [Int]) -> Bool {
  average = given else return marks.is_empty()
  average.exercise_count == marks.size
    and average.percent * marks.size <= marks.sum() < (average.percent + 1) * marks.size
}
