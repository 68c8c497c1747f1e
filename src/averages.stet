// The marks on a student's handed-in work, as the lists of exercises give them.
import ./access
import ./access { Visit }
import ./state { State }

// Returns none if the work wasn't handed in, or if the viewer has to wait for its mark.
pub fn mark_on(db: State, visit: Visit, student_id: Str) -> Int? {
  if access.handed_in_at(db, visit, student_id) is none { return none }
  access.feedback_on(db, visit, student_id)?.percent
}
