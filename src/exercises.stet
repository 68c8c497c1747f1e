// Listing, making and deleting exercises, and changing their details.
import calls { Edit, Seen }
import server/backend { Now, Tx, User }
import server/private_rows { Private }
import ../share/solution { Life, Solution, Written }
import ./access
import ./access { Member, Visit }
import ./averages
import ./sample
import ./state { Details, Exercise, Stage, State, Title }

pub data ListedExercise {
  key id: Text,
  title: Text,
  stage: Stage,
  closes_at: Moment?,
  progress: Text,
}

// All that's lost when a draft is deleted.
pub data Contents { details: Details, lives: List<Life>, entries: List<Written> }

// What each of an exercise's screens has at its top. `draft` is none once it has opened, so only
// the tutor ever gets one.
pub data Overview {
  id: Text,
  class_id: Text,
  class_title: Text,
  is_mine: Bool,
  details: Details,
  stage: Stage,
  draft: Contents?,
}

// The exercises that the viewer may see, newest first.
pub fn listed(db: State, viewer: Member) -> List<ListedExercise> {
  access.visits(db, viewer).map(visit => ListedExercise {
    id: visit.id,
    title: visit.exercise.details.title,
    stage: visit.exercise.stage,
    closes_at: visit.exercise.details.closes_at,
    progress: progress(db, visit),
  })
}

// A tutor is told how the class is getting on, and a student only about themselves.
fn progress(db: State, visit: Visit) -> Text {
  if visit.exercise.stage is :draft { return "Students can't see this yet" }
  if visit.is_tutor() {
    ids = access.student_ids(db, visit.member)
    return "{ids.count(id => access.handed_in_at(db, visit, id) is not none)} of {ids.size} handed in"
  }

  if access.handed_in_at(db, visit, visit.member.user_id) is not none {
    mark = averages.mark_on(db, visit, visit.member.user_id) else return "You've handed this in"
    return "You've handed this in, and got {mark}%"
  }

  if visit.exercise.stage is :closed { return "You didn't hand this in" }
  "{visit.exercise.records.size} entries, not handed in yet"
}

export query overview(user: User, db: State, id: Text) -> Overview {
  visit = access.visit(db, user, id)
  Overview {
    id,
    class_id: visit.member.class_id,
    class_title: visit.member.class.title,
    is_mine: visit.is_tutor(),
    details: visit.exercise.details,
    stage: visit.exercise.stage,
    draft: draft_of(db, visit),
  }
}

fn draft_of(db: State, visit: Visit) -> Contents? {
  if visit.exercise.stage is not :draft { return none }
  solution = access.solution(db, visit)
  Contents { details: visit.exercise.details, lives: solution.lives, entries: solution.entries }
}

// Each of these three returns the new draft's id.
export mutation create(
  user: User,
  edit db: State,
  edit tx: Tx,
  class_id: Text,
  title: Title,
) -> Text {
  add_draft(user, edit db, edit tx, class_id, Details { title }, Solution {})
}

export mutation create_sample(user: User, edit db: State, edit tx: Tx, class_id: Text) -> Text {
  add_draft(user, edit db, edit tx, class_id, sample.details, sample.solution())
}

// For setting an exercise again, or to another class. Students' work isn't copied.
export mutation copy_to(user: User, edit db: State, edit tx: Tx, id: Text, class_id: Text) -> Text {
  visit = access.tutors_visit(db, user, id)
  details = Details { ..visit.exercise.details, closes_at: none }
  solution = access.solution(db, visit)
  add_draft(user, edit db, edit tx, class_id, details, solution)
}

fn add_draft(
  user: User,
  edit db: State,
  edit tx: Tx,
  class_id: Str,
  details: Details,
  solution: Solution,
) -> Text {
  _ = access.tutor(db, user, class_id)
  id = tx.new_id()
  db.exercises.insert(id, Exercise { class_id, details })
  db.solutions.insert(id, Private(user.id, solution))
  id
}

export mutation update(
  user: User,
  edit db: State,
  now: Now,
  id: Text,
  change: Edit<Details>,
) -> Details {
  // A new closing time is only accepted if the exercise really can run until then.
  claim if succeeds and (old db).exercises.row(id) is some(earlier) {
    db.exercises.row(id) is some(saved)
      and saved.details == result
      and if result.closes_at != earlier.details.closes_at and result.closes_at is some(at) {
        now < at and saved.stage != :closed
      }
  }

  exercise = access.tutors_visit(db, user, id).exercise
  details = change.over(exercise.details)
  if details.closes_at is not none and details.closes_at != exercise.details.closes_at {
    if exercise.stage is :closed {
      fail calls.invalid("It has already closed, so it can't be given more time.")
    }

    if details.is_overdue(now) {
      fail calls.invalid("That time has already passed.", field: "closes_at")
    }
  }

  db.exercises.put(id, Exercise { ..exercise, details })
  details
}

export mutation delete(user: User, edit db: State, id: Text, seen: Seen<Contents?>) {
  // Nothing goes that the tutor hadn't seen.
  claim if succeeds {
    seen.value is some(shown)
      and (old db).exercises.row(id)?.details == shown.details
      and access.saved_solution(old db, id)?.lives == shown.lives
      and access.saved_solution(old db, id)?.entries == shown.entries
  }

  draft = draft_of(db, access.tutors_visit(db, user, id))
    else fail calls.invalid("Only a draft can be deleted.")
  seen.check_unchanged(draft)
  db.exercises.remove(id)
  db.solutions.remove(id)
}
