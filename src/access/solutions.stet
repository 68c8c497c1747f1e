// Who may read an exercise's solution, and who may change it.
part of access

pub fn solution(db: State, visit: Visit) -> Solution {
  claim succeeds == (visit.member.class_role == :tutor or visit.exercise.stage == :closed)
  claim if succeeds { saved_solution(db, visit.id) == result }

  if not visit.is_tutor() and visit.exercise.stage is not :closed {
    fail calls.forbidden("The solution is hidden until the exercise closes.")
  }

  unseal_solution(db, visit)
}

// The solution, for its tutor to change.
pub fn draft(db: State, user: User, id: Str) -> Solution {
  found = tutors_visit(db, user, id)
  if found.exercise.stage is not :draft {
    fail calls.invalid("This exercise has been opened, so its entries can't be changed.")
  }

  solution(db, found)
}

fn unseal_solution(db: State, visit: Visit) -> Solution {
  stored = db.solutions.get(visit.id) else panic("every exercise has a solution")
  stored.read(private_rows.read_as(stored.owner)) else panic("it's read as its owner")
}

// ## What the claims mean

pub spec fn saved_solution(db: State, id: Str) -> Solution? {
  stored = try db.solutions.row(id)
  stored.read(private_rows.read_as(stored.owner))
}

pub spec fn may_read_solution(db: State, user: User, id: Str) -> Bool {
  exercise = db.exercises.row(id) else return false
  teaches(db, user, exercise.class_id)
    or (attends(db, user, exercise.class_id) and exercise.stage == :closed)
}
