// Who may see an exercise. Its tutor always may, and its students once it has opened.
part of access

// An exercise, and a member of its class who may see it.
pub check Visit {
  pub readonly member: Member,
  pub readonly id: Text,
  pub readonly exercise: Exercise,
}

pub fn Visit.is_tutor(self) -> Bool { @member.class_role is :tutor }

fn Member.may_see(self, exercise: Exercise) -> Bool {
  @class_role is :tutor or exercise.stage is not :draft
}

pub fn visit(db: State, user: User, id: Str) -> Visit {
  claim succeeds == may_visit(db, user, id)
  claim if succeeds { result.id == id and db.exercises.row(id) == result.exercise }
  claim if succeeds {
    result.member.is_really(db, user) and result.member.class_id == result.exercise.class_id
  }

  claim if succeeds and result.member.class_role == :student { result.exercise.stage != :draft }

  exercise = db.exercises.get(id) else fail calls.not_found(not_theirs)
  viewer = member(db, user, exercise.class_id)
  if not viewer.may_see(exercise) { fail calls.not_found(not_theirs) }
  Visit { member: viewer, id, exercise }
}

pub fn tutors_visit(db: State, user: User, id: Str) -> Visit {
  found = visit(db, user, id)
  found.member.check_is_tutor()
  found
}

// All of a class's exercises that the viewer may see, newest first.
pub fn visits(db: State, viewer: Member) -> List<Visit> {
  claim are_the_visits(result, db, viewer.class_id, viewer.class_role == :tutor)
  claim every it in result { it.member == viewer }

  keys = db.exercises.all_with_key(it => it.class, viewer.class_id).keys()
  ids = keys.sorted().reversed()
  prove ids.all_distinct(id => id)
  var found = List<Visit>()
  for done, id in ids {
    invariant found.all_distinct(it => it.id)
    invariant every it in found {
      it.member == viewer and db.exercises.row(it.id) == it.exercise
    }

    invariant every other: Text {
      found.any(it => it.id == other)
        == (ids[..done].has(other) and db.exercises.row(other) is some(it) and viewer.may_see(it))
    }

    exercise = db.exercises.get(id) else continue
    if viewer.may_see(exercise) { found.push(Visit { member: viewer, id, exercise }) }
  }

  found
}

// The ids of the exercises in all the classes that the user teaches.
pub fn exercises_taught(db: State, user: User) -> List<Text> {
  claim every id: Text {
    result.has(id) == (db.exercises.row(id) is some(it) and teaches(db, user, it.class_id))
  }

  class_ids = classes_taught(db, user)
  var ids = List<Text>()
  for done, class_id in class_ids {
    invariant every id: Text {
      ids.has(id) == (db.exercises.row(id) is some(it) and class_ids[..done].has(it.class_id))
    }

    ids.append(db.exercises.all_with_key(it => it.class, class_id).keys())
  }

  ids
}

// ## What the claims mean

pub spec fn may_visit(db: State, user: User, id: Str) -> Bool {
  exercise = db.exercises.row(id) else return false
  teaches(db, user, exercise.class_id)
    or (attends(db, user, exercise.class_id) and exercise.stage != :draft)
}

// Each of the class's exercises is there once, as it's saved, except that only a tutor has drafts.
pub spec fn are_the_visits(given: [Visit], db: State, class_id: Str, is_tutor: Bool) -> Bool {
  given.all_distinct(it => it.id)
    and (every it in given {
      db.exercises.row(it.id) == it.exercise and it.is_tutor() == is_tutor
    })
    and every id: Text {
      given.any(it => it.id == id)
        == (db.exercises.row(id) is some(exercise)
          and exercise.class_id == class_id
          and (is_tutor or exercise.stage != :draft))
    }
}
