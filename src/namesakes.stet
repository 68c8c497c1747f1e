// A tutor tells students who share a name apart by their email addresses. Nobody else's is sent,
// since these pages are often shown to the room.
//
// Addresses are kept with the accounts, which a query that takes `db` can't read. One that doesn't
// take it is run every two seconds for each open page, so these are apart from the costly queries
// of the pages that use them.
import server/backend { User }
import server/members { Members }
import ../share/text_keys
import ./access
import ./account
import ./state { database, State }

// By the student's id.
pub type Addresses = Map<Text, Text>

export query in_class(user: User, id: Text) -> Addresses {
  of_class(database.state(), database.members(), user, id)
}

export query in_exercise(user: User, id: Text) -> Addresses {
  of_exercise(database.state(), database.members(), user, id)
}

pub fn of_exercise(db: State, everyone: Members, user: User, id: Str) -> Addresses {
  claim succeeds == access.may_visit(db, user, id)
  claim if succeeds and db.exercises.row(id) is some(exercise) {
    are_due(result, db, everyone, user, exercise.class_id)
  }

  of_class(db, everyone, user, access.visit(db, user, id).exercise.class_id)
}

fn of_class(db: State, everyone: Members, user: User, id: Str) -> Addresses {
  claim succeeds == (access.teaches(db, user, id) or access.attends(db, user, id))
  claim if succeeds { are_due(result, db, everyone, user, id) }

  // Nobody is sent an address but that student's own tutor.
  claim if succeeds {
    every student_id, _ in result {
      access.teaches(db, user, id) and db.enrollments.row((id, student_id)) is not none
    }
  }

  ids = access.whose_addresses_may_be_seen(db, access.member(db, user, id))
  names = ids.map(student_id => text_keys.of_name(account.name_of(db, student_id)))
  var found = Addresses()
  for i, student_id in ids {
    invariant every it: Text {
      if ids[..i].has(it) and shares_a_name(db, id, it) {
        everyone.get(it) is some(theirs) and found.get(it) == theirs.name
      } else {
        not found.has(it)
      }
    }

    is_shared = names[..i].has(names[i]) or names[i + 1..].has(names[i])
    prove is_shared == shares_a_name(db, id, student_id)
    if is_shared {
      found[student_id] = (everyone.get(student_id) else panic("a student has an account")).name
    }
  }

  found
}

// ## What the claims mean

// The class's tutor gets the address of each student who shares a name, and nobody gets any other.
spec fn are_due(given: Addresses, db: State, everyone: Members, user: User, class_id: Str) -> Bool {
  every id: Text {
    if access.teaches(db, user, class_id) and shares_a_name(db, class_id, id) {
      everyone.get(id) is some(theirs) and given.get(id) == theirs.name
    } else {
      not given.has(id)
    }
  }
}

spec fn shares_a_name(db: State, class_id: Str, id: Str) -> Bool {
  db.enrollments.row((class_id, id)) is not none and any other: Text {
    other != id
      and db.enrollments.row((class_id, other)) is not none
      and text_keys.of_name(account.name_of(db, other))
        == text_keys.of_name(account.name_of(db, id))
  }
}
