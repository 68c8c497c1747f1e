// Who may give away a class whose tutor has gone, and to whom.
part of access

fn has_lost_tutor(everyone: members.Members, class: Class) -> Bool {
  everyone.get(class.tutor_id) is some(account)
    and (account.disabled or account.role < Role.tutor.rank())
}

// The classes that an admin may give away, with their ids.
pub fn tutorless(db: State, everyone: members.Members, staff: Staff) -> List<(Text, Class)> {
  claim succeeds == (staff.role >= Role.admin.rank())
  claim if succeeds {
    every id: Text {
      result.any(it => it.0 == id)
        == (db.classes.row(id) is some(class)
          and everyone.get(class.tutor_id) is some(its_tutor)
          and (its_tutor.disabled or its_tutor.role < Role.tutor.rank()))
    }
  }

  roles.check_at_least(staff.role, :admin)
  db.classes.all().to_list().filter(((_, class)) => has_lost_tutor(everyone, class))
}

// Someone who hasn't accepted their invitation has no password to sign in with.
pub fn can_take_a_class(account: members.Member) -> Bool {
  account.role >= Role.tutor.rank() and not account.disabled and not account.invited
}

pub fn class_to_give(db: State, tx: Tx, id: Str, tutor_id: Str) -> Class {
  roles.check_at_least(tx.role, :admin)
  class = db.classes.get(id) else fail calls.not_found("There's no such class.")
  if not has_lost_tutor(tx.members, class) {
    fail calls.invalid("That class has a tutor now, so it can't be given away.")
  }

  if not (tx.members.get(tutor_id) is some(account) and can_take_a_class(account)) {
    fail calls.invalid("A class can only be given to a tutor or an admin who can sign in.")
  }

  if db.enrollments.has((id, tutor_id)) {
    fail calls.invalid("They're a student of that class, so they can't be its tutor.")
  }

  class
}

// ## What the claims mean

pub spec fn may_give(db: State, tx: Tx, id: Str, tutor_id: Str) -> Bool {
  class = db.classes.row(id) else return false
  (some(from), some(to)) =
    (tx.members.get(class.tutor_id), tx.members.get(tutor_id)) else return false
  tx.role >= Role.admin.rank()
    and (from.disabled or from.role < Role.tutor.rank())
    and not (to.disabled or to.invited or to.role < Role.tutor.rank())
    and db.enrollments.row((id, tutor_id)) is none
}
