// An admin gives away a class whose tutor is disabled or is now a student, so that someone can
// close its exercises.
import server/backend { Staff, Tx }
import ./access
import ./account
import ./state { Class, database, State }

// This is all that an admin sees of the class. `tutor` is the name of the one who has gone.
pub data Tutorless { key id: Text, title: Text, tutor: Text }

// Newest first.
export query tutorless(staff: Staff) -> List<Tutorless> {
  db = database.state()
  access.tutorless(db, database.members(), staff).reversed().map(((id, class)) => {
    Tutorless { id, title: class.title, tutor: account.name_of(db, class.tutor_id) }
  })
}

export mutation give(_: Staff, edit db: State, edit tx: Tx, id: Text, tutor_id: Text) {
  claim succeeds == access.may_give(old db, old tx, id, tutor_id)

  // The class gets its new tutor, and nothing else changes.
  claim if succeeds and (old db).classes.row(id) is some(earlier) {
    db.classes.row(id) == Class { ..earlier, tutor_id }
      and db.classes.differs_only_at((old db).classes, id)
      and identical(db, State { ..old db, classes: db.classes })
  }

  class = access.class_to_give(db, tx, id, tutor_id)
  db.classes.put(id, Class { ..class, tutor_id })
}
