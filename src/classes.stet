// Classes, and who is in them.
import calls { Edit }
import server/backend { After, Staff, Tx, User }
import server/rate
import ../share/text_keys
import ./access
import ./access { Member, Visit }
import ./account
import ./averages
import ./averages { Average }
import ./exercises { ListedExercise }
import ./invariants
import ./join_code
import ./state { Class, Enrollment, State }

pub type Title = state.Title

pub data ListedClass {
  key id: Text,
  title: Title,
  tutor: Text,
  is_mine: Bool,
  exercises: List<ListedExercise>,
}

pub data Student { key id: Text, name: Text }

// Classmates get each Student in an exercise's results, so the average is kept apart from that.
pub data RegisteredStudent { key id: Text, name: Text, average: Average? }

// Only the tutor sees the code, the students and their averages.
pub data Register { code: Text, students: List<RegisteredStudent> }

// `average` is the viewer's own, so a tutor has none.
pub data ClassPage { class: ListedClass, register: Register?, average: Average? }

export query mine(user: User, db: State) -> List<ListedClass> {
  access.memberships(db, user).map(viewer => listed(db, viewer))
}

export query one(user: User, db: State, id: Text) -> ClassPage {
  claim succeeds == (access.teaches(db, user, id) or access.attends(db, user, id))

  // Nobody but the tutor is sent anyone else's average.
  claim if succeeds {
    (result.register is not none) == access.teaches(db, user, id)
  }

  // Each average is of that student's marks, over all of this class's exercises and no others.
  claim if succeeds and invariants.hold(db) {
    last access.visits returned seen
      and access.are_the_visits(seen, db, id, access.teaches(db, user, id))
      and if result.register is some(register) {
        are_registered(register.students, db, id, seen) and result.average is none
      } else {
        averages.is_theirs(result.average, db, seen, user.id)
      }
  }

  viewer = access.member(db, user, id)
  class = listed(db, viewer)
  visits = access.visits(db, viewer)
  register = viewer.join_code()
    .map(code => Register { code: join_code.show(code), students: registered(db, viewer, visits) })

  // A tutor may have work here from when they were a student.
  average = if viewer.class_role is :student {
    averages.of_student(db, visits, user.id)
  } else {
    none
  }

  ClassPage { class, register, average }
}

fn listed(db: State, viewer: Member) -> ListedClass {
  claim if viewer.class_role == :tutor
      or db.enrollments.row((viewer.class_id, viewer.user_id)) is not none {
    succeeds
  }

  ListedClass {
    id: viewer.class_id,
    title: viewer.class.title,
    tutor: account.name_of(db, viewer.class.tutor_id),
    is_mine: viewer.class_role is :tutor,
    exercises: exercises.listed(db, viewer),
  }
}

fn registered(db: State, tutor: Member, visits: [Visit]) -> List<RegisteredStudent> {
  proved require every it in visits { db.exercises.row(it.id) == it.exercise }
  claim if tutor.class_role == :tutor and visits.all(it => it.member == tutor) { succeeds }
  claim if succeeds and invariants.hold(db) { are_registered(result, db, tutor.class_id, visits) }

  students(db, tutor).map(it => RegisteredStudent {
    id: it.id,
    name: it.name,
    average: averages.of_student(db, visits, it.id),
  })
}

// The class's current students are there, each with their own average.
spec fn are_registered(
  given: [RegisteredStudent],
  db: State,
  class_id: Str,
  visits: [Visit],
) -> Bool {
  (every it in given { averages.is_theirs(it.average, db, visits, it.id) }) and every id: Text {
    given.any(it => it.id == id) == (db.enrollments.row((class_id, id)) is not none)
  }
}

// The class's students, in order of name. Those whose names tie stay in the order of their ids.
pub fn students(db: State, viewer: Member) -> List<Student> {
  claim every id: Text {
    result.any(it => it.id == id) == (db.enrollments.row((viewer.class_id, id)) is not none)
  }

  claim result.all_distinct(it => it.id)

  access.student_ids(db, viewer)
    .map(id => Student { id, name: account.name_of(db, id) })
    .sorted_by(student => text_keys.for_order(student.name))
}

// A transaction can't draw a random code, so this draws it first, and `save` is the transaction.
export mutation start(_: Staff, title: Title) -> After<NewClass, Text> {
  After(NewClass { title, code: join_code.draw() })
}

data NewClass { title: Title, code: Text }

NewClass is backend.Change {
  fn save(self, _: Staff, edit db: State, edit tx: Tx) -> Text {
    id = tx.new_id()
    db.classes.insert(id, Class { title: @title, tutor_id: tx.user_id, code: @code })
    id
  }
}

export mutation rename(user: User, edit db: State, id: Text, title: Edit<Title>) -> Title {
  class = access.tutor(db, user, id).class
  new_title = title.over(class.title)
  db.classes.put(id, Class { ..class, title: new_title })
  new_title
}

// The old code stops working, and those who have used it stay in the class.
export mutation change_code(_: User, id: Text) -> After<NewCode, ()> {
  After(NewCode { class_id: id, code: join_code.draw() })
}

data NewCode { class_id: Text, code: Text }

NewCode is backend.Change {
  fn save(self, user: User, edit db: State, edit _tx: Tx) {
    class = access.tutor(db, user, @class_id).class
    db.classes.put(@class_id, Class { ..class, code: @code })
  }
}

// A code is short enough to be found by someone who could try thousands a second.
pub const tries_at_joining = rate.Rate {
  name: "tries at joining a class",
  n: 60,
  per: 1h,
  burst: 60,
}

// Returns the class's id. Joining twice does no harm.
export mutation join(user: User, code: Text) -> After<Joining, Text> {
  if not rate.spend(tries_at_joining, user.id, 1) {
    fail calls.invalid("You've tried too many codes. Wait a minute first.", field: "code")
  }

  After(Joining { code })
}

data Joining { code: Text }

Joining is backend.Change {
  fn save(self, user: User, edit db: State, edit tx: Tx) -> Text {
    // Only its current code gets someone into a class, and it always does, unless they teach it.
    claim succeeds == any class_id: Text { is_let_in(old db, user, @code, class_id) }
    claim if succeeds {
      is_let_in(old db, user, @code, result) and access.attends(db, user, result)
    }

    claim if succeeds {
      db.enrollments.differs_only_at((old db).enrollments, (result, user.id))
    }

    id = access.class_to_join(db, user, join_code.read(@code))
    if not db.enrollments.has((id, user.id)) {
      db.enrollments.insert((id, user.id), Enrollment { since: tx.now })
    }

    id
  }
}

spec fn is_let_in(db: State, user: User, typed: Str, class_id: Str) -> Bool {
  db.classes.row(class_id) is some(class)
    and class.code == join_code.read(typed)
    and class.tutor_id != user.id
}

// Their work is kept, so that leaving and joining again doesn't give a second try.
export mutation remove_student(user: User, edit db: State, id: Text, student_id: Text) {
  _ = access.tutor(db, user, id)
  db.enrollments.remove((id, student_id))
}
