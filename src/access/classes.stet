// Who belongs to a class, who may join it, and what only its tutor may do.
part of access

// This isn't their account's role, since a tutor can be a student in another's class.
pub type ClassRole = tutor | student

// Someone who belongs to a class. Only this module can make one, so nothing can skip the test.
pub check Member {
  pub readonly user_id: Text,
  pub readonly class_role: ClassRole,
  pub readonly class_id: Text,
  pub readonly class: Class,
}

// A tutor who has been demoted no longer teaches their classes.
fn class_role_in(db: State, user: User, class_id: Str) -> ClassRole? {
  class = try db.classes.get(class_id)
  if class.tutor_id == user.id {
    if user.role >= Role.tutor.rank() { :tutor } else { none }
  } else {
    if db.enrollments.has((class_id, user.id)) { :student } else { none }
  }
}

// A stranger gets this whether or not there's such a class or exercise.
const not_theirs = "That isn't in any of your classes."

pub fn member(db: State, user: User, class_id: Str) -> Member {
  claim succeeds == (teaches(db, user, class_id) or attends(db, user, class_id))
  claim if succeeds { result.is_really(db, user) and result.class_id == class_id }

  (some(class), some(class_role)) = (db.classes.get(class_id), class_role_in(db, user, class_id))
    else fail calls.not_found(not_theirs)
  Member { user_id: user.id, class_role, class_id, class }
}

pub fn tutor(db: State, user: User, class_id: Str) -> Member {
  found = member(db, user, class_id)
  found.check_is_tutor()
  found
}

pub fn Member.check_is_tutor(self) {
  if @class_role is not :tutor { fail calls.forbidden("Only the class's tutor can do that.") }
}

// Only the tutor decides who is let in.
pub fn Member.join_code(self) -> Text? {
  if @class_role is :tutor { @class.code } else { none }
}

// The user's place in each of their classes, with the newest class first.
pub fn memberships(db: State, user: User) -> List<Member> {
  taught = db.classes.all_with_key(it => it.tutor, user.id).keys()
  attended = db.enrollments.all_with_key(it => it.student, user.id).keys().map(key => key.0)
  ids = (taught + attended).sorted().reversed()
  ids.filter(id => class_role_in(db, user, id) is not none).map(id => member(db, user, id))
}

// The ids of the classes that the user teaches.
fn classes_taught(db: State, user: User) -> List<Text> {
  claim every id: Text { result.has(id) == teaches(db, user, id) }

  ids = db.classes.all_with_key(it => it.tutor, user.id).keys()
  ids.filter(id => class_role_in(db, user, id) is some(:tutor))
}

// Knowing a class's code is what lets a student in.
pub fn class_to_join(db: State, user: User, code: Str) -> Text {
  (id, class) = db.classes.find(it => it.code, code)
    else fail calls.invalid("No class has that code. Check it with your tutor.", field: "code")
  if class.tutor_id == user.id {
    fail calls.invalid("That's your own class, so you can't be a student in it.", field: "code")
  }

  id
}

pub fn student_ids(db: State, viewer: Member) -> List<Text> {
  claim every id: Text {
    result.has(id) == (db.enrollments.row((viewer.class_id, id)) is not none)
  }

  claim result.all_distinct(id => id)

  db.enrollments.all().under(viewer.class_id).keys().map(key => key.1)
}

// ## What the claims mean

// The Member is this user, and the saved rows bear out their role in the class.
spec fn Member.is_really(self, db: State, user: User) -> Bool {
  @user_id == user.id and match @class_role {
    :tutor => teaches(db, user, @class_id)
    :student => attends(db, user, @class_id)
  }
}

pub spec fn teaches(db: State, user: User, class_id: Str) -> Bool {
  db.classes.row(class_id)?.tutor_id == user.id and user.role >= Role.tutor.rank()
}

pub spec fn attends(db: State, user: User, class_id: Str) -> Bool {
  db.classes.row(class_id) is some(class)
    and class.tutor_id != user.id
    and db.enrollments.row((class_id, user.id)) is not none
}
