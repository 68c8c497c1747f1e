// Who may see and do what. Queries and mutations get their rows from these functions, and don't
// test the user themselves.
import calls
import server/backend { Staff, Tx, User }
import server/members
import server/private_rows
import ../share/solution { Solution }
import ../share/sorting { Sorting }
import ./feedback { Feedback }
import ./invariants
import ./roles { Role }
import ./state { Class, Exercise, State }

// ## Classes

pub type Part = tutor | student

// Someone who belongs to a class. Only this module can make one, so nothing can skip the test.
pub check Member {
  pub readonly user_id: Text,
  pub readonly part: Part,
  pub readonly class_id: Text,
  pub readonly class: Class,
}

// The Member is this user, and the saved rows bear out their part in the class.
spec fn Member.is_really(self, db: State, user: User) -> Bool {
  @user_id == user.id and match @part {
    :tutor => teaches(db, user, @class_id)
    :student => attends(db, user, @class_id)
  }
}

pub spec fn teaches(db: State, user: User, class_id: Str) -> Bool {
  db.classes.row(class_id)?.tutor_id == user.id and user.role >= Role.tutor.rank()
}

pub spec fn attends(db: State, user: User, class_id: Str) -> Bool {
  db.classes.row(class_id) is some(class)
    and class.tutor_id != user.id
    and db.enrollments.row((class_id, user.id)) is not none
}

// A tutor who has been demoted no longer teaches their classes.
fn part_in(db: State, user: User, class_id: Str) -> Part? {
  class = try db.classes.get(class_id)
  if class.tutor_id == user.id {
    if user.role >= Role.tutor.rank() { :tutor } else { none }
  } else {
    if db.enrollments.has((class_id, user.id)) { :student } else { none }
  }
}

// A stranger gets this whether or not there's such a class or exercise.
const not_theirs = "That isn't in any of your classes."

pub fn member(db: State, user: User, class_id: Str) -> Member {
  claim succeeds == (teaches(db, user, class_id) or attends(db, user, class_id))
  claim if succeeds { result.is_really(db, user) and result.class_id == class_id }

  (some(class), some(part)) =
    (db.classes.get(class_id), part_in(db, user, class_id)) else fail calls.not_found(not_theirs)
  Member { user_id: user.id, part, class_id, class }
}

pub fn tutor(db: State, user: User, class_id: Str) -> Member {
  found = member(db, user, class_id)
  found.check_is_tutor()
  found
}

pub fn Member.check_is_tutor(self) {
  if @part is not :tutor { fail calls.forbidden("Only the class's tutor can do that.") }
}

// Only the tutor decides who is let in.
pub fn Member.join_code(self) -> Text? {
  if @part is :tutor { @class.code } else { none }
}

// The user's place in each of their classes, with the newest class first.
pub fn memberships(db: State, user: User) -> List<Member> {
  taught = db.classes.all_with_key(it => it.tutor, user.id).keys()
  attended = db.enrollments.all_with_key(it => it.student, user.id).keys().map(key => key.0)
  ids = (taught + attended).sorted().reversed()
  ids.filter(id => part_in(db, user, id) is not none).map(id => member(db, user, id))
}

// The ids of the classes that the user teaches.
fn taught(db: State, user: User) -> List<Text> {
  claim every id: Text { result.has(id) == teaches(db, user, id) }

  ids = db.classes.all_with_key(it => it.tutor, user.id).keys()
  ids.filter(id => part_in(db, user, id) is some(:tutor))
}

// Knowing a class's code is what lets a student in.
pub fn class_to_join(db: State, user: User, code: Str) -> Text {
  (id, class) = db.classes.find(it => it.code, code)
    else fail calls.invalid("No class has that code. Check it with your tutor.", field: "code")
  if class.tutor_id == user.id {
    fail calls.invalid("That's your own class, so you can't be a student in it.", field: "code")
  }

  id
}

pub fn student_ids(db: State, viewer: Member) -> List<Text> {
  claim every id: Text {
    result.has(id) == (db.enrollments.row((viewer.class_id, id)) is not none)
  }

  claim result.all_distinct(id => id)

  db.enrollments.all().under(viewer.class_id).keys().map(key => key.1)
}

// ## Accounts

// The students of this class whose addresses the viewer may see, which is none unless they teach
// it.
pub fn students_taught(db: State, viewer: Member) -> List<Text> {
  if viewer.part is :tutor { student_ids(db, viewer) } else { [] }
}

spec fn may_see_account(db: State, user: User, id: Str) -> Bool {
  user.role >= Role.admin.rank() or id == user.id or any class_id: Text {
    teaches(db, user, class_id) and db.enrollments.row((class_id, id)) is not none
  }
}

// An admin sees everyone's account, and a tutor only their own and their current students'.
pub fn accounts(db: State, user: User, everyone: [members.Member]) -> List<members.Member> {
  claim every it: members.Member {
    result.has(it) == (everyone.has(it) and may_see_account(db, user, it.id))
  }

  class_ids = taught(db, user)
  everyone.filter(account => {
    user.role >= Role.admin.rank()
      or account.id == user.id
      or class_ids.any(class_id => db.enrollments.has((class_id, account.id)))
  })
}

// ## Classes whose tutor has gone

fn has_lost_tutor(everyone: members.Members, class: Class) -> Bool {
  everyone.get(class.tutor_id) is some(account)
    and (account.disabled or account.role < Role.tutor.rank())
}

// The classes that an admin may give away, with their ids.
pub fn tutorless(db: State, everyone: members.Members, staff: Staff) -> List<(Text, Class)> {
  claim succeeds == (staff.role >= Role.admin.rank())
  claim if succeeds {
    every id: Text {
      result.any(it => it.0 == id)
        == (db.classes.row(id) is some(class)
          and everyone.get(class.tutor_id) is some(its_tutor)
          and (its_tutor.disabled or its_tutor.role < Role.tutor.rank()))
    }
  }

  roles.check_at_least(staff.role, :admin)
  db.classes.all().to_list().filter(((_, class)) => has_lost_tutor(everyone, class))
}

// Someone who hasn't accepted their invitation has no password to sign in with.
pub fn can_take_a_class(account: members.Member) -> Bool {
  account.role >= Role.tutor.rank() and not account.disabled and not account.invited
}

pub spec fn may_give(db: State, tx: Tx, id: Str, tutor_id: Str) -> Bool {
  class = db.classes.row(id) else return false
  (some(from), some(to)) =
    (tx.members.get(class.tutor_id), tx.members.get(tutor_id)) else return false
  tx.role >= Role.admin.rank()
    and (from.disabled or from.role < Role.tutor.rank())
    and not (to.disabled or to.invited or to.role < Role.tutor.rank())
    and db.enrollments.row((id, tutor_id)) is none
}

pub fn class_to_give(db: State, tx: Tx, id: Str, tutor_id: Str) -> Class {
  roles.check_at_least(tx.role, :admin)
  class = db.classes.get(id) else fail calls.not_found("There's no such class.")
  if not has_lost_tutor(tx.members, class) {
    fail calls.invalid("That class has a tutor now, so it can't be given away.")
  }

  if not (tx.members.get(tutor_id) is some(account) and can_take_a_class(account)) {
    fail calls.invalid("A class can only be given to a tutor or an admin who can sign in.")
  }

  if db.enrollments.has((id, tutor_id)) {
    fail calls.invalid("They're a student of that class, so they can't be its tutor.")
  }

  class
}

// ## Exercises

// An exercise, and a member of its class who may see it.
pub check Visit {
  pub readonly member: Member,
  pub readonly id: Text,
  pub readonly exercise: Exercise,
}

pub fn Visit.is_tutor(self) -> Bool { @member.part is :tutor }

fn Member.may_see(self, exercise: Exercise) -> Bool {
  @part is :tutor or exercise.stage is not :draft
}

pub spec fn may_visit(db: State, user: User, id: Str) -> Bool {
  exercise = db.exercises.row(id) else return false
  teaches(db, user, exercise.class_id)
    or (attends(db, user, exercise.class_id) and exercise.stage != :draft)
}

pub fn visit(db: State, user: User, id: Str) -> Visit {
  claim succeeds == may_visit(db, user, id)
  claim if succeeds { result.id == id and db.exercises.row(id) == result.exercise }
  claim if succeeds {
    result.member.is_really(db, user) and result.member.class_id == result.exercise.class_id
  }

  claim if succeeds and result.member.part == :student { result.exercise.stage != :draft }

  exercise = db.exercises.get(id) else fail calls.not_found(not_theirs)
  viewer = member(db, user, exercise.class_id)
  if not viewer.may_see(exercise) { fail calls.not_found(not_theirs) }
  Visit { member: viewer, id, exercise }
}

pub fn tutors_visit(db: State, user: User, id: Str) -> Visit {
  found = visit(db, user, id)
  found.member.check_is_tutor()
  found
}

// All of a class's exercises that the viewer may see, newest first.
pub fn visits(db: State, viewer: Member) -> List<Visit> {
  claim are_the_visits(result, db, viewer.class_id, viewer.part == :tutor)
  claim every it in result { it.member == viewer }

  keys = db.exercises.all_with_key(it => it.class, viewer.class_id).keys()
  ids = keys.sorted().reversed()
  prove ids.all_distinct(id => id)
  var found = List<Visit>()
  for done, id in ids {
    invariant found.all_distinct(it => it.id)
    invariant every it in found {
      it.member == viewer and db.exercises.row(it.id) == it.exercise
    }

    invariant every other: Text {
      found.any(it => it.id == other)
        == (ids[..done].has(other) and db.exercises.row(other) is some(it) and viewer.may_see(it))
    }

    exercise = db.exercises.get(id) else continue
    if viewer.may_see(exercise) { found.push(Visit { member: viewer, id, exercise }) }
  }

  found
}

// Each of the class's exercises is there once, as it's saved, except that only a tutor has drafts.
pub spec fn are_the_visits(given: [Visit], db: State, class_id: Str, is_tutor: Bool) -> Bool {
  given.all_distinct(it => it.id)
    and (every it in given {
      db.exercises.row(it.id) == it.exercise and it.is_tutor() == is_tutor
    })
    and every id: Text {
      given.any(it => it.id == id)
        == (db.exercises.row(id) is some(exercise)
          and exercise.class_id == class_id
          and (is_tutor or exercise.stage != :draft))
    }
}

// The ids of the exercises in all the classes that the user teaches.
pub fn exercises_taught(db: State, user: User) -> List<Text> {
  claim every id: Text {
    result.has(id) == (db.exercises.row(id) is some(it) and teaches(db, user, it.class_id))
  }

  class_ids = taught(db, user)
  var ids = List<Text>()
  for done, class_id in class_ids {
    invariant every id: Text {
      ids.has(id) == (db.exercises.row(id) is some(it) and class_ids[..done].has(it.class_id))
    }

    ids.append(db.exercises.all_with_key(it => it.class, class_id).keys())
  }

  ids
}

// ## Solutions

pub spec fn saved_solution(db: State, id: Str) -> Solution? {
  stored = try db.solutions.row(id)
  stored.read(private_rows.read_as(stored.owner))
}

pub spec fn may_read_solution(db: State, user: User, id: Str) -> Bool {
  exercise = db.exercises.row(id) else return false
  teaches(db, user, exercise.class_id)
    or (attends(db, user, exercise.class_id) and exercise.stage == :closed)
}

pub fn solution(db: State, visit: Visit) -> Solution {
  claim succeeds == (visit.member.part == :tutor or visit.exercise.stage == :closed)
  claim if succeeds { saved_solution(db, visit.id) == result }

  if not visit.is_tutor() and visit.exercise.stage is not :closed {
    fail calls.forbidden("The solution is hidden until the exercise closes.")
  }

  unseal_solution(db, visit)
}

// The solution, for its tutor to change.
pub fn draft(db: State, user: User, id: Str) -> Solution {
  found = tutors_visit(db, user, id)
  if found.exercise.stage is not :draft {
    fail calls.invalid("This exercise has been opened, so its entries can't be changed.")
  }

  solution(db, found)
}

fn unseal_solution(db: State, visit: Visit) -> Solution {
  stored = db.solutions.get(visit.id) else panic("every exercise has a solution")
  stored.read(private_rows.read_as(stored.owner)) else panic("it's read as its owner")
}

// ## Students' work

pub fn handed_in_at(db: State, visit: Visit, student_id: Str) -> Moment? {
  db.works.get((visit.id, student_id))?.handed_in_at
}

// A student's work is for them and their tutor, and for classmates once it's handed in and closed.
pub spec fn may_read_work(db: State, user: User, id: Str, student_id: Str) -> Bool {
  exercise = db.exercises.row(id) else return false
  may_visit(db, user, id)
    and db.enrollments.row((exercise.class_id, student_id)) is not none
    and (teaches(db, user, exercise.class_id)
      or student_id == user.id
      or (exercise.stage == :closed and is_handed_in(db, id, student_id)))
}

pub spec fn is_handed_in(db: State, id: Str, student_id: Str) -> Bool {
  db.works.row((id, student_id))?.handed_in_at is not none
}

pub fn may_see_work(db: State, visit: Visit, student_id: Str) -> Bool {
  visit.is_tutor()
    or student_id == visit.member.user_id
    or (visit.exercise.stage is :closed and handed_in_at(db, visit, student_id) is not none)
}

pub spec fn saved_sorting(db: State, id: Str, student_id: Str) -> Sorting? {
  work = try db.works.row((id, student_id))
  work.sorting.read(private_rows.read_as(student_id))
}

// Work that hasn't been begun is blank.
pub spec fn is_their_sorting(given: Sorting, db: State, id: Str, student_id: Str) -> Bool {
  if db.works.row((id, student_id)) is not none {
    saved_sorting(db, id, student_id) == given
  } else {
    given.people.is_empty() and every owner in given.owners { owner is none }
  }
}

pub fn sorting(db: State, visit: Visit, student_id: Str) -> Sorting {
  claim if succeeds { is_their_sorting(result, db, visit.id, student_id) }
  claim if succeeds and visit.member.part == :student and student_id != visit.member.user_id {
    visit.exercise.stage == :closed
      and db.works.row((visit.id, student_id))?.handed_in_at is not none
  }

  claim if succeeds and invariants.hold(db) and db.exercises.row(visit.id) == visit.exercise {
    result.is_whole() and result.owners.size == visit.exercise.records.size
  }

  if not may_see_work(db, visit, student_id) {
    if visit.exercise.stage is :closed { fail calls.not_found("That wasn't handed in.") }
    fail calls.forbidden("Your classmates' work is hidden until the exercise closes.")
  }

  if not db.enrollments.has((visit.member.class_id, student_id)) {
    fail calls.not_found("That student isn't in this class.")
  }

  work = db.works.get((visit.id, student_id)) else return Sorting.blank(visit.exercise.records.size)
  work.sorting.read(private_rows.read_as(student_id)) else panic("work belongs to its student")
}

pub spec fn may_sort(db: State, user: User, now: Moment, id: Str) -> Bool {
  exercise = db.exercises.row(id) else return false
  attends(db, user, exercise.class_id)
    and exercise.stage == :open
    and not is_handed_in(db, id, user.id)
    and if exercise.details.closes_at is some(at) { now < at }
}

// The user's own sorting, if they may still change it.
pub fn sorting_to_change(db: State, user: User, now: Moment, id: Str) -> Sorting {
  claim succeeds == may_sort(db, user, now, id)
  claim if succeeds { is_their_sorting(result, db, id, user.id) }

  found = visit(db, user, id)
  if found.is_tutor() { fail calls.forbidden("Only a student's sorting is saved.") }
  if handed_in_at(db, found, user.id) is not none {
    fail calls.invalid("You've handed this in, so it can't be changed.")
  }

  if found.exercise.stage is not :open or found.exercise.is_due(now) {
    fail calls.invalid("This exercise has closed, so your work can't be changed or handed in.")
  }

  sorting(db, found, user.id)
}

// ## Marks

// The tutor gets the marks in full, and so does everyone after the close. Until then, a student who
// has handed in gets the sealed ones, unless the tutor is keeping those back.
pub spec fn are_due(
  given: Feedback?,
  answer: Sorting,
  solution: Solution,
  exercise: Exercise,
  is_tutor: Bool,
  is_final: Bool,
) -> Bool {
  if exercise.stage == :closed or (exercise.stage == :open and is_tutor) {
    given == feedback.revealed(answer, solution)
  } else if exercise.stage == :open and is_final and not exercise.details.holds_marks {
    given == feedback.sealed(answer, solution.owners())
  } else {
    given is none
  }
}

// Returns none if the viewer has to wait for them.
pub fn feedback_on(db: State, visit: Visit, student_id: Str) -> Feedback? {
  claim if succeeds and saved_solution(db, visit.id) is some(its) {
    are_due(
      result,
      sorting(db, visit, student_id),
      its,
      visit.exercise,
      visit.is_tutor(),
      is_handed_in(db, visit.id, student_id),
    )
  }

  // Before the close, a student only gets marks for their own final answer, and no life is named.
  claim if succeeds and visit.member.part == :student and visit.exercise.stage != :closed {
    if result is some(given) {
      student_id == visit.member.user_id
        and db.works.row((visit.id, student_id))?.handed_in_at is not none
        and not visit.exercise.details.holds_marks
        and given.true_lives.is_empty()
    }
  }

  // They get just what `sealed` gave, and `feedback.sealed_tells_no_more` limits that.
  claim if succeeds and visit.member.part == :student and visit.exercise.stage != :closed {
    if result is some(given) { last feedback.sealed returned marks and marks == given }
  }

  answer = sorting(db, visit, student_id)
  if visit.exercise.stage is :draft { return none }
  if visit.is_tutor() or visit.exercise.stage is :closed {
    return feedback.revealed(answer, solution(db, visit))
  }

  if handed_in_at(db, visit, student_id) is none or visit.exercise.details.holds_marks {
    return none
  }

  feedback.sealed(answer, unseal_solution(db, visit).owners())
}
