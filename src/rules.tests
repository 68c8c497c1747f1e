// These tests break each rule on purpose. The mutations never do, so nothing else would notice if a
// rule were weakened or removed.
import server/members
import server/private_rows { Private }
import server/saved_state
import ../share/solution { Solution }
import ../share/sorting { Person, Sorting }
import ./invariants
import ./sample
import ./state { Class, Details, Enrollment, Exercise, Stage, Work, database }

// Nora and Owen are tutors, and Nora has a class that Ann is in, and a draft for it.
fn sample_state() -> State {
  var db = State {}
  db.classes.insert("class", class_of("nora"))
  enroll(edit db, "ann")
  db.exercises.insert("marys", Exercise {
    ..draft_for("class"),
    records: sample.solution().records(),
  })

  db.solutions.insert("marys", Private("nora", sample.solution()))
  db
}

fn at_stage(stage: Stage) -> State {
  var db = sample_state()
  set_stage(edit db, stage)
  db
}

fn set_stage(edit db: State, stage: Stage) {
  _ = db.exercises.update("marys", exercise => { exercise.stage = stage })
}

fn class_of(tutor_id: Str) -> Class { Class { title: "Evening class", tutor_id, code: tutor_id } }

fn draft_for(class_id: Str) -> Exercise {
  Exercise { class_id, details: Details { title: "Marys" } }
}

fn enroll(edit db: State, student_id: Str) {
  db.enrollments.put(("class", student_id), Enrollment { since: Moment.epoch() })
}

fn is_allowed(user_id: Str, before: State = sample_state(), make_edit: fn(edit State)) -> Bool {
  role: Role = if user_id is "nora" | "owen" { :tutor } else { :student }
  var after = copy before, tx = saved_state.fake_tx(user_id, Moment.epoch(), role.rank())
  make_edit(edit after)
  saved_state.run_rules(before, after, edit tx)
  tx.broken_rule is none
}

test "only a tutor or an admin can set someone else's name" {
  expect is_allowed(each("ann", "nora"), db => db.names.put("ann", "Ann"))
  expect not is_allowed("bo", db => db.names.put("ann", "Ann"))
}

test "only a tutor has a class, and only they change it" {
  expect is_allowed("owen", db => db.classes.put("new", class_of("owen")))
  expect not is_allowed("ann", db => db.classes.put("new", class_of("ann")))
  expect not is_allowed("owen", db => db.classes.put("new", class_of("pat")))
  expect not is_allowed("owen", db => db.classes.put("class", class_of("owen")))
  expect not is_allowed("owen", db => db.classes.remove("class"))
}

// Whether someone in `role` may give Owen the class of a tutor whose account is as described.
fn may_hand_over(role: Role, tutors_role: Role, is_disabled: Bool, also: fn(edit State)) -> Bool {
  var tx = saved_state.fake_tx("ann", Moment.epoch(), role.rank())
  tutor = members.add_account(edit tx, "nora", members.no_password(), database)
  members.set_role(edit tx, tutor.id, tutors_role.rank(), members.allowed_by_app(), database)
  if is_disabled {
    members.disable(edit tx, tutor.id, members.allowed_by_app(), database)
  }

  var before = at_stage(:open)
  before.classes.put("class", class_of(tutor.id))
  var after = copy before
  _ = after.classes.update("class", class => { class.tutor_id = "owen" })
  also(edit after)
  saved_state.run_rules(before, after, edit tx)
  tx.broken_rule is none
}

test "a class changes hands only by an admin, and only while its tutor is disabled or a student" {
  (role, tutors_role, is_disabled) = (each(Role.all), each(Role.all), each(false, true))
  expect may_hand_over(role, tutors_role, is_disabled, _ => {})
    == (role is :admin and (is_disabled or tutors_role is :student))
}

test "a class that changes hands changes in no other way" {
  expect not may_hand_over(:admin, :tutor, true, db => {
    _ = db.classes.update("class", class => { class.code = "NEW" })
  })

  // The admin is a student of the class, so either of these would be allowed by itself.
  expect not may_hand_over(:admin, :tutor, true, db => put_work(edit db, "ann"))
  expect not may_hand_over(:admin, :tutor, true, db => {
    db.enrollments.put(("class", "ann"), Enrollment { since: Moment.epoch() + 1s })
  })
}

test "a student joins by themselves, and only the tutor removes them" {
  expect is_allowed("bo", db => enroll(edit db, "bo"))
  expect not is_allowed(each("ann", "nora"), db => enroll(edit db, "bo"))
  expect not is_allowed("nora", db => enroll(edit db, "nora"))
  expect is_allowed("nora", db => db.enrollments.remove(("class", "ann")))
  expect not is_allowed(each("bo", "owen"), db => db.enrollments.remove(("class", "ann")))
}

test "only a class's tutor changes its exercises" {
  user = each("nora", "owen", "ann")
  expect is_allowed(user, db => db.exercises.put("new", draft_for("class"))) == (user == "nora")
  expect is_allowed(user, db => db.exercises.remove("marys")) == (user == "nora")
  expect not is_allowed(user, db => db.exercises.put("marys", draft_for("another")))
}

test "only its tutor changes a solution, and only in a draft" {
  (user, stage) = (each("nora", "owen", "ann"), each(Stage.all))
  expect is_allowed(
    user,
    at_stage(stage),
    db => db.solutions.put("marys", Private(user, Solution {})),
  ) == (user == "nora" and stage is :draft)
  expect not is_allowed("nora", db => db.solutions.put("marys", Private("ann", Solution {})))
}

test "without its tutor, an exercise closes only at its time" {
  var before = at_stage(:open)
  delay = each(0s, 1ms)
  _ = before.exercises.update("marys", it => { it.details.closes_at = Moment.epoch() + delay })
  expect is_allowed("", before, db => set_stage(edit db, :closed)) == (delay == 0s)
  expect not is_allowed("", before, db => set_stage(edit db, :draft))
}

test "an exercise keeps its entries once it's open, and stays closed once it has closed" {
  expect is_allowed("nora", at_stage(:open), db => set_stage(edit db, each(Stage.all)))
  expect not is_allowed("nora", at_stage(:closed), db => set_stage(edit db, each(:draft, :open)))
  expect not is_allowed("nora", at_stage(:draft), db => set_stage(edit db, :closed))

  opened = at_stage(each(:open, :closed))
  expect not is_allowed("nora", opened, db => db.exercises.remove("marys"))
  expect not is_allowed("nora", opened, db => reverse_records(edit db))
}

fn reverse_records(edit db: State) { _ = db.exercises.update("marys", it => it.records.reverse()) }

test "an exercise opens with its solution's entries, and only if that solution is sound" {
  expect is_allowed("nora", db => set_stage(edit db, :open))
  expect not is_allowed("nora", db => {
    set_stage(edit db, :open)
    reverse_records(edit db)
  })

  var one_life = sample.solution()
  for edit written in one_life.entries { written.answer.life_id = 1 }
  expect not is_allowed("nora", db => {
    set_stage(edit db, :open)
    db.solutions.put("marys", Private("nora", one_life))
  })
}

fn put_work(edit db: State, student_id: Str, handed_in_at: Moment? = none) {
  work = Work { sorting: Private(student_id, Sorting.blank(16)), handed_in_at }
  db.works.put(("marys", student_id), work)
}

test "only a student changes their work, and only while the exercise is open to them" {
  (user, stage) = (each("ann", "bo", "nora"), each(Stage.all))
  expect is_allowed(user, at_stage(stage), db => put_work(edit db, each("ann", user)))
    == (user == "ann" and stage is :open)
}

test "work is refused from the closing time on, even if the exercise hasn't been closed yet" {
  var before = at_stage(:open)
  delay = each(0s, 1ms)
  _ = before.exercises.update("marys", it => { it.details.closes_at = Moment.epoch() + delay })
  expect is_allowed("ann", before, db => put_work(edit db, "ann")) == (delay == 1ms)
}

test "work is never deleted, and never changes once it's handed in" {
  var before = at_stage(:open)
  put_work(edit before, "ann")
  expect is_allowed("ann", before, db => put_work(edit db, "ann", Moment.epoch()))
  expect not is_allowed(each("ann", "nora"), before, db => db.works.remove(("marys", "ann")))
  expect not is_allowed("nora", before, db => set_stage(edit db, :draft))
  put_work(edit before, "ann", Moment.epoch())
  expect not is_allowed("ann", before, db => put_work(edit db, "ann"))
}

// ## The rows that a release will start on

fn fits(sorting: Sorting, stage: Stage = :open, key: (Text, Text) = ("marys", "ann")) -> Bool {
  var db = at_stage(stage)
  db.works.put(key, Work { sorting: Private("ann", sorting) })
  invariants.work_fits(db)
}

test "work has one place for each entry, and lists each entry's person once" {
  size = each(0, 15, 16, 17)
  expect fits(Sorting.blank(size)) == (size == 16)

  var sorting = Sorting.blank(16)
  sorting.place(3, 7)
  expect fits(sorting)
  expect not fits(Sorting { ..sorting, people: [Person { id: 8, letter: 0 }] })
  expect not fits(Sorting { ..sorting, people: sorting.people + [Person { id: 7, letter: 1 }] })
}

test "work is under its own student's name, in an exercise that has opened" {
  stage = each(Stage.all)
  expect fits(Sorting.blank(16), stage: stage) == (stage is not :draft)
  expect not fits(Sorting.blank(16), key: each(("marys", "bo"), ("another", "ann")))
}

fn is_solved(stage: Stage, make_edit: fn(edit Solution)) -> Bool {
  var db = at_stage(stage), solution = sample.solution()
  make_edit(edit solution)
  db.solutions.put("marys", Private("nora", solution))
  invariants.exercises_are_solved(db)
}

test "an exercise has a solution, whose entries are in order and have one life each" {
  stage = each(Stage.all)
  expect is_solved(stage, _ => {})
  expect not is_solved(stage, it => it.entries.swap(0, 1))
  expect not is_solved(stage, it => { _ = it.lives.pop() })
  expect not is_solved(stage, it => it.lives.push(copy it.lives[0]))
  expect not is_solved(stage, it => { it.next_id = it.lives[4].id })

  // Only a draft's entries may differ from those that students were given.
  expect is_solved(stage, it => { _ = it.entries.pop() }) == (stage is :draft)
  expect is_solved(stage, it => { it.entries[15].answer.record.year += 1 }) == (stage is :draft)

  var db = at_stage(stage)
  db.solutions.remove("marys")
  expect not invariants.exercises_are_solved(db)
}

test "a student's class exists, and they aren't its tutor" {
  var db = sample_state()
  key: (Text, Text) = each(("class", "owen"), ("class", "nora"), ("another", "ann"))
  db.enrollments.put(key, Enrollment { since: Moment.epoch() })
  expect invariants.tutors_are_not_students(db) == (key.1 == "owen")
}
