// These tests break each rule on purpose. The mutations never do, so nothing else would notice if a
// rule were weakened or removed.
import server/private_rows { Private }
import server/saved_state
import ../share/solution { Solution }
import ./state { Class, Details, Enrollment, Exercise, Stage }

// Nora and Owen are tutors, and Nora has a class that Ann is in, and a draft for it.
fn sample_state() -> State {
  var sample = State {}
  sample.classes.insert("class", class_of("nora"))
  enroll(edit sample, "ann")
  sample.exercises.insert("marys", draft_for("class"))
  sample
}

fn at_stage(stage: Stage) -> State {
  var sample = sample_state()
  set_stage(edit sample, stage)
  sample
}

fn set_stage(edit db: State, stage: Stage) {
  _ = db.exercises.update("marys", exercise => { exercise.stage = stage })
}

fn class_of(tutor_id: Str) -> Class { Class { title: "Evening class", tutor_id, code: tutor_id } }

fn draft_for(class_id: Str) -> Exercise {
  Exercise { class_id, details: Details { title: "Marys" } }
}

fn enroll(edit db: State, student_id: Str) {
  db.enrollments.put(("class", student_id), Enrollment { since: Moment.epoch() })
}

fn is_allowed(user_id: Str, before: State = sample_state(), make_edit: fn(edit State)) -> Bool {
  role: Role = if user_id is "nora" | "owen" { :tutor } else { :student }
  var after = copy before, tx = saved_state.fake_tx(user_id, Moment.epoch(), role.rank())
  make_edit(edit after)
  saved_state.run_rules(before, after, edit tx)
  tx.broken_rule is none
}

test "only a tutor or an admin can set someone else's name" {
  expect is_allowed(each("ann", "nora"), db => db.names.put("ann", "Ann"))
  expect not is_allowed("bo", db => db.names.put("ann", "Ann"))
}

test "only a tutor has a class, and only they change it" {
  expect is_allowed("owen", db => db.classes.put("new", class_of("owen")))
  expect not is_allowed("ann", db => db.classes.put("new", class_of("ann")))
  expect not is_allowed("owen", db => db.classes.put("new", class_of("pat")))
  expect not is_allowed("owen", db => db.classes.put("class", class_of("owen")))
  expect not is_allowed("owen", db => db.classes.remove("class"))
}

test "a student joins by themselves, and only the tutor removes them" {
  expect is_allowed("bo", db => enroll(edit db, "bo"))
  expect not is_allowed(each("ann", "nora"), db => enroll(edit db, "bo"))
  expect not is_allowed("nora", db => enroll(edit db, "nora"))
  expect is_allowed("nora", db => db.enrollments.remove(("class", "ann")))
  expect not is_allowed(each("bo", "owen"), db => db.enrollments.remove(("class", "ann")))
}

test "only a class's tutor changes its exercises" {
  user = each("nora", "owen", "ann")
  expect is_allowed(user, db => db.exercises.put("new", draft_for("class"))) == (user == "nora")
  expect is_allowed(user, db => db.exercises.remove("marys")) == (user == "nora")
  expect not is_allowed(user, db => db.exercises.put("marys", draft_for("another")))
}

test "only its tutor changes a solution, and only in a draft" {
  (user, stage) = (each("nora", "owen", "ann"), each(Stage.all))
  expect is_allowed(
    user,
    at_stage(stage),
    db => db.solutions.put("marys", Private(user, Solution {})),
  ) == (user == "nora" and stage is :draft)
  expect not is_allowed("nora", db => db.solutions.put("marys", Private("ann", Solution {})))
}
