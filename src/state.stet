// What the server saves. rules.stet has the rules that every change follows, and access.stet says
// who may see what.
import server/members
import server/private_rows { Private }
import server/saved_state
import server/store
import ../share/records { Record }
import ../share/solution { Solution }
import ../share/sorting { Sorting }
import ./invariants
import ./roles { Role }
import ./rules

// A form shows the message that follows each `where`.
pub type UserName = Text
  where not it.is_blank() and it.char_count() <= 100, "Enter a name of up to 100 characters."

pub type Title = Text
  where not it.is_blank() and it.char_count() <= 100, "Enter a title of up to 100 characters."

// `code` is what students join with.
pub data Class { title: Title, tutor_id: Text, code: Text }

pub data ClassIndexes { tutor: store.Index<Text>, code: store.Index<Text> }

pub ClassIndexes is store.Indexes<Text, Class> {
  fn add_keys(edit self, _id: Text, class: Class) {
    @tutor.add(class.tutor_id)
    @code.add_unique(class.code)
  }
}

pub data Enrollment { since: Moment }

pub data EnrollmentIndexes { student: store.Index<Text> }

pub EnrollmentIndexes is store.Indexes<(Text, Text), Enrollment> {
  fn add_keys(edit self, key: (Text, Text), _enrollment: Enrollment) { @student.add(key.1) }
}

pub type Introduction = Text
  where it.char_count() <= 2_000, "Keep the introduction to 2,000 characters."

// What a tutor may change at any stage. With `holds_marks`, students get none until the close.
pub data Details {
  title: Title,
  introduction: Introduction = "",
  closes_at: Moment? = none,
  holds_marks: Bool = false,
}

pub fn Details.is_overdue(self, now: Moment) -> Bool { @closes_at is some(at) and at <= now }

pub type Stage = draft | open | closed

// `records` is empty in a draft.
pub data Exercise {
  class_id: Text,
  details: Details,
  stage: Stage = :draft,
  records: List<Record> = [],
}

pub fn Exercise.is_due(self, now: Moment) -> Bool { @stage is :open and @details.is_overdue(now) }

pub data ExerciseIndexes { class: store.Index<Text>, closes: store.Due }

pub ExerciseIndexes is store.Indexes<Text, Exercise> {
  fn add_keys(edit self, _id: Text, exercise: Exercise) {
    @class.add(exercise.class_id)
    if exercise.stage is :open { @closes.add(exercise.details.closes_at) }
  }
}

pub data Work { sorting: Private<Sorting>, handed_in_at: Moment? = none }

pub type State {
  // By user id. Email addresses are kept with the accounts, outside this State.
  pub names: store.Table<Text, UserName> = store.Table(),
  pub classes: store.Table<Text, Class, store.InMemory, ClassIndexes> = store.Table(),  // by id

  // By the ids of the class and the student.
  pub enrollments: store.Table<(Text, Text), Enrollment, store.InMemory, EnrollmentIndexes> =
    store.Table(),

  pub exercises: store.Table<Text, Exercise, store.InMemory, ExerciseIndexes> = store.Table(),

  // By the exercise's id. Each one's owner is the tutor who last saved it, but it's the class's
  // current tutor who may read and change it.
  pub solutions: store.Table<Text, Private<Solution>> = store.Table(),

  // By the ids of the exercise and the student. There's none until the student's first move.
  pub works: store.Table<(Text, Text), Work> = store.Table(),
}

pub State is store.Tables

pub const database = saved_state.Database<State>.new()

// Users sign in with an email address that they've shown is theirs. Their session is in a cookie.
pub const store_options: saved_state.Options = saved_state.Options {
  members: members.Options {
    token_transport: :cookie,
    names: :confirmed_emails,
    top_role: Role.admin.rank(),  // So that an admin who leaves can be removed by another.
  },
}

pub State is saved_state.Stored {
  keeps_members = true
  keeps_jobs = true
  staff_role = Role.tutor.rank()  // The lowest rank for an export that takes `Staff`.

  // This runs after every change, whichever mutation, job or sign-up made it. If a rule is broken,
  // nothing is saved. `proved require` also has the prover show that no change can break it.
  fn rules(before: State, after: State, edit tx: saved_state.Tx) {
    // A new table won't compile until it's listed here, as a reminder to give it a rule.
    State { names: _, classes: _, enrollments: _, exercises: _, solutions: _, works: _ } = after

    tx.guard_rule(
      "only a tutor or an admin can set someone else's name",
      rules.names_are_kept(before, after, tx),
    )

    kept_classes = tx.keeps_rule(
      "only its tutor changes a class, except that an admin can give it away once they've gone",
      rules.classes_are_their_tutors(before, after, tx),
    )
    proved require kept_classes

    kept_enrollments = tx.keeps_rule(
      "a student joins by themselves, and only the tutor removes them",
      rules.students_join_by_themselves(before, after, tx),
    )
    proved require kept_enrollments

    kept_exercises = tx.keeps_rule(
      "only a class's tutor changes its exercises, unless one closes at its time",
      rules.exercises_are_their_tutors(before, after, tx),
    )
    proved require kept_exercises

    kept_stages = tx.keeps_rule(
      "an exercise keeps its entries once it's open, and stays closed once it has closed",
      rules.stages_are_in_order(before, after),
    )
    proved require kept_stages

    kept_openings = tx.keeps_rule(
      "an exercise opens with its solution's entries, and only if that solution is sound",
      rules.openings_are_sound(before, after),
    )
    proved require kept_openings

    kept_solutions = tx.keeps_rule(
      "only its tutor changes a solution, and only in a draft",
      rules.solutions_change_in_drafts(before, after, tx),
    )
    proved require kept_solutions

    kept_work = tx.keeps_rule(
      "only a student changes their work, and only while the exercise is open to them",
      rules.work_is_its_students(before, after, tx),
    )
    proved require kept_work

    kept_hand_ins = tx.keeps_rule(
      "work is never deleted, and never changes once it's handed in",
      rules.hand_ins_are_final(before, after),
    )
    proved require kept_hand_ins

    // Every change keeps what invariants.stet says of the rows.
    if not tx.skips_proof {
      proved require if invariants.hold(before) { invariants.hold(after) }
    }
  }

  // A release may start on rows that another one saved, so it tests them all, with an empty
  // `before`. From then on, the proof above covers each change.
  fn invariants(before: State, after: State, edit checks: saved_state.Checks) {
    if before.exercises.size() == 0 { invariants.check_all(after, edit checks) }
    proved require if invariants.hold(before) and checks.have_passed() { invariants.hold(after) }
  }
}
