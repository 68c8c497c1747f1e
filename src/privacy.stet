// Proofs that a secret makes no difference to what someone is sent. Each asks a query, changes the
// secret, asks again, and compares the replies or the refusals. Nothing calls these functions.
import calls { CallError }
import error
import server/backend { User }
import server/members { Members }
import server/private_rows { Private }
import ../share/solution { Solution }
import ./access
import ./copies { GivenAway }
import ./exercises { Overview }
import ./feedback { Feedback }
import ./namesakes { Addresses }
import ./results { Results, StudentsWork }
import ./state { State, Work }
import ./work { WorkPage }
import ./writing { SolutionPage }

type Query =
  | overview
  | solution
  | own_work
  | students_work(student_id: Text)
  | results
  | copies
  | namesakes(everyone: Members)

type Reply =
  | overview(Overview)
  | solution(SolutionPage)
  | own_work(WorkPage)
  | students_work(StudentsWork)
  | results(Results)
  | copies(List<GivenAway>)
  | namesakes(Addresses)
  | refusal(CallError)
  | failure(error.Error)

fn ask(db: State, user: User, id: Text, query: Query) -> Reply fails nothing {
  match query {
    :overview => Reply.overview(exercises.overview(user, db, id))
    :solution => Reply.solution(writing.read(user, db, id))
    :own_work => Reply.own_work(work.mine(user, db, id))
    :students_work(student_id) => Reply.students_work(results.of_student(user, db, id, student_id))
    :results => Reply.results(results.of_class(user, db, id))
    :copies => Reply.copies(copies.given_away(user, db, id))
    :namesakes(everyone) => Reply.namesakes(namesakes.of_exercise(db, everyone, user, id))
  } catch e {
    match e {
      CallError(refusal) => :refusal(refusal)
      error.Error(failure) => :failure(failure)
    }
  }
}

// Until the close, a solution makes no difference to a student who has no marks yet. Nor does it
// ever to someone outside the class.
pub fn solution_is_hidden(
  edit db: State,
  user: User,
  id: Text,
  query: Query,
  other: Private<Solution>,
) -> ProofOnly<Bool> fails nothing {
  proved require not access.may_read_solution(db, user, id)
  proved require not access.is_handed_in(db, id, user.id)
    or db.exercises.row(id)?.details.holds_marks == true
  claim result

  before = ask(db, user, id, query)
  db.solutions.put(id, other)
  after = ask(db, user, id, query)
  proof_only(identical(before, after))
}

// With marks, it only shows through those, and `feedback.sealed_tells_no_more` limits them.
pub fn solution_shows_only_in_marks(
  edit db: State,
  user: User,
  id: Text,
  query: Query,
  other: Private<Solution>,
) -> ProofOnly<Bool> fails nothing {
  proved require not access.may_read_solution(db, user, id)
  claim result

  (before, marks) = (ask(db, user, id, query), own_marks(db, user, id))
  db.solutions.put(id, other)
  (after, other_marks) = (ask(db, user, id, query), own_marks(db, user, id))
  proof_only(marks != other_marks or identical(before, after))
}

fn own_marks(db: State, user: User, id: Text) -> Feedback? {
  if ask(db, user, id, :own_work) is :own_work(page) { page.feedback } else { none }
}

// Until the close, a student can't tell whether a classmate has begun or handed in, or with what.
pub fn work_is_hidden(
  edit db: State,
  user: User,
  id: Text,
  query: Query,
  classmate_id: Text,
  other: Work,
) -> ProofOnly<Bool> fails nothing {
  proved require not access.may_read_solution(db, user, id) and classmate_id != user.id
  claim result

  before = ask(db, user, id, query)
  db.works.put((id, classmate_id), other)
  after = ask(db, user, id, query)
  proof_only(identical(before, after))
}
