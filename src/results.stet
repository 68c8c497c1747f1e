// How a class has done. Its tutor can look at any time, and its students after the close.
import server/backend { User }
import ../share/records { Record }
import ./access { Visit }
import ./account
import ./classes { Student }
import ./confusion { ConfusedEntry, ConfusedPair }
import ./marking
import ./state { State }
import ./work { WorkPage }

// `percent` is none unless they've handed in.
pub data Standing { student: Student, sorted: Int, percent: Int? }

// `true_lives` names the life of each record. The confusions count only work that was handed in.
pub data Results {
  records: List<Record>,
  true_lives: List<Text>,
  standings: List<Standing>,
  entries: List<ConfusedEntry>,
  pairs: List<ConfusedPair>,
}

const pairs_shown = 6

export query of_class(user: User, db: State, id: Text) -> Results {
  visit = access.visit(db, user, id)
  solution = access.solution(db, visit)
  truth = solution.owners()
  var standings = List<Standing>(), answers = List<List<Int?>>()
  for student in classes.students(db, visit.member) {
    if not access.may_see_work(db, visit, student.id) { continue }
    sorting = access.sorting(db, visit, student.id)
    var percent: Int? = none
    if access.handed_in_at(db, visit, student.id) is not none {
      percent = marking.percent(sorting.owners, truth)
      answers.push(sorting.owners)
    }

    standings.push(Standing { student, sorted: sorting.sorted_count(), percent })
  }

  var pairs = confusion.of_pairs(answers, truth)
  pairs.truncate(pairs_shown)
  entries = confusion.of_entries(answers, truth)
  Results {
    records: solution.records(),
    true_lives: solution.true_lives(),
    standings,
    entries,
    pairs,
  }
}

pub data StudentsWork { name: Text, page: WorkPage }

export query of_student(user: User, db: State, id: Text, student_id: Text) -> StudentsWork {
  claim succeeds == access.may_read_work(db, user, id, student_id)
  claim if succeeds { result.page.is_right(db, user, id, student_id) }

  page = work.page_of(db, access.visit(db, user, id), student_id)
  StudentsWork { name: account.name_of(db, student_id), page }
}
