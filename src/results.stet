// How a class has done. Its tutor can look at any time, and its students after the close.
import server/backend { User }
import ../share/records { Record }
import ../share/solution { Solution }
import ../share/sorting { Sorting }
import ./access { Visit }
import ./account
import ./classes { Student }
import ./confusion { ConfusedEntry, ConfusedPair }
import ./marking
import ./mistakes
import ./state { State }
import ./work { WorkPage }

// `percent` is none unless they've handed in.
pub data Standing { student: Student, sorted: Int, percent: Int? }

// `true_lives` names the life of each record. The confusions count only work that was handed in.
pub data Results {
  records: List<Record>,
  true_lives: List<Text>,
  standings: List<Standing>,
  entries: List<ConfusedEntry>,
  pairs: List<ConfusedPair>,
}

const pairs_shown = 6

export query of_class(user: User, db: State, id: Text) -> Results {
  claim succeeds == access.may_read_solution(db, user, id)
  claim if succeeds and access.saved_solution(db, id) is some(its) {
    last attempts_at returned seen
      and are_the_class(seen, db, user, id)
      and result.are_of(seen, its)
  }

  visit = access.visit(db, user, id)
  solution = access.solution(db, visit)
  summary(attempts_at(db, visit), solution)
}

// A student's sorting as it stands.
data Attempt { student: Student, sorting: Sorting, is_handed_in: Bool }

fn attempts_at(db: State, visit: Visit) -> List<Attempt> {
  claim succeeds
  claim if succeeds {
    result.all_distinct(it => it.student.id) and every it in result { it.is_saved(db, visit.id) }
  }

  claim if succeeds {
    every id: Text {
      result.any(it => it.student.id == id)
        == (db.enrollments.row((visit.member.class_id, id)) is not none
          and access.may_see_work(db, visit, id))
    }
  }

  students = classes.students(db, visit.member).filter(it => access.may_see_work(db, visit, it.id))
  var attempts = List<Attempt>()
  for done, student in students {
    invariant attempts.map(it => it.student) == students[..done]
    invariant every it in attempts { it.is_saved(db, visit.id) }

    attempts.push(Attempt {
      student,
      sorting: access.sorting(db, visit, student.id),
      is_handed_in: access.handed_in_at(db, visit, student.id) is not none,
    })
  }

  attempts
}

fn summary(attempts: [Attempt], solution: Solution) -> Results {
  claim result.are_of(attempts, solution)

  truth = solution.owners()
  standings = attempts.map(it => Standing {
    student: it.student,
    sorted: it.sorting.sorted_count(),
    percent: if it.is_handed_in { marking.percent(it.sorting.owners, truth) } else { none },
  })

  answers = attempts.filter(it => it.is_handed_in).map(it => it.sorting.owners)
  pairs = confusion.top_pairs(answers, truth, pairs_shown)
  entries = confusion.of_entries(answers, truth)
  Results {
    records: solution.records(),
    true_lives: solution.true_lives(),
    standings,
    entries,
    pairs,
  }
}

pub data StudentsWork { name: Text, page: WorkPage }

export query of_student(user: User, db: State, id: Text, student_id: Text) -> StudentsWork {
  claim succeeds == access.may_read_work(db, user, id, student_id)
  claim if succeeds { result.page.is_right(db, user, id, student_id) }

  page = work.page_of(db, access.visit(db, user, id), student_id)
  StudentsWork { name: account.name_of(db, student_id), page }
}

// ## What the claims mean

// Each student of the class whose work the viewer may read is there once, with their saved work.
spec fn are_the_class(attempts: [Attempt], db: State, viewer: User, id: Str) -> Bool {
  attempts.all_distinct(it => it.student.id)
    and (every student_id: Text {
      attempts.any(it => it.student.id == student_id)
        == access.may_read_work(db, viewer, id, student_id)
    })
    and every it in attempts { it.is_saved(db, id) }
}

spec fn Attempt.is_saved(self, db: State, id: Str) -> Bool {
  access.is_their_sorting(@sorting, db, id, @student.id)
    and @is_handed_in == access.is_handed_in(db, id, @student.id)
}

// Only work that was handed in has a mark, or counts toward what's confused.
spec fn Results.are_of(self, attempts: [Attempt], solution: Solution) -> Bool {
  truth = mistakes.lives_of(solution)
  answers = attempts.filter(it => it.is_handed_in).map(it => it.sorting.owners)
  solution.has_records(@records)
    and solution.are_true_lives(@true_lives)
    and @standings.size == attempts.size
    and (every i, it in attempts {
      @standings[i].student == it.student
        and @standings[i].sorted == it.sorting.owners.count(owner => owner is not none)
        and if it.is_handed_in {
          @standings[i].percent == marking.mark(it.sorting.owners, truth)
        } else {
          @standings[i].percent is none
        }
    })
    and confusion.are_confused_entries(@entries, answers, truth)
    and confusion.are_top_pairs(@pairs, 6, answers, truth)
}
