// Closing an exercise shows its solution to its class, which also answers any copy of it.
import server/backend { User }
import ../share/records { Reading }
import ../share/solution { Solution }
import ./access { Visit }
import ./state { State }

pub data GivenAway { key id: Text, title: Text, class_title: Text }

// The tutor's other exercises whose answers would be given away by closing this one, newest first.
export query given_away(user: User, db: State, id: Text) -> List<GivenAway> {
  claim succeeds
    == (db.exercises.row(id) is some(exercise) and access.teaches(db, user, exercise.class_id))
  claim if succeeds {
    every other_id: Text {
      result.any(it => it.id == other_id) == is_given_away(db, user, id, other_id)
    }
  }

  claim if succeeds {
    every it in result { it.is_named_rightly(db) }
  }

  copies_of(db, user, access.tutors_visit(db, user, id))
}

fn copies_of(db: State, user: User, this: Visit) -> List<GivenAway> {
  proved require db.exercises.row(this.id) == this.exercise
  claim succeeds
  claim if succeeds {
    every id: Text {
      result.any(it => it.id == id) == is_given_away(db, user, this.id, id)
    }
  }

  claim if succeeds {
    every it in result { it.is_named_rightly(db) }
  }

  readings = this.exercise.records.map(record => record.reading())
  ids = access.exercises_taught(db, user).sorted().reversed()
  var found = List<GivenAway>()
  for done, id in ids {
    invariant every it in found {
      is_given_away(db, user, this.id, it.id) and it.is_named_rightly(db)
    }

    invariant every seen in ids[..done] {
      if is_given_away(db, user, this.id, seen) { found.any(it => it.id == seen) }
    }

    other = access.tutors_visit(db, user, id)
    if id == this.id or other.exercise.stage is :closed { continue }
    if shared_count(readings, access.solution(db, other)) >= 2 {
      found.push(GivenAway {
        id,
        title: other.exercise.details.title,
        class_title: other.member.class.title,
      })
    }
  }

  found
}

fn shared_count(readings: [Reading], other: Solution) -> Int {
  claim result == readings.count(reading => has_entry_like(other, reading))

  theirs = other.entries.map(it => it.answer.record.reading())
  readings.count(reading => theirs.has(reading))
}

// ## What the claims mean

spec fn is_given_away(db: State, user: User, id: Str, other_id: Str) -> Bool {
  (some(this), some(other), some(solution)) = (
    db.exercises.row(id),
    db.exercises.row(other_id),
    access.saved_solution(db, other_id),
  ) else return false
  other_id != id
    and other.stage != :closed
    and access.teaches(db, user, other.class_id)
    and this.records.map(it => it.reading()).count(it => has_entry_like(solution, it)) >= 2
}

spec fn has_entry_like(solution: Solution, reading: Reading) -> Bool {
  any it in solution.entries { it.answer.record.reading() == reading }
}

spec fn GivenAway.is_named_rightly(self, db: State) -> Bool {
  db.exercises.row(@id) is some(exercise)
    and exercise.details.title == @title
    and db.classes.row(exercise.class_id)?.title == @class_title
}
