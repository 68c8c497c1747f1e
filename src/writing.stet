// A tutor writes an exercise's lives and entries.
import calls { Edit, Seen }
import server/backend { User }
import server/private_rows { Private }
import ../share/solution { Answer, Biography, Life, Portrait, Solution, Written, max_entries }
import ./access
import ./state { State }

// The entries are in the order that students get them in. `problem` says why the exercise can't be
// opened yet.
pub data SolutionPage { lives: List<Life>, entries: List<Written>, problem: Text? }

export query read(user: User, db: State, id: Text) -> SolutionPage {
  claim succeeds == access.may_read_solution(db, user, id)
  claim if succeeds and access.saved_solution(db, id) is some(saved) {
    result.lives == saved.lives and result.entries == saved.entries
  }

  found = access.solution(db, access.visit(db, user, id))
  SolutionPage { lives: found.lives, entries: found.entries, problem: found.problem() }
}

// Returns the new life's id.
export mutation add_life(user: User, edit db: State, id: Text, portrait: Portrait) -> Int {
  var draft = access.draft(db, user, id)
  if draft.lives.size >= max_entries {
    fail calls.invalid("An exercise can have up to {max_entries} lives.")
  }

  life_id = draft.add_life(portrait)
  db.solutions.put(id, Private(user.id, draft))
  life_id
}

export mutation update_life(
  user: User,
  edit db: State,
  id: Text,
  life_id: Int,
  change: Edit<Portrait>,
) -> Portrait {
  var draft = access.draft(db, user, id)
  at = draft.lives.find_where(life => life.id == life_id) else fail life_is_gone()
  portrait = change.over(draft.lives[at].portrait)
  draft.describe(at, portrait)
  db.solutions.put(id, Private(user.id, draft))
  portrait
}

export mutation remove_life(user: User, edit db: State, id: Text, seen: Seen<Biography>) {
  // Nothing goes that the tutor hadn't seen.
  claim if succeeds and access.saved_solution(old db, id) is some(earlier) {
    shown = seen.value
    access.saved_solution(db, id) is some(saved)
      and (saved == earlier or earlier.lives.has(shown.life))
      and (every it in earlier.lives { saved.lives.has(it) or it.id == shown.life.id })
      and every it in earlier.entries { saved.entries.has(it) or shown.entries.has(it) }
  }

  var draft = access.draft(db, user, id)
  life = draft.lives.first_where(it => it.id == seen.value.life.id) else return
  seen.check_unchanged(draft.biography(life))
  draft.remove_life(seen.value.life.id)
  db.solutions.put(id, Private(user.id, draft))
}

export mutation add_entry(user: User, edit db: State, id: Text, answer: Answer) {
  var draft = access.draft(db, user, id)
  if not draft.has_life(answer.life_id) { fail life_is_gone() }
  if draft.entries.size >= max_entries {
    fail calls.invalid("An exercise can have up to {max_entries} entries.")
  }

  draft.add_entry(answer)
  db.solutions.put(id, Private(user.id, draft))
}

export mutation update_entry(
  user: User,
  edit db: State,
  id: Text,
  entry_id: Int,
  change: Edit<Answer>,
) -> Answer {
  var draft = access.draft(db, user, id)
  answer = change.over(find_entry(draft, entry_id).answer)
  if not draft.has_life(answer.life_id) { fail life_is_gone() }
  draft.put_entry(entry_id, answer)
  db.solutions.put(id, Private(user.id, draft))
  answer
}

export mutation remove_entry(user: User, edit db: State, id: Text, seen: Seen<Written>) {
  var draft = access.draft(db, user, id)
  seen.check_unchanged(find_entry(draft, seen.value.id))
  draft.remove_entry(seen.value.id)
  db.solutions.put(id, Private(user.id, draft))
}

fn find_entry(draft: Solution, entry_id: Int) -> Written {
  draft.entries.first_where(written => written.id == entry_id)
    else fail calls.invalid("That entry has been deleted.")
}

fn life_is_gone() -> calls.CallError { calls.invalid("That life has been deleted.") }
