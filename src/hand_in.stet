// Handing in is final, since the marks say something about the solution.
import calls { Seen }
import server/backend { Now, User }
import server/private_rows { Private }
import ./access
import ./state { State, Work }

// `seen` has whom each entry belonged to on the student's screen, so that they can't hand in moves
// from another device unawares.
export mutation submit(user: User, edit db: State, now: Now, id: Text, seen: Seen<List<Int?>>) {
  sorting = access.sorting_to_change(db, user, now, id)
  seen.check_unchanged(sorting.owners)
  if sorting.sorted_count() == 0 { fail calls.invalid("Sort some entries before you hand in.") }
  db.works.put((id, user.id), Work { sorting: Private(user.id, sorting), handed_in_at: now })
}
