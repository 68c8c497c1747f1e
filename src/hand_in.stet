// Handing in is final, since the marks say something about the solution.
import calls { Seen }
import server/backend { Now, User }
import server/private_rows { Private }
import ../share/sorting { Sorting }
import ./access
import ./state { State, Work }

// `seen` is the sorting on the student's screen, so that they can't hand in moves or notes from
// another device unawares.
export mutation submit(user: User, edit db: State, now: Now, id: Text, seen: Seen<Sorting>) {
  // What's handed in is the saved sorting, just as the student saw it.
  claim if succeeds {
    db.works.row((id, user.id))?.handed_in_at == now
      and access.saved_sorting(db, id, user.id) is some(kept)
      and kept == access.saved_sorting(old db, id, user.id)
      and kept == seen.value
  }

  claim if access.may_sort(old db, user, now, id)
      and access.saved_sorting(old db, id, user.id) is some(saved) {
    succeeds == (saved == seen.value and any owner in saved.owners { owner is not none })
  }

  sorting = access.sorting_to_change(db, user, now, id)
  seen.check_unchanged(sorting)
  if sorting.sorted_count() == 0 { fail calls.invalid("Sort some entries before you hand in.") }
  db.works.put((id, user.id), Work { sorting: Private(user.id, sorting), handed_in_at: now })
}
