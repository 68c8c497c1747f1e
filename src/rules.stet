// The rules that every change to the saved data has to keep. Each is tested as a change is saved,
// and `proved require` also has the prover show that no mutation or job can break it.
import server/saved_state { Tx }
import ./roles { Role }
import ./state { State }

pub fn keep_names(before: State, after: State, edit tx: Tx) {
  only_own_name = after.names.all_changes(before.names, (id, _, _) => id == tx.user_id)
  tx.guard_rule(
    "only a tutor or an admin can set someone else's name",
    only_own_name or tx.role >= Role.tutor.rank(),
  )
}

pub fn keep_classes(before: State, after: State, edit tx: Tx) {
  only_its_tutor = after.classes.all_changes(before.classes, (_, old_class, new_class) => {
    tx.role >= Role.tutor.rank()
      and (old_class is none or old_class?.tutor_id == tx.user_id)
      and (new_class is none or new_class?.tutor_id == tx.user_id)
  })

  kept_tutor = tx.keeps_rule("only a tutor has a class, and only they change it", only_its_tutor)
  proved require kept_tutor
}
