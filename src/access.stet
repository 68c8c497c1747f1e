// Who may see and do what. Queries and mutations get their rows from these functions, and don't
// test the user themselves.
import server/backend { User }
import ./roles { Role }
import ./state { State }

// The ids of the classes that the user teaches. A tutor who has been demoted teaches none.
pub fn class_ids(db: State, user: User) -> List<Text> {
  if user.role < Role.tutor.rank() { return [] }
  db.classes.all_with_key(it => it.tutor, user.id).keys()
}
