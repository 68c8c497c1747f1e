// A tutor's classes.
import server/backend { Staff, Tx, User }
import ./access
import ./state { Class, State }

pub type Title = state.Title

pub data ListedClass { key id: Text, title: Text }

// Gives the newest first.
export query mine(user: User, db: State) -> List<ListedClass> {
  access.class_ids(db, user).sorted().reversed().filter_map(id => {
    some(ListedClass { id, title: (try db.classes.get(id)).title })
  })
}

export mutation start(_: Staff, edit db: State, edit tx: Tx, title: Title) -> Text {
  id = tx.new_id()
  db.classes.insert(id, Class { title, tutor_id: tx.user_id })
  id
}
