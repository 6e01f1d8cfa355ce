// A class is one chef's group of students.
import server/backend { Staff, Tx, User }
import ./access
import ./account
import ./state { Class, State }

pub type Title = state.Title

pub data ClassSummary { key id: Text, name: Title, chef: Text }

// Gives the newest first.
export query mine(user: User, db: State) -> List<ClassSummary> {
  access.classes_of(db, user).reversed().map(((id, class)) => ClassSummary {
    id,
    name: class.name,
    chef: account.name_of(db, class.chef_id),
  })
}

export mutation start(staff: Staff, edit db: State, edit tx: Tx, name: Title) -> Text {
  id = tx.new_id()
  db.classes.insert(id, Class { name, chef_id: staff.id })
  id
}
