// Who may see and do what. Queries and mutations get their rows from these functions, and don't
// test the user themselves.
import server/backend { User }
import ./state { Class, State }

// The classes that the user teaches, by id.
pub fn classes_of(db: State, user: User) -> List<(Text, Class)> {
  db.classes.all_with_key(it => it.chef, user.id).to_list()
}
