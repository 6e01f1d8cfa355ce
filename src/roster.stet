// Who is in a class. Students join with its code, and its chef can remove them.
import calls
import server/backend { After, Tx, User }
import ./access
import ./account
import ./class_code
import ./facts
import ./state { max_students, Seat, State }

pub data Invitation { class_name: Text, chef: Text }

export query code(user: User, db: State, class_id: Text) -> Text {
  claim succeeds == facts.teaches(db, user, class_id)

  access.class(db, access.chef(db, user, class_id)).code
}

export query invitation(_: User, db: State, code: Text) -> Invitation {
  (_, class) = access.class_with_code(db, class_code.tidy(code))
  Invitation { class_name: class.name, chef: account.name_of(db, class.chef_id) }
}

// Returns the class's id. Joining a second time changes nothing.
export mutation join(user: User, edit db: State, edit tx: Tx, code: Text) -> Text {
  class_id = access.class_to_join(db, user, class_code.tidy(code))
  if db.seats.has((class_id, user.id)) { return class_id }
  if db.seats.count_under(class_id) >= max_students {
    fail calls.invalid("That class is full, with {max_students} students.")
  }

  db.seats.insert((class_id, user.id), Seat { joined_at: tx.now })
  class_id
}

// The old code stops working, and those who have joined stay.
export mutation change_code(_: User, class_id: Text) -> After<Lockout, ()> {
  After(Lockout { class_id, new_code: class_code.random(), student_id: none })
}

// This changes the code too, since the student could otherwise join again.
export mutation remove(_: User, class_id: Text, student_id: Text) -> After<Lockout, ()> {
  After(Lockout { class_id, new_code: class_code.random(), student_id })
}

data Lockout { class_id: Text, new_code: Text, student_id: Text? }

Lockout is backend.Change {
  fn save(self, user: User, edit db: State, edit _tx: Tx) {
    var class = access.class(db, access.chef(db, user, @class_id))
    if @student_id is some(id) {
      if not db.seats.has((@class_id, id)) { fail calls.not_found("They've already been removed.") }
      db.seats.remove((@class_id, id))
      db.places.remove((@class_id, id))
    }

    class.code = @new_code
    db.classes.put(@class_id, class)
  }
}
