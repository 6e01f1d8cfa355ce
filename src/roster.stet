// Who is in a class. Students join with its code, and its chef can remove them.
import calls
import unicode
import server/backend { After, Tx, User }
import server/members { Members }
import ../share/accounts { Account, Roster }
import ./access
import ./account
import ./class_code
import ./facts
import ./state { database, KeptApart, Lineup, max_students, Round, Seat, State }

pub data Invitation { class_name: Text, chef: Text }

export query code(user: User, db: State, class_id: Text) -> Text {
  claim succeeds == facts.teaches(db, user, class_id)

  access.class(db, access.chef(db, user, class_id)).code
}

// A query that takes `db` can't read the accounts, so the chef's screens ask for them here.
export query of_class(user: User, class_id: Text) -> Roster {
  roster_for(user, database.state(), database.members(), class_id)
}

// This includes anyone who was removed from the class, and is still in its published pairs or its
// rounds, or is kept apart from someone.
pub fn roster_for(user: User, db: State, accounts: Members, class_id: Str) -> Roster {
  claim succeeds == facts.teaches(db, user, class_id)

  seated = access.student_ids(db, access.chef(db, user, class_id))
  ids = everyone_in(
    seated,
    db.lineups.get(class_id),
    db.rounds_of(class_id),
    db.kept_apart_in(class_id),
  )
  keys = ids.map(id => unicode.name_key(account.name_of(db, id)))
  Roster {
    accounts: List.filled_by(ids.size, i => {
      member = accounts.get(ids[i]) else panic("only an unused invitation's account is removed")

      // Someone who has been removed is no longer a namesake of those who stay.
      others = if i < seated.size { keys[..seated.size] } else { keys[..] }
      Account {
        id: member.id,
        email: member.name,
        is_disabled: member.disabled,
        has_namesake: others.count(key => key == keys[i]) > 1,
      }
    }),
  }
}

// Gives each id once, starting with `seated`.
fn everyone_in(seated: [Text], lineup: Lineup?, rounds: [Round], apart: KeptApart) -> List<Text> {
  var ids = Set.of(seated)
  for station in (lineup?.stations else []) + rounds.flat_map(round => round.stations) {
    ids.extend(station.cook_ids)
  }

  for (one, other) in apart.pairs { ids.extend([one, other]) }
  ids.into_list()
}

export query invitation(_: User, db: State, code: Text) -> Invitation {
  (_, class) = access.class_with_code(db, class_code.tidy(code))
  Invitation { class_name: class.name, chef: account.name_of(db, class.chef_id) }
}

// Returns the class's id. Joining a second time changes nothing.
export mutation join(user: User, edit db: State, edit tx: Tx, code: Text) -> Text {
  class_id = access.class_to_join(db, user, class_code.tidy(code))
  if db.seats.has((class_id, user.id)) { return class_id }
  if db.seats.count_under(class_id) >= max_students {
    fail calls.invalid("That class is full, with {max_students} students.")
  }

  db.seats.insert((class_id, user.id), Seat { joined_at: tx.now })
  class_id
}

// The old code stops working, and those who have joined stay.
export mutation change_code(_: User, class_id: Text) -> After<Lockout, ()> {
  After(Lockout { class_id, new_code: class_code.random(), student_id: none })
}

// This changes the code too, since the student could otherwise join again.
export mutation remove(_: User, class_id: Text, student_id: Text) -> After<Lockout, ()> {
  After(Lockout { class_id, new_code: class_code.random(), student_id })
}

data Lockout { class_id: Text, new_code: Text, student_id: Text? }

Lockout is backend.Change {
  fn save(self, user: User, edit db: State, edit _tx: Tx) {
    var class = access.class(db, access.chef(db, user, @class_id))
    if @student_id is some(id) {
      if not db.seats.has((@class_id, id)) { fail calls.not_found("They've already been removed.") }
      db.seats.remove((@class_id, id))
      db.unlock(@class_id, db.places.get((@class_id, id)))
      db.places.remove((@class_id, id))
    }

    class.code = @new_code
    db.classes.put(@class_id, class)
  }
}
