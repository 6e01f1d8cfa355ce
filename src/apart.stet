// Students whom their chef keeps apart. No student is ever told.
import calls
import server/backend { User }
import ./access
import ./account
import ./facts
import ./state { KeptApart, State }

pub data Classmate { key id: Text, name: Text, is_kept_apart: Bool, is_removed: Bool }

// Gives the rest of the class by name, with anyone who was removed while they were kept apart.
export query classmates(
  user: User,
  db: State,
  class_id: Text,
  student_id: Text,
) -> List<Classmate> {
  claim if succeeds { facts.teaches(db, user, class_id) }

  chef = access.chef(db, user, class_id)
  access.check_is_student(db, chef, student_id)
  (seated, apart) = (access.student_ids(db, chef), db.kept_apart_in(class_id))
  ids = others_than(student_id, seated, apart)
  by_name(student_id, ids.map(id => (id, account.name_of(db, id))), seated, apart)
}

fn others_than(student_id: Str, seated: [Text], apart: KeptApart) -> List<Text> {
  kept_from = apart.pairs
    .filter(((one, other)) => one == student_id or other == student_id)
    .map(((one, other)) => if one == student_id { other } else { one })
  seated.filter(id => id != student_id) + kept_from.filter(id => not seated.has(id))
}

fn by_name(
  student_id: Str,
  named: [(Text, Text)],
  seated: [Text],
  apart: KeptApart,
) -> List<Classmate> {
  others = named.map(((id, name)) => Classmate {
    id,
    name,
    is_kept_apart: apart.has(student_id, id),
    is_removed: not seated.has(id),
  })

  others.sorted_by(it => it.name.lower_ascii())
}

export mutation keep(user: User, edit db: State, class_id: Text, one_id: Text, other_id: Text) {
  claim succeeds
    == (facts.teaches(old db, user, class_id)
      and one_id != other_id
      and facts.takes(old db, one_id, class_id)
      and facts.takes(old db, other_id, class_id))
  claim if succeeds { facts.are_kept_apart(db, class_id, one_id, other_id) }
  claim every a: Text {
    every b: Text {
      if (a, b) != (one_id, other_id) and (b, a) != (one_id, other_id) {
        facts.are_kept_apart(db, class_id, a, b) == facts.are_kept_apart(old db, class_id, a, b)
      }
    }
  }

  chef = access.chef(db, user, class_id)
  if one_id == other_id {
    fail calls.invalid("A student can't be kept apart from themselves.")
  }

  access.check_is_student(db, chef, one_id)
  access.check_is_student(db, chef, other_id)
  var apart = db.kept_apart_in(class_id)
  if apart.has(one_id, other_id) { return }
  apart.pairs.push((one_id, other_id))
  db.kept_apart.put(class_id, apart)
}

// This works even if one of them has been removed.
export mutation undo(user: User, edit db: State, class_id: Text, one_id: Text, other_id: Text) {
  claim succeeds == facts.teaches(old db, user, class_id)
  claim if succeeds { not facts.are_kept_apart(db, class_id, one_id, other_id) }
  claim every a: Text {
    every b: Text {
      if (a, b) != (one_id, other_id) and (b, a) != (one_id, other_id) {
        facts.are_kept_apart(db, class_id, a, b) == facts.are_kept_apart(old db, class_id, a, b)
      }
    }
  }

  _ = access.chef(db, user, class_id)
  var apart = db.kept_apart_in(class_id)
  apart.pairs.retain(pair => pair != (one_id, other_id) and pair != (other_id, one_id))
  db.kept_apart.put(class_id, apart)
}
