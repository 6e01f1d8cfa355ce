// Who may see and do what. Queries and mutations get their rows from these functions, and don't
// test the user themselves.
import calls { CallError }
import server/backend { User }
import ./roles { Role }
import ./state { Class, Dish, State, Tasting }

// Someone who is in a class. Only this module can make one, so no export can skip the check.
pub check Viewer { pub readonly id: Text, pub readonly class_id: Text, pub readonly is_chef: Bool }

// A stranger is told what they'd be told if there were no such class.
pub fn viewer(db: State, user: User, class_id: Str) -> Viewer {
  claim if succeeds {
    result.id == user.id
      and result.class_id == class_id
      and if result.is_chef {
        db.is_chef_of(class_id, user.id)
      } else {
        db.seats.has((class_id, user.id))
      }
  }

  is_chef = can_teach(user) and db.is_chef_of(class_id, user.id)
  if not is_chef and not db.seats.has((class_id, user.id)) { fail not_yours() }

  Viewer { id: user.id, class_id, is_chef }
}

pub fn chef(db: State, user: User, class_id: Str) -> Viewer {
  found = viewer(db, user, class_id)
  found.check_is_chef()
  found
}

fn Viewer.check_is_chef(self) {
  if not @is_chef { fail calls.forbidden("That's only for the class's chef.") }
}

fn not_yours() -> CallError {
  calls.not_found("That isn't in any of your classes. It may have been removed.")
}

fn can_teach(user: User) -> Bool { user.role >= Role.chef.rank() }

// ## Classes

pub fn class(db: State, viewer: Viewer) -> Class {
  db.classes.get(viewer.class_id) else panic("a class is never removed")
}

// The ids of the classes that the user teaches or takes.
pub fn class_ids(db: State, user: User) -> List<Text> {
  taken = db.seats.all_with_key(it => it.student, user.id).keys().map(key => key.0)
  if not can_teach(user) { return taken }
  taken + db.classes.all_with_key(it => it.chef, user.id).keys()
}

// Whoever has a class's code may see its name, and join it.
pub fn class_with_code(db: State, code: Str) -> (Text, Class) {
  db.classes.find(it => it.code, code)
    else fail calls.invalid("No class has that code. Check it with your chef.", field: "code")
}

pub fn class_to_join(db: State, user: User, code: Str) -> Text {
  (id, _) = class_with_code(db, code)
  if db.is_chef_of(id, user.id) {
    fail calls.invalid("You're this class's chef, so you can't join it as a student.")
  }

  id
}

// The ids of the students who are in the class now.
pub fn student_ids(db: State, viewer: Viewer) -> List<Text> {
  db.seats.all().under(viewer.class_id).keys().map(key => key.1)
}

// ## Tastings

fn Viewer.may_see(self, tasting: Tasting) -> Bool { @is_chef or tasting.stage != :preparing }

// Gives the class's tastings by id, oldest first.
pub fn tastings(db: State, viewer: Viewer) -> List<(Text, Tasting)> {
  all = db.tastings.all_with_key(it => it.class, viewer.class_id).to_list()
  all.filter(((_, tasting)) => viewer.may_see(tasting))
}

pub fn tasting(db: State, user: User, id: Str) -> (Viewer, Tasting) {
  found = db.tastings.get(id) else fail not_yours()
  member = viewer(db, user, found.class_id)
  if not member.may_see(found) { fail not_yours() }
  (member, found)
}

pub fn tasting_to_run(db: State, user: User, id: Str) -> Tasting {
  (member, found) = tasting(db, user, id)
  member.check_is_chef()
  found
}

pub fn dish_to_change(db: State, user: User, id: Str) -> Dish {
  dish = db.dishes.get(id) else fail not_yours()
  _ = tasting_to_run(db, user, dish.tasting_id)
  dish
}
