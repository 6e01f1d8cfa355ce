// Who may see and do what. Queries and mutations get their rows from these functions, and don't
// test the user themselves.
import calls { CallError }
import server/backend { User }
import server/private_rows
import ../share/tastes { Card, per_taste, Score, Taste }
import ./facts
import ./roles { Role }
import ./state { Class, Dish, State, Station, Tasting }

// Someone who is in a class. Only this module can make one, so no export can skip the check.
pub check Viewer { pub readonly id: Text, pub readonly class_id: Text, pub readonly is_chef: Bool }

// A stranger is told what they'd be told if there were no such class.
pub fn viewer(db: State, user: User, class_id: Str) -> Viewer {
  claim succeeds == (facts.teaches(db, user, class_id) or facts.takes(db, user.id, class_id))
  claim if succeeds {
    result.id == user.id
      and result.class_id == class_id
      and result.is_chef == facts.teaches(db, user, class_id)
  }

  is_chef = can_teach(user) and db.is_chef_of(class_id, user.id)
  if not is_chef and not db.seats.has((class_id, user.id)) { fail not_yours() }

  Viewer { id: user.id, class_id, is_chef }
}

pub fn chef(db: State, user: User, class_id: Str) -> Viewer {
  claim succeeds == facts.teaches(db, user, class_id)
  claim if succeeds {
    result.id == user.id and result.class_id == class_id and result.is_chef
  }

  found = viewer(db, user, class_id)
  found.check_is_chef()
  found
}

// A student's results are for them and their chef.
pub fn viewer_of_student(db: State, user: User, class_id: Str, student_id: Str) -> Viewer {
  claim succeeds
    == (facts.takes(db, student_id, class_id)
      and (student_id == user.id or facts.teaches(db, user, class_id)))

  found = viewer(db, user, class_id)
  if student_id != user.id { found.check_is_chef() }
  check_is_student(db, found, student_id)
  found
}

// Refuses a student's id that was sent with a call, unless they're in the viewer's class now.
pub fn check_is_student(db: State, viewer: Viewer, student_id: Str) {
  claim succeeds == facts.takes(db, student_id, viewer.class_id)

  if not db.seats.has((viewer.class_id, student_id)) {
    fail calls.not_found("They aren't in this class.")
  }
}

fn Viewer.check_is_chef(self) {
  if not @is_chef { fail calls.forbidden("That's only for the class's chef.") }
}

fn not_yours() -> CallError {
  calls.not_found("That isn't in any of your classes. It may have been removed.")
}

fn can_teach(user: User) -> Bool { user.role >= Role.chef.rank() }

// ## Classes

pub fn class(db: State, viewer: Viewer) -> Class {
  db.classes.get(viewer.class_id) else panic("a class is never removed")
}

// The ids of the classes that the user teaches or takes.
pub fn class_ids(db: State, user: User) -> List<Text> {
  taken = db.seats.all_with_key(it => it.student, user.id).keys().map(key => key.0)
  if not can_teach(user) { return taken }
  taken + db.classes.all_with_key(it => it.chef, user.id).keys()
}

// Whoever has a class's code may see its name, and join it.
pub fn class_with_code(db: State, code: Str) -> (Text, Class) {
  db.classes.find(it => it.code, code)
    else fail calls.invalid("No class has that code. Check it with your chef.", field: "code")
}

pub fn class_to_join(db: State, user: User, code: Str) -> Text {
  (id, _) = class_with_code(db, code)
  if db.is_chef_of(id, user.id) {
    fail calls.invalid("You're this class's chef, so you can't join it as a student.")
  }

  id
}

// The ids of the students who are in the class now.
pub fn student_ids(db: State, viewer: Viewer) -> List<Text> {
  claim every id: Text { result.has(id) == facts.takes(db, id, viewer.class_id) }

  db.seats.all().under(viewer.class_id).keys().map(key => key.1)
}

pub fn students_with_results(db: State, viewer: Viewer) -> List<Text> {
  if viewer.is_chef { student_ids(db, viewer) } else { [viewer.id] }
}

// ## Tastings

fn Viewer.may_see(self, tasting: Tasting) -> Bool { @is_chef or tasting.stage != :preparing }

// Gives the class's tastings by id, oldest first.
pub fn tastings(db: State, viewer: Viewer) -> List<(Text, Tasting)> {
  claim every (id, listed) in result {
    db.tastings.row(id) == listed
      and listed.class_id == viewer.class_id
      and (viewer.is_chef or listed.stage != :preparing)
  }

  all = db.tastings.all_with_key(it => it.class, viewer.class_id).to_list()
  all.filter(((_, tasting)) => viewer.may_see(tasting))
}

pub fn closed_tastings(db: State, viewer: Viewer) -> List<(Text, Tasting)> {
  claim every (id, _) in result { facts.is_closed(db, viewer.class_id, id) }
  claim every id: Text {
    if facts.is_closed(db, viewer.class_id, id) { result.any(it => it.0 == id) }
  }

  tastings(db, viewer).filter(((_, tasting)) => tasting.stage is :closed)
}

pub fn tasting(db: State, user: User, id: Str) -> (Viewer, Tasting) {
  // A tasting is for its chef, and for the class's students once it has opened.
  claim succeeds
    == (db.tastings.row(id) is some(saved)
      and (facts.teaches(db, user, saved.class_id)
        or (facts.takes(db, user.id, saved.class_id) and saved.stage != :preparing)))

  found = db.tastings.get(id) else fail not_yours()
  member = viewer(db, user, found.class_id)
  if not member.may_see(found) { fail not_yours() }
  (member, found)
}

pub fn tasting_to_run(db: State, user: User, id: Str) -> Tasting {
  (member, found) = tasting(db, user, id)
  member.check_is_chef()
  found
}

pub fn tasting_of_dish(db: State, user: User, dish_id: Str) -> (Viewer, Tasting) {
  dish = db.dishes.get(dish_id) else fail not_yours()
  tasting(db, user, dish.tasting_id)
}

pub fn dish_to_change(db: State, user: User, id: Str) -> Dish {
  dish = db.dishes.get(id) else fail not_yours()
  _ = tasting_to_run(db, user, dish.tasting_id)
  dish
}

// ## Scores
// A score that the viewer may not see looks the same as one that hasn't been given.

pub fn chef_card(db: State, viewer: Viewer, dish_id: Str) -> Card {
  per_taste(taste => chef_score(db, viewer, dish_id, taste))
}

pub fn student_card(db: State, viewer: Viewer, dish_id: Str, student_id: Str) -> Card {
  per_taste(taste => student_score(db, viewer, dish_id, student_id, taste))
}

pub fn chef_score(db: State, viewer: Viewer, dish_id: Str, taste: Taste) -> Score? {
  // The class's chef gets the saved score, and so do its students once the tasting has closed.
  // Nobody else gets any.
  spec stage = facts.stage_in(db, viewer.class_id, dish_id)
  spec may_see = stage == :closed or (viewer.is_chef and stage is not none)
  claim result == if may_see { facts.chef_gave(db, dish_id, taste) } else { none }

  found = try db.tasting_of_dish(dish_id)
  if found.class_id != viewer.class_id { return none }
  if not viewer.is_chef and found.stage != :closed { return none }
  stored = try db.chef_scores.get((dish_id, taste.name))
  stored.read(private_rows.read_as(stored.owner))
}

pub fn student_score(
  db: State,
  viewer: Viewer,
  dish_id: Str,
  student_id: Str,
  taste: Taste,
) -> Score? {
  // The student gets their saved score, and so does their chef once the tasting has closed. Nobody
  // else gets any.
  spec stage = facts.stage_in(db, viewer.class_id, dish_id)
  spec may_see =
    (viewer.id == student_id and stage is not none) or (viewer.is_chef and stage == :closed)
  claim result == if may_see { facts.student_gave(db, dish_id, student_id, taste) } else { none }

  found = try db.tasting_of_dish(dish_id)
  if found.class_id != viewer.class_id { return none }
  if student_id != viewer.id and not (viewer.is_chef and found.stage is :closed) { return none }
  stored = try db.student_scores.get((dish_id, student_id, taste.name))
  stored.read(private_rows.read_as(student_id))
}

// ## Pairs

// Gives the viewer's published station, and their position among its cooks.
pub fn own_station(db: State, viewer: Viewer) -> (Station, Int)? {
  claim identical(result?.0, facts.published_for(db, viewer.class_id, viewer.id))
  claim if result is some((station, me)) { station.cook_ids.find(viewer.id) == me }

  lineup = try db.lineups.get(viewer.class_id)
  for station in lineup.stations {
    if station.cook_ids.find(viewer.id) is some(me) { return (copy station, me) }
  }

  none
}

// Gives an item for each round, from the first. It's the round's time and the viewer's station, or
// none if they didn't cook in it.
pub fn own_past_stations(db: State, viewer: Viewer) -> List<(Moment, Station)?> {
  claim result.size == db.round_count(viewer.class_id)
  claim every i, own in result {
    identical(own, facts.recorded_for(db, viewer.class_id, i + 1, viewer.id))
  }

  db.rounds_of(viewer.class_id).map(round => {
    station = try round.stations.first_where(it => it.cook_ids.has(viewer.id))
    some((round.finished_at, copy station))
  })
}
