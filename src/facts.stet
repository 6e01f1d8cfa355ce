// What the claims mean by a saved score, and by who may see one. These read the tables directly, so
// that a mistake in the code's helpers can't get into a claim too. None of them is ever run.
import server/backend { User }
import server/private_rows
import ../share/tastes { Score, Taste }
import ./roles { Role }
import ./state { Stage, State }

// A chef who has been demoted no longer teaches their classes.
pub spec fn teaches(db: State, user: User, class_id: Str) -> Bool {
  user.role >= Role.chef.rank() and db.classes.row(class_id)?.chef_id == user.id
}

pub spec fn takes(db: State, user_id: Str, class_id: Str) -> Bool {
  db.seats.row((class_id, user_id)) is not none
}

// The stage of a dish's tasting, or none if it isn't one of this class's dishes.
pub spec fn stage_in(db: State, class_id: Str, dish_id: Str) -> Stage? {
  dish = try db.dishes.row(dish_id)
  tasting = try db.tastings.row(dish.tasting_id)
  if tasting.class_id == class_id { tasting.stage } else { none }
}

pub spec fn chef_gave(db: State, dish_id: Str, taste: Taste) -> Score? {
  stored = try db.chef_scores.row((dish_id, taste.name))
  stored.read(private_rows.read_as(stored.owner))
}

pub spec fn student_gave(db: State, dish_id: Str, student_id: Str, taste: Taste) -> Score? {
  stored = try db.student_scores.row((dish_id, student_id, taste.name))
  stored.read(private_rows.read_as(student_id))
}
