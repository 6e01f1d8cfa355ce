// The dishes that a chef sets out. They can be added and removed until their tasting closes.
import calls { Edit }
import server/backend { Tx, User }
import ../share/tastes { Taste }
import ./access
import ./facts
import ./state { Dish, State }

pub type Title = state.Title

export mutation add(
  user: User,
  edit db: State,
  edit tx: Tx,
  tasting_id: Text,
  name: Title,
) -> Text {
  if access.tasting_to_run(db, user, tasting_id).stage is :closed {
    fail calls.invalid("This tasting has closed, so dishes can't be added to it.")
  }

  id = tx.new_id()
  db.dishes.insert(id, Dish { tasting_id, name })
  id
}

export mutation rename(user: User, edit db: State, id: Text, name: Edit<Title>) -> Title {
  // Only the class's chef can, and it changes nothing but that dish's name.
  claim if succeeds {
    (old db).dishes.row(id) is some(was)
      and (old db).tastings.row(was.tasting_id) is some(tasting)
      and facts.teaches(old db, user, tasting.class_id)
      and db.dishes.row(id) == Dish { ..was, name: result }
  }

  claim db.dishes.differs_only_at(old db.dishes, id)
  claim identical(db, State { ..old db, dishes: db.dishes })

  var dish = access.dish_to_change(db, user, id)
  dish.name = name.over(dish.name)
  db.dishes.put(id, dish)
  dish.name
}

// Scores are final, so this is the remedy for a dish that the chef got wrong.
export mutation set_counted(user: User, edit db: State, id: Text, is_counted: Bool) {
  dish = access.dish_to_change(db, user, id)
  if db.stage_of_dish(id) != :closed { fail calls.invalid("This tasting hasn't closed yet.") }
  db.dishes.put(id, Dish { ..dish, is_counted })
}

export mutation remove(user: User, edit db: State, id: Text) {
  _ = access.dish_to_change(db, user, id)
  if db.stage_of_dish(id) == :closed {
    fail calls.invalid("This tasting has closed, so its dishes can't be removed.")
  }

  take_away(edit db, id)
}

// Removes a dish and the chef's scores for it. A student's scores are never thrown away.
pub fn take_away(edit db: State, id: Str) {
  if db.student_scores.count_under(id) > 0 {
    fail calls.invalid("A student has already entered scores, which would be lost.")
  }

  for taste in Taste.all { db.chef_scores.remove((id, taste.name)) }
  db.dishes.remove(id)
}
