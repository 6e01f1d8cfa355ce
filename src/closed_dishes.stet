// The dishes of a class's closed tastings, which palates, biggest misses and results all start
// from. An open tasting's are never among them, since they would give away scores that are still
// hidden.
import ../share/tastes { finished, PerTaste, Score }
import ./access { Viewer }
import ./facts
import ./state { State, Title }

// `tasting` is the title of the dish's tasting, and `chef` is the chef's scores.
pub data ClosedDish {
  id: Text,
  name: Title,
  is_counted: Bool,
  tasting_id: Text,
  tasting: Title,
  chef: PerTaste<Score>,
}

// Says that this is a dish of one of the class's closed tastings, as it's saved.
pub spec fn ClosedDish.is_saved(self, db: State, class_id: Str) -> Bool {
  opaque

  facts.is_revealed(db, class_id, @id, @chef)
    and db.dishes.row(@id)?.name == @name
    and db.dishes.row(@id)?.is_counted == @is_counted
    and db.dishes.row(@id)?.tasting_id == @tasting_id
    and db.tastings.row(@tasting_id)?.title == @tasting
}

pub spec fn are_saved(db: State, class_id: Str, dishes: [ClosedDish]) -> Bool {
  opaque

  every dish in dishes { dish.is_saved(db, class_id) }
}

// Says that none of the class's is missing, either.
pub spec fn are_all(db: State, class_id: Str, dishes: [ClosedDish]) -> Bool {
  opaque

  are_saved(db, class_id, dishes) and every id: Text {
    if facts.stage_in(db, class_id, id) == :closed { dishes.any(dish => dish.id == id) }
  }
}

// Gives them in the order that they were set out.
pub fn in_tasting(db: State, viewer: Viewer, tasting_id: Str) -> List<ClosedDish> {
  proved require facts.is_closed(db, viewer.class_id, tasting_id)
  claim are_saved(db, viewer.class_id, result)
  claim every id: Text {
    result.any(dish => dish.id == id) == (db.dishes.row(id)?.tasting_id == tasting_id)
  }

  tasting = db.tastings.get(tasting_id) else panic("a closed tasting is never removed")
  db.dishes_in(tasting_id).map(((id, dish)) => ClosedDish {
    id,
    name: dish.name,
    is_counted: dish.is_counted,
    tasting_id,
    tasting: tasting.title,
    chef: finished(access.chef_card(db, viewer, id)) else panic("a closed tasting is fully scored"),
  })
}

// Starts with the tasting that was added last, since this order breaks the ties among misses.
pub fn in_class(db: State, viewer: Viewer) -> List<ClosedDish> {
  claim are_all(db, viewer.class_id, result)

  by_tasting = newest_first(db, viewer).map(id => in_tasting(db, viewer, id))
  prove every dishes in by_tasting {
    every dish in dishes { dish.is_saved(db, viewer.class_id) }
  }

  by_tasting.flat_map(dishes => dishes)
}

// The ids of the class's closed tastings.
fn newest_first(db: State, viewer: Viewer) -> List<Text> {
  claim every id: Text { result.has(id) == facts.is_closed(db, viewer.class_id, id) }

  access.closed_tastings(db, viewer).map(((id, _)) => id).reversed()
}
