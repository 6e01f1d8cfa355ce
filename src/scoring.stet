// The sheet on which the chef and the students each score a tasting's dishes.
import server/backend { User }
import ./access
import ./state { Stage, State, Title }

pub data SheetDish { key id: Text, name: Title }

pub data Sheet {
  id: Text,
  title: Title,
  stage: Stage,
  class_id: Text,
  class_name: Text,
  is_chef: Bool,
  dishes: List<SheetDish>,
}

export query sheet(user: User, db: State, tasting_id: Text) -> Sheet {
  (viewer, tasting) = access.tasting(db, user, tasting_id)
  Sheet {
    id: tasting_id,
    title: tasting.title,
    stage: tasting.stage,
    class_id: viewer.class_id,
    class_name: access.class(db, viewer).name,
    is_chef: viewer.is_chef,
    dishes: db.dishes_in(tasting_id).map(((id, dish)) => SheetDish { id, name: dish.name }),
  }
}
