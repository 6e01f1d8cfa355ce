// A closed tasting, with the chef's scores revealed.
import calls
import server/backend { User }
import ../share/tastes { finished, PerTaste, Score, Taste }
import ./access { Viewer }
import ./account
import ./closed_dishes { ClosedDish }
import ./facts
import ./palates { StudentReading }
import ./state { State, Title }

pub data Taster { key id: Text, name: Text, scores: PerTaste<Score> }

pub data DishResult {
  key id: Text,
  name: Title,
  is_counted: Bool,
  chef: PerTaste<Score>,
  tasters: List<Taster>,
}

// The chef gets every student's scores and leans, and a student gets their own.
pub data Results { dishes: List<DishResult>, readings: List<StudentReading> }

export query of_tasting(user: User, db: State, tasting_id: Text) -> Results {
  // Everyone in the class gets the results once it has closed, with the chef's scores for each
  // dish.
  claim succeeds
    == (db.tastings.row(tasting_id) is some(saved)
      and saved.stage == :closed
      and (facts.teaches(db, user, saved.class_id) or facts.takes(db, user.id, saved.class_id)))
  claim if succeeds {
    every dish in result.dishes {
      db.dishes.row(dish.id)?.tasting_id == tasting_id
        and every taste: Taste { facts.chef_gave(db, dish.id, taste) == dish.chef.at(taste) }
    }
  }

  claim if succeeds {
    every dish in result.dishes { has_saved_scores(db, dish) }
  }

  (viewer, tasting) = access.tasting(db, user, tasting_id)
  if tasting.stage != :closed {
    fail calls.forbidden("The results come when the tasting closes.")
  }

  dishes = closed_dishes.in_tasting(db, viewer, tasting_id)
  student_ids = access.students_with_results(db, viewer)
  Results {
    dishes: dishes.map(dish => dish_result(db, viewer, dish, student_ids)),
    readings: readings_in(db, viewer, tasting_id),
  }
}

pub fn readings_in(db: State, viewer: Viewer, tasting_id: Str) -> List<StudentReading> {
  proved require facts.is_closed(db, viewer.class_id, tasting_id)

  dishes = closed_dishes.in_tasting(db, viewer, tasting_id)
  access.students_with_results(db, viewer).map(id => palates.reading_of(db, viewer, id, dishes))
}

spec fn has_saved_scores(db: State, dish: DishResult) -> Bool {
  every taster in dish.tasters {
    every taste: Taste {
      facts.student_gave(db, dish.id, taster.id, taste) == taster.scores.at(taste)
    }
  }
}

pub fn dish_result(db: State, viewer: Viewer, dish: ClosedDish, student_ids: [Text]) -> DishResult {
  claim result.id == dish.id and result.chef == dish.chef
  claim has_saved_scores(db, result)

  tasters = student_ids.map(id => {
    scores = try finished(access.student_card(db, viewer, dish.id, id))
    some(Taster { id, name: account.name_of(db, id), scores })
  })

  DishResult {
    id: dish.id,
    name: dish.name,
    is_counted: dish.is_counted,
    chef: dish.chef,
    tasters: tasters.filter_map(it => it),
  }
}
