// The sheet on which the chef and the students each score a tasting's dishes.
import calls
import server/backend { User }
import server/private_rows { Private }
import ../share/tastes { Card, Score, Taste }
import ./access { Viewer }
import ./account
import ./facts
import ./state { Stage, State, Title }

pub data SheetDish { key id: Text, name: Title, my_scores: Card }

// How far a student has got, which says nothing of what they've scored.
pub data Progress { key id: Text, name: Text, dishes_tasted: Int }

pub data Sheet {
  id: Text,
  title: Title,
  stage: Stage,
  class_id: Text,
  class_name: Text,
  is_chef: Bool,
  dishes: List<SheetDish>,
  progress: List<Progress>,  // Only the chef gets this.
}

export query sheet(user: User, db: State, tasting_id: Text) -> Sheet {
  (viewer, tasting) = access.tasting(db, user, tasting_id)
  Sheet {
    id: tasting_id,
    title: tasting.title,
    stage: tasting.stage,
    class_id: viewer.class_id,
    class_name: access.class(db, viewer).name,
    is_chef: viewer.is_chef,
    dishes: db.dishes_in(tasting_id)
      .map(((id, dish)) => SheetDish { id, name: dish.name, my_scores: own_card(db, viewer, id) }),
    progress: if viewer.is_chef { progress(db, viewer, tasting_id) } else { [] },
  }
}

fn own_card(db: State, viewer: Viewer, dish_id: Str) -> Card {
  if viewer.is_chef {
    access.chef_card(db, viewer, dish_id)
  } else {
    access.student_card(db, viewer, dish_id, viewer.id)
  }
}

pub fn progress(db: State, chef: Viewer, tasting_id: Str) -> List<Progress> {
  dish_ids = db.dish_ids(tasting_id)
  access.student_ids(db, chef).map(id => Progress {
    id,
    name: account.name_of(db, id),
    dishes_tasted: dish_ids.count(dish_id => db.has_tasted(id, dish_id)),
  })
}

// Each tap is saved by itself, so that nothing is left unsent when the tasting closes.
export mutation set(user: User, edit db: State, dish_id: Text, taste: Taste, score: Score) {
  // The chef can score until the close, and a student while it's open. Either saves what was sent.
  spec tasting = (old db).tasting_of_dish(dish_id)
  spec is_chef = tasting is some(it) and facts.teaches(old db, user, it.class_id)
  spec is_student = tasting is some(it) and facts.takes(old db, user.id, it.class_id)
  claim succeeds
    == if is_chef { tasting?.stage != :closed } else { is_student and tasting?.stage == :open }
  claim if succeeds and is_chef { facts.chef_gave(db, dish_id, taste) == score }
  claim if succeeds and not is_chef { facts.student_gave(db, dish_id, user.id, taste) == score }

  // No other score is touched.
  claim every id: Text, other: Taste {
    (id == dish_id and other == taste) or has_same_scores(old db, db, id, other)
  }

  viewer = scorer(db, user, dish_id)
  if viewer.is_chef {
    db.chef_scores.put((dish_id, taste.name), Private(user.id, score))
  } else {
    db.student_scores.put((dish_id, user.id, taste.name), Private(user.id, score))
  }
}

// For a dish that was scored by mistake.
export mutation clear(user: User, edit db: State, dish_id: Text) {
  // This clears all three of the caller's scores for the dish, and no other dish's.
  spec is_chef =
    (old db).tasting_of_dish(dish_id) is some(it) and facts.teaches(old db, user, it.class_id)
  claim if succeeds {
    every taste: Taste {
      if is_chef {
        facts.chef_gave(db, dish_id, taste) is none
      } else {
        facts.student_gave(db, dish_id, user.id, taste) is none
      }
    }
  }

  claim every id: Text, taste: Taste { id == dish_id or has_same_scores(old db, db, id, taste) }

  viewer = scorer(db, user, dish_id)
  for taste in Taste.all {
    if viewer.is_chef {
      db.chef_scores.remove((dish_id, taste.name))
    } else {
      db.student_scores.remove((dish_id, user.id, taste.name))
    }
  }
}

// Says that nobody's score for this taste of this dish has changed.
spec fn has_same_scores(before: State, after: State, dish_id: Str, taste: Taste) -> Bool {
  facts.chef_gave(after, dish_id, taste) == facts.chef_gave(before, dish_id, taste)
    and every student_id: Text {
      facts.student_gave(after, dish_id, student_id, taste)
        == facts.student_gave(before, dish_id, student_id, taste)
    }
}

fn scorer(db: State, user: User, dish_id: Str) -> Viewer {
  (viewer, tasting) = access.tasting_of_dish(db, user, dish_id)
  if tasting.stage is :closed {
    fail calls.invalid("This tasting has closed, so its scores can't be changed.")
  }

  viewer
}
