// What a class's closed tastings say about each student.
import fields
import server/backend { User }
import ../share/lean { Leans }
import ../share/tastes { finished, PerTaste, Score }
import ./access { Viewer }
import ./account
import ./misses { Palate }
import ./state { State }

// A dish of a closed tasting, with the chef's scores.
pub data Benchmark { id: Text, name: Text, is_counted: Bool, chef: PerTaste<Score> }

pub fn benchmarks_in(db: State, viewer: Viewer, tasting_id: Str) -> List<Benchmark> {
  db.dishes_in(tasting_id).map(((id, dish)) => Benchmark {
    id,
    name: dish.name,
    is_counted: dish.is_counted,
    chef: finished(access.chef_card(db, viewer, id)) else panic("a closed tasting is fully scored"),
  })
}

pub fn benchmarks(db: State, viewer: Viewer) -> List<Benchmark> {
  access.closed_tastings(db, viewer).flat_map(((id, _)) => benchmarks_in(db, viewer, id))
}

pub fn palate_of(db: State, viewer: Viewer, student_id: Str, dishes: [Benchmark]) -> Palate {
  var found = Palate {}
  for dish in dishes {
    if not dish.is_counted { continue }
    scores = finished(access.student_card(db, viewer, dish.id, student_id)) else continue
    found.misses[dish.id] = misses.between(scores, dish.chef)
  }

  found
}

// `leans` is none if there are no dishes to go by.
pub data Reading { key id: Text, name: Text, dish_count: Int, leans: Leans? }

pub Reading is fields.Fields

fn Reading.new(id: Str, name: Str, palate: Palate) -> Reading {
  Reading { id, name, dish_count: palate.misses.size, leans: palate.leans() }
}

pub fn reading_of(db: State, viewer: Viewer, student_id: Str, dishes: [Benchmark]) -> Reading {
  Reading(student_id, account.name_of(db, student_id), palate_of(db, viewer, student_id, dishes))
}

export query of_class(user: User, db: State, class_id: Text) -> List<Reading> {
  chef = access.chef(db, user, class_id)
  dishes = benchmarks(db, chef)
  access.student_ids(db, chef).map(id => reading_of(db, chef, id, dishes))
}

// `by_tasting` has the tastings that the student took part in, oldest first.
pub data Profile { overall: Reading, by_tasting: List<Reading> }

// With no `student_id`, this gives the user's own.
export query profile(user: User, db: State, class_id: Text, student_id: Text?) -> Profile {
  id = student_id else user.id
  viewer = access.viewer_of_student(db, user, class_id, id)
  by_tasting = access.closed_tastings(db, viewer).map(((tasting_id, tasting)) => {
    dishes = benchmarks_in(db, viewer, tasting_id)
    Reading(tasting_id, tasting.title, palate_of(db, viewer, id, dishes))
  })

  Profile {
    overall: reading_of(db, viewer, id, benchmarks(db, viewer)),
    by_tasting: by_tasting.filter(reading => reading.dish_count > 0),
  }
}
