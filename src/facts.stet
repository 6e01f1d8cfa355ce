// What the claims mean by a saved score, and by who may see one. These read the tables directly, so
// that a mistake in the code's helpers can't get into a claim too. None of them is ever run.
import server/backend { User }
import server/private_rows
import ../share/tastes { PerTaste, Score, Taste }
import ./comparison
import ./roles { Role }
import ./state { Stage, State, Station }
import ./palates { Palate, ScoreError }

// A chef who has been demoted no longer teaches their classes.
pub spec fn teaches(db: State, user: User, class_id: Str) -> Bool {
  user.role >= Role.chef.rank() and db.classes.row(class_id)?.chef_id == user.id
}

pub spec fn takes(db: State, user_id: Str, class_id: Str) -> Bool {
  db.seats.row((class_id, user_id)) is not none
}

pub spec fn is_closed(db: State, class_id: Str, tasting_id: Str) -> Bool {
  db.tastings.row(tasting_id) is some(tasting)
    and tasting.class_id == class_id
    and tasting.stage == :closed
}

// The stage of a dish's tasting, or none if it isn't one of this class's dishes.
pub spec fn stage_in(db: State, class_id: Str, dish_id: Str) -> Stage? {
  dish = try db.dishes.row(dish_id)
  tasting = try db.tastings.row(dish.tasting_id)
  if tasting.class_id == class_id { tasting.stage } else { none }
}

pub spec fn chef_gave(db: State, dish_id: Str, taste: Taste) -> Score? {
  stored = try db.chef_scores.row((dish_id, taste.name))
  stored.read(private_rows.read_as(stored.owner))
}

pub spec fn student_gave(db: State, dish_id: Str, student_id: Str, taste: Taste) -> Score? {
  stored = try db.student_scores.row((dish_id, student_id, taste.name))
  stored.read(private_rows.read_as(student_id))
}

// Says that a dish is in one of the class's closed tastings, and that the chef gave it these
// scores.
pub spec fn is_revealed(db: State, class_id: Str, dish_id: Str, chef: PerTaste<Score>) -> Bool {
  stage_in(db, class_id, dish_id) == :closed
    and every taste: Taste { chef_gave(db, dish_id, taste) == chef.at(taste) }
}

// Says that a dish counts toward a student's palate.
pub spec fn counts_for(db: State, class_id: Str, student_id: Str, dish_id: Str) -> Bool {
  stage_in(db, class_id, dish_id) == :closed
    and db.dishes.row(dish_id)?.is_counted == true
    and every taste: Taste { student_gave(db, dish_id, student_id, taste) is not none }
}

// Says that each error is the student's saved score for a dish, less the chef's.
pub spec fn are_errors_on(
  db: State,
  student_id: Str,
  dish_id: Str,
  errors: PerTaste<ScoreError>,
) -> Bool {
  every taste: Taste {
    student_gave(db, dish_id, student_id, taste) is some(given)
      and chef_gave(db, dish_id, taste) is some(right)
      and errors.at(taste) == given - right
  }
}

// Says that a palate has the student's errors on all of the dishes that count, and on no others.
pub spec fn is_palate_of(db: State, class_id: Str, student_id: Str, palate: Palate) -> Bool {
  opaque

  (every dish_id: Text {
    palate.errors.has(dish_id) == counts_for(db, class_id, student_id, dish_id)
  }) and every dish_id, errors in palate.errors { are_errors_on(db, student_id, dish_id, errors) }
}

// The student's score for one taste less the chef's, if that's a miss to list in this class.
pub spec fn missed_by(
  db: State,
  class_id: Str,
  student_id: Str,
  dish_id: Str,
  taste: Taste,
) -> Int? {
  if stage_in(db, class_id, dish_id) != :closed { return none }
  if db.dishes.row(dish_id)?.is_counted != true { return none }
  given = try student_gave(db, dish_id, student_id, taste)
  right = try chef_gave(db, dish_id, taste)
  if (given - right).abs() >= 2 { given - right } else { none }
}

// Says that a station's figures are right for its cooks' palates. Someone who's alone has none.
pub spec fn has_right_figures(db: State, class_id: Str, station: Station) -> Bool {
  opaque

  if station.cook_ids.size < 2 { return station.comparison is none }
  any partners: List<Palate> {
    partners.size == station.cook_ids.size
      and (every i, id in station.cook_ids { is_palate_of(db, class_id, id, partners[i]) })
      and comparison.is_comparison_of(partners, station.comparison)
  }
}

// Says that the chef has put a student of this class at the station with this number.
pub spec fn is_placed_at(db: State, class_id: Str, student_id: Str, number: Int) -> Bool {
  takes(db, student_id, class_id)
    and db.places.row((class_id, student_id)) is some(:station(at))
    and at == number
}

// Says that each station has just the students whom the chef put there, with the right figures.
pub spec fn follow_plan(db: State, class_id: Str, stations: [Station]) -> Bool {
  opaque

  every station in stations {
    has_right_figures(db, class_id, station) and every id: Text {
      station.cook_ids.has(id) == is_placed_at(db, class_id, id, station.number)
    }
  }
}

// The station that was published for a student in this class.
pub spec fn published_for(db: State, class_id: Str, student_id: Str) -> Station? {
  (try db.lineups.row(class_id)).stations.first_where(station => station.cook_ids.has(student_id))
}

pub spec fn round_count(db: State, class_id: Str) -> Int { db.rounds.count_in(:under(class_id)) }

// When one of this class's rounds was finished, and the student's station in it.
pub spec fn recorded_for(
  db: State,
  class_id: Str,
  number: Int,
  student_id: Str,
) -> (Moment, Station)? {
  round = try db.rounds.row((class_id, number))
  (round.finished_at, try round.stations.first_where(station => station.cook_ids.has(student_id)))
}

pub spec fn are_kept_apart(db: State, class_id: Str, one_id: Str, other_id: Str) -> Bool {
  db.kept_apart.row(class_id) is some(apart)
    and (apart.pairs.has((one_id, other_id)) or apart.pairs.has((other_id, one_id)))
}

// Says that no two of these cooks are kept apart.
pub spec fn may_cook_together(db: State, class_id: Str, cook_ids: [Text]) -> Bool {
  every one in cook_ids {
    every other in cook_ids { not are_kept_apart(db, class_id, one, other) }
  }
}
