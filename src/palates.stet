// What a class's closed tastings say about each student.
import fields
import server/backend { User }
import ../share/lean { average, is_average, Leans }
import ../share/tastes { Card, finished, per_taste, PerTaste, Score, Taste }
import ./access { Viewer }
import ./account
import ./biggest_misses { BiggestMisses }
import ./closed_dishes { ClosedDish }
import ./facts
import ./state { State }

// ## One student's errors, and the leans that follow from them

// A student's score less the chef's, which may be 0. Only one of 2 or more either way is a miss.
pub type ScoreError = Int where -8 <= it <= 8

// `errors` is by dish id, and has just the dishes that the student tasted.
pub data Palate { errors: Map<Text, PerTaste<ScoreError>> = Map() }

pub fn errors_between(student: PerTaste<Score>, chef: PerTaste<Score>) -> PerTaste<ScoreError> {
  claim every taste: Taste { result.at(taste) == student.at(taste) - chef.at(taste) }

  PerTaste {
    salt: student.salt - chef.salt,
    sour: student.sour - chef.sour,
    sweet: student.sweet - chef.sweet,
  }
}

pub fn Palate.has_tasted(self, dish_id: Str) -> Bool { @errors.has(dish_id) }

pub fn Palate.error(self, dish_id: Str, taste: Taste) -> ScoreError {
  claim @errors.get(dish_id) is some(on_dish) and result == on_dish.at(taste)

  (@errors.get(dish_id) else panic("only dishes that were tasted are compared")).at(taste)
}

// What the claims mean by a student's error in one taste over some dishes.
pub spec fn Palate.error_on(self, dish_ids: [Text], taste: Taste) -> Int {
  claim result.abs() <= 8 * dish_ids.size

  dish_ids.sum(id => if @errors.get(id) is some(on_dish) { on_dish.at(taste) } else { 0 })
}

// Says that each lean is the student's average error in that taste, over just these dishes.
pub spec fn Palate.has_leans(self, dish_ids: [Text], leans: Leans) -> Bool {
  every taste: Taste {
    is_average(leans.at(taste), @error_on(dish_ids, taste), dish_ids.size)
  }
}

pub fn Palate.total(self, dish_ids: [Text], taste: Taste) -> Int {
  claim result == @error_on(dish_ids, taste)

  dish_ids.sum(id => Int(@error(id, taste)))
}

pub fn Palate.leans_on(self, dish_ids: [Text]) -> Leans {
  require not dish_ids.is_empty()
  claim @has_leans(dish_ids, result)

  per_taste(taste => average(@total(dish_ids, taste), dish_ids.size))
}

// Returns none if they haven't tasted anything.
pub fn Palate.leans(self) -> Leans? {
  claim (result is none) == @errors.is_empty()
  claim if result is some(leans) { @has_leans(@errors.keys(), leans) }

  if @errors.size == 0 { none } else { @leans_on(@errors.keys()) }
}

// ## Palates from the saved scores

pub fn palate_of(db: State, viewer: Viewer, student_id: Str, dishes: [ClosedDish]) -> Palate {
  proved require closed_dishes.are_saved(db, viewer.class_id, dishes)
  proved require viewer.is_chef or viewer.id == student_id
  claim every id: Text {
    result.errors.has(id)
      == (dishes.any(dish => dish.id == id)
        and facts.counts_for(db, viewer.class_id, student_id, id))
  }

  claim every id, on_dish in result.errors { facts.are_errors_on(db, student_id, id, on_dish) }
  claim if closed_dishes.are_all(db, viewer.class_id, dishes) {
    facts.is_palate_of(db, viewer.class_id, student_id, result)
  }

  cards = dishes.map(dish => access.student_card(db, viewer, dish.id, student_id))
  palate_from(dishes, cards)
}

// Takes a student's card for each dish.
fn palate_from(dishes: [ClosedDish], cards: [Card]) -> Palate {
  require cards.size == dishes.size
  claim every id: Text {
    result.errors.has(id) == any i, dish in dishes {
      dish.id == id and dish.is_counted and finished(cards[i]) is not none
    }
  }

  claim every id, on_dish in result.errors {
    any i, dish in dishes {
      dish.id == id
        and finished(cards[i]) is some(scores)
        and on_dish == errors_between(scores, dish.chef)
    }
  }

  var found = Palate {}
  for i, dish in dishes {
    if not dish.is_counted { continue }
    scores = finished(cards[i]) else continue
    found.errors[dish.id] = errors_between(scores, dish.chef)
  }

  found
}

// ## What people are shown

// Says that a count of dishes and some leans are this palate's. With no dishes there are no leans.
spec fn Palate.is_shown_as(self, dish_count: Int, leans: Leans?) -> Bool {
  dish_count == @errors.size and match leans {
    some(known) => dish_count > 0 and @has_leans(@errors.keys(), known)
    none => dish_count == 0
  }
}

// A student, and their leans over one tasting or over all of them.
pub data StudentReading { key id: Text, name: Text, dish_count: Int, leans: Leans? }

pub StudentReading is fields.Fields

// Says that this is what the saved scores say of the student, over all of the class's tastings.
spec fn StudentReading.is_overall(self, db: State, class_id: Str, student_id: Str) -> Bool {
  opaque

  @id == student_id and any palate: Palate {
    facts.is_palate_of(db, class_id, student_id, palate) and palate.is_shown_as(@dish_count, @leans)
  }
}

fn StudentReading.new(id: Str, name: Str, palate: Palate) -> StudentReading {
  claim result.id == id and palate.is_shown_as(result.dish_count, result.leans)

  StudentReading { id, name, dish_count: palate.errors.size, leans: palate.leans() }
}

pub fn reading_of(
  db: State,
  viewer: Viewer,
  student_id: Str,
  dishes: [ClosedDish],
) -> StudentReading {
  proved require closed_dishes.are_saved(db, viewer.class_id, dishes)
  proved require viewer.is_chef or viewer.id == student_id
  claim result.id == student_id
  claim if closed_dishes.are_all(db, viewer.class_id, dishes) {
    result.is_overall(db, viewer.class_id, student_id)
  }

  StudentReading(
    student_id,
    account.name_of(db, student_id),
    palate_of(db, viewer, student_id, dishes),
  )
}

spec fn lists_the_class(db: State, class_id: Str, listed: [StudentReading]) -> Bool {
  every id: Text {
    listed.any(reading => reading.id == id) == facts.takes(db, id, class_id)
  }
}

export query of_class(user: User, db: State, class_id: Text) -> List<StudentReading> {
  claim succeeds == facts.teaches(db, user, class_id)
  claim if succeeds {
    every reading in result { reading.is_overall(db, class_id, reading.id) }
  }

  claim if succeeds { lists_the_class(db, class_id, result) }

  readings(db, access.chef(db, user, class_id))
}

pub fn readings(db: State, chef: Viewer) -> List<StudentReading> {
  proved require chef.is_chef
  claim every reading in result { reading.is_overall(db, chef.class_id, reading.id) }
  claim lists_the_class(db, chef.class_id, result)

  dishes = closed_dishes.in_class(db, chef)
  access.student_ids(db, chef).map(id => reading_of(db, chef, id, dishes))
}

// A tasting, and one student's leans over it.
pub data TastingReading { key id: Text, name: Text, dish_count: Int, leans: Leans? }

pub TastingReading is fields.Fields

fn TastingReading.new(id: Str, title: Str, palate: Palate) -> TastingReading {
  claim result.id == id and palate.is_shown_as(result.dish_count, result.leans)

  TastingReading { id, name: title, dish_count: palate.errors.size, leans: palate.leans() }
}

// `by_tasting` has the tastings that the student took part in, oldest first.
pub data Profile {
  overall: StudentReading,
  by_tasting: List<TastingReading>,
  biggest_misses: BiggestMisses,
}

// With no `student_id`, this gives the user's own.
export query profile(user: User, db: State, class_id: Text, student_id: Text?) -> Profile {
  spec whose = student_id else user.id
  claim succeeds
    == (facts.takes(db, whose, class_id)
      and (whose == user.id or facts.teaches(db, user, class_id)))
  claim if succeeds { result.overall.is_overall(db, class_id, whose) }
  claim if succeeds { result.biggest_misses.are_real(db, class_id, whose) }
  claim if succeeds {
    result.biggest_misses.are_biggest(db, class_id, whose) and result.biggest_misses.are_ranked()
  }

  id = student_id else user.id
  viewer = access.viewer_of_student(db, user, class_id, id)
  dishes = closed_dishes.in_class(db, viewer)
  Profile {
    overall: reading_of(db, viewer, id, dishes),
    by_tasting: each_tasting(db, viewer, id).filter(reading => reading.dish_count > 0),
    biggest_misses: biggest_misses.of_student(db, viewer, id, dishes),
  }
}

pub fn each_tasting(db: State, viewer: Viewer, student_id: Str) -> List<TastingReading> {
  proved require viewer.is_chef or viewer.id == student_id

  access.closed_tastings(db, viewer).map(((tasting_id, tasting)) => {
    dishes = closed_dishes.in_tasting(db, viewer, tasting_id)
    TastingReading(tasting_id, tasting.title, palate_of(db, viewer, student_id, dishes))
  })
}
