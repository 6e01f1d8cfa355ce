// One student's record of errors, and the leans that follow from it.
import ../share/lean { average, is_average, Leans }
import ../share/tastes { per_taste, PerTaste, Score, Taste }

// A student's score less the chef's.
pub type Miss = Int where -8 <= it <= 8

// `misses` is by dish id, and has just the dishes that the student tasted.
pub data Palate { misses: Map<Text, PerTaste<Miss>> = Map() }

pub fn between(student: PerTaste<Score>, chef: PerTaste<Score>) -> PerTaste<Miss> {
  claim every taste: Taste { result.at(taste) == student.at(taste) - chef.at(taste) }

  PerTaste {
    salt: student.salt - chef.salt,
    sour: student.sour - chef.sour,
    sweet: student.sweet - chef.sweet,
  }
}

pub fn Palate.has_tasted(self, dish_id: Str) -> Bool { @misses.has(dish_id) }

pub fn Palate.miss(self, dish_id: Str, taste: Taste) -> Miss {
  claim @misses.get(dish_id) is some(missed) and result == missed.at(taste)

  (@misses.get(dish_id) else panic("only dishes that were tasted are compared")).at(taste)
}

// What the claims mean by a student's error in one taste over some dishes.
pub spec fn Palate.error_on(self, dish_ids: [Text], taste: Taste) -> Int {
  claim result.abs() <= 8 * dish_ids.size

  dish_ids.sum(id => if @misses.get(id) is some(missed) { missed.at(taste) } else { 0 })
}

// Says that each lean is the student's average error in that taste, over just these dishes.
pub spec fn Palate.has_leans(self, dish_ids: [Text], leans: Leans) -> Bool {
  every taste: Taste {
    is_average(leans.at(taste), @error_on(dish_ids, taste), dish_ids.size)
  }
}

pub fn Palate.total(self, dish_ids: [Text], taste: Taste) -> Int {
  claim result == @error_on(dish_ids, taste)

  dish_ids.sum(id => Int(@miss(id, taste)))
}

pub fn Palate.leans_on(self, dish_ids: [Text]) -> Leans {
  require not dish_ids.is_empty()
  claim @has_leans(dish_ids, result)

  per_taste(taste => average(@total(dish_ids, taste), dish_ids.size))
}

// Returns none if they haven't tasted anything.
pub fn Palate.leans(self) -> Leans? {
  claim (result is none) == @misses.is_empty()
  claim if result is some(leans) { @has_leans(@misses.keys(), leans) }

  if @misses.size == 0 { none } else { @leans_on(@misses.keys()) }
}
