// The scores on which a student was furthest from the chef, which their leans can average away.
import fields
import ../share/tastes { Score, Taste }
import ./access { Viewer }
import ./closed_dishes { ClosedDish }
import ./facts
import ./state { State }
import ./palates { ScoreError }

const least_miss = 2
const most_listed = 5

// One taste of one dish. `off_by` is the student's score less the chef's.
pub data ListedMiss {
  dish_id: Text,
  dish: Text,
  tasting_id: Text,
  tasting: Text,
  taste: Taste,
  student: Score,
  chef: Score,
  off_by: ScoreError,
}

pub ListedMiss is fields.Fields

// `more` is how many misses there are besides those that are listed.
pub data BiggestMisses { listed: List<ListedMiss>, more: Int }

// Says that this is one of the student's misses in this class, with the saved names and scores.
spec fn ListedMiss.is_real(self, db: State, class_id: Str, student_id: Str) -> Bool {
  facts.missed_by(db, class_id, student_id, @dish_id, @taste) == @off_by
    and facts.student_gave(db, @dish_id, student_id, @taste) == @student
    and facts.chef_gave(db, @dish_id, @taste) == @chef
    and db.dishes.row(@dish_id)?.name == @dish
    and db.dishes.row(@dish_id)?.tasting_id == @tasting_id
    and db.tastings.row(@tasting_id)?.title == @tasting
}

spec fn lists(misses: [ListedMiss], dish_id: Str, taste: Taste) -> Bool {
  misses.any(miss => miss.dish_id == dish_id and miss.taste == taste)
}

pub spec fn BiggestMisses.are_real(self, db: State, class_id: Str, student_id: Str) -> Bool {
  every miss in @listed { miss.is_real(db, class_id, student_id) }
}

// Says that a miss is only left out for five that are at least as big, and that there's then said
// to be more.
pub spec fn BiggestMisses.are_biggest(self, db: State, class_id: Str, student_id: Str) -> Bool {
  every dish_id: Text {
    every taste: Taste {
      if facts.missed_by(db, class_id, student_id, dish_id, taste) is some(off_by) {
        lists(@listed, dish_id, taste) or @outweigh(off_by)
      }
    }
  }
}

spec fn BiggestMisses.outweigh(self, off_by: Int) -> Bool {
  @listed.size == 5 and @more > 0 and every miss in @listed { miss.off_by.abs() >= off_by.abs() }
}

pub spec fn BiggestMisses.are_ranked(self) -> Bool {
  @listed.size <= 5
    and every i in 1..@listed.size { @listed[i - 1].off_by.abs() >= @listed[i].off_by.abs() }
}

pub fn of_student(
  db: State,
  viewer: Viewer,
  student_id: Str,
  dishes: [ClosedDish],
) -> BiggestMisses {
  proved require closed_dishes.are_all(db, viewer.class_id, dishes)
  proved require viewer.is_chef or viewer.id == student_id
  claim result.are_real(db, viewer.class_id, student_id)
  claim result.are_biggest(db, viewer.class_id, student_id) and result.are_ranked()

  biggest_of(all_of(db, viewer, student_id, dishes))
}

// Gives them in the order that breaks ties, which is that of the dishes and then of the tastes.
pub fn all_of(
  db: State,
  viewer: Viewer,
  student_id: Str,
  dishes: [ClosedDish],
) -> List<ListedMiss> {
  proved require closed_dishes.are_all(db, viewer.class_id, dishes)
  proved require viewer.is_chef or viewer.id == student_id
  claim every miss in result { miss.is_real(db, viewer.class_id, student_id) }
  claim every dish_id: Text {
    every taste: Taste {
      if facts.missed_by(db, viewer.class_id, student_id, dish_id, taste) is not none {
        lists(result, dish_id, taste)
      }
    }
  }

  by_dish = dishes.map(dish => on_dish(db, viewer, student_id, dish))
  by_dish.flat_map(found => found)
}

pub fn on_dish(db: State, viewer: Viewer, student_id: Str, dish: ClosedDish) -> List<ListedMiss> {
  proved require dish.is_saved(db, viewer.class_id)
  proved require viewer.is_chef or viewer.id == student_id
  claim every miss in result { miss.is_real(db, viewer.class_id, student_id) }
  claim every taste: Taste {
    if facts.missed_by(db, viewer.class_id, student_id, dish.id, taste) is not none {
      lists(result, dish.id, taste)
    }
  }

  if not dish.is_counted { return [] }
  scored = Taste.all.filter_map(taste => {
    student = try access.student_score(db, viewer, dish.id, student_id, taste)
    chef = dish.chef.at(taste)
    some(ListedMiss {
      dish_id: dish.id,
      dish: dish.name,
      tasting_id: dish.tasting_id,
      tasting: dish.tasting,
      taste,
      student,
      chef,
      off_by: student - chef,
    })
  })

  scored.filter(it => it.off_by.abs() >= least_miss)
}

// Misses of the same size stay in the order that they're given in.
fn biggest_of(all: [ListedMiss]) -> BiggestMisses {
  claim result.are_ranked()
  claim every miss in result.listed { all.has(miss) }
  claim every miss in all { result.listed.has(miss) or result.outweigh(miss.off_by) }

  var listed = all.sorted_by(miss => -miss.off_by.abs())
  listed.truncate(most_listed)
  BiggestMisses { more: all.size - listed.size, listed }
}
