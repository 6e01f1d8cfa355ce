// The scores on which a student was furthest from the chef, which their leans can average away.
import fields
import ../share/tastes { Score, Taste }
import ./access { Viewer }
import ./misses { Miss }
import ./state { Dish, State }

const least_miss = 2
const most_listed = 5

// One taste of one dish. `off_by` is the student's score less the chef's.
pub data ListedMiss {
  dish_id: Text,
  dish: Text,
  tasting_id: Text,
  tasting: Text,
  taste: Taste,
  student: Score,
  chef: Score,
  off_by: Miss,
}

pub ListedMiss is fields.Fields

// `more` is how many misses there are besides those that are listed.
pub data BiggestMisses { listed: List<ListedMiss>, more: Int }

// An open tasting is left out, since a miss in it would give away scores that are still hidden.
pub fn of_student(db: State, viewer: Viewer, student_id: Str) -> BiggestMisses {
  newest_first = access.closed_tastings(db, viewer).reversed()
  by_tasting =
    newest_first.map(((id, tasting)) => in_tasting(db, viewer, student_id, id, tasting.title))
  biggest_of(by_tasting.flat_map(found => found))
}

// Gives them by dish, in the order that those were set out, and then by taste.
fn in_tasting(
  db: State,
  viewer: Viewer,
  student_id: Str,
  tasting_id: Str,
  title: Str,
) -> List<ListedMiss> {
  counted = db.dishes_in(tasting_id).filter(((_, dish)) => dish.is_counted)
  by_dish = counted.map(((id, dish)) => on_dish(db, viewer, student_id, id, dish, title))
  by_dish.flat_map(found => found)
}

fn on_dish(
  db: State,
  viewer: Viewer,
  student_id: Str,
  dish_id: Str,
  dish: Dish,
  title: Str,
) -> List<ListedMiss> {
  scored = Taste.all.filter_map(taste => {
    student = try access.student_score(db, viewer, dish_id, student_id, taste)
    chef =
      access.chef_score(db, viewer, dish_id, taste) else panic("a closed tasting is fully scored")
    some(ListedMiss {
      dish_id,
      dish: dish.name,
      tasting_id: dish.tasting_id,
      tasting: title,
      taste,
      student,
      chef,
      off_by: student - chef,
    })
  })

  scored.filter(it => it.off_by.abs() >= least_miss)
}

// Misses of the same size stay in the order that they're given in.
fn biggest_of(all: [ListedMiss]) -> BiggestMisses {
  var listed = all.sorted_by(miss => -miss.off_by.abs())
  listed.truncate(most_listed)
  BiggestMisses { more: all.size - listed.size, listed }
}
