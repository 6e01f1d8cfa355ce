// How well the errors of a pair or a trio cancel.
import ../share/lean { average, is_average, Leans }
import ../share/tastes { per_taste, PerTaste, Taste }
import ./palates { Palate }

// ## What the claims mean
// These say what the figures are, without calling the code that works them out.

// The dishes that every one of the partners tasted, once each.
pub spec fn in_common(partners: [Palate]) -> [Text] {
  first = partners.first() else return []
  first.errors.keys().filter(id => partners.all(partner => partner.errors.has(id)))
}

// The partners' errors in one taste on those dishes, where opposite ones cancel.
pub spec fn error_together(partners: [Palate], taste: Taste) -> Int {
  partners.sum(partner => partner.error_on(in_common(partners), taste))
}

// The same, where no partner's error cancels another's.
pub spec fn error_apart(partners: [Palate], taste: Taste) -> Int {
  claim error_together(partners, taste).abs()
    <= result
    <= 8 * in_common(partners).size * partners.size

  partners.sum(partner => partner.error_on(in_common(partners), taste).abs())
}

// Each taste loses its sign before they're added, so none can cancel another.
pub spec fn error_left(partners: [Palate]) -> Int {
  error_together(partners, :salt).abs()
    + error_together(partners, :sour).abs()
    + error_together(partners, :sweet).abs()
}

// Says that no taste is further off together. In a tie none is further off apart, and if that ties
// too, none comes earlier.
pub spec fn is_taste_to_check(partners: [Palate], chosen: Taste) -> Bool {
  every other: Taste {
    (error_together(partners, other).abs(), error_apart(partners, other), Int(chosen))
      <= (error_together(partners, chosen).abs(), error_apart(partners, chosen), Int(other))
  }
}

// Says that every figure is right for these partners, or that there are none because they have no
// dish in common.
pub spec fn is_comparison_of(partners: [Palate], compared: Comparison?) -> Bool {
  dish_ids = in_common(partners)
  shown = compared else return dish_ids.is_empty()
  count = dish_ids.size * partners.size
  all_apart =
    error_apart(partners, :salt) + error_apart(partners, :sour) + error_apart(partners, :sweet)

  shown.dish_count == dish_ids.size > 0
    and shown.leans.size == partners.size
    and (every i, partner in partners { partner.has_leans(dish_ids, shown.leans[i]) })
    and (every taste: Taste {
      is_average(shown.together.at(taste), error_together(partners, taste), count)
    })
    and is_average(shown.distance_apart, all_apart, 3 * count)
    and is_average(shown.distance_together, error_left(partners), 3 * count)
    and is_taste_to_check(partners, shown.double_check)
}

// ## The code

// The dishes that every one of the partners tasted.
pub fn shared_dishes(partners: [Palate]) -> List<Text> {
  require not partners.is_empty()
  claim every id: Text {
    result.has(id) == partners.all(partner => partner.errors.has(id))
  }

  claim result == in_common(partners)

  partners[0].errors.keys().filter(id => partners.all(partner => partner.has_tasted(id)))
}

// The partners' errors in one taste, added up so that opposite ones cancel.
fn net_error(partners: [Palate], dish_ids: [Text], taste: Taste) -> Int {
  partners.sum(partner => partner.total(dish_ids, taste))
}

// The same, but with no partner's error canceling another's.
fn gross_error(partners: [Palate], dish_ids: [Text], taste: Taste) -> Int {
  claim result == partners.sum(partner => partner.error_on(dish_ids, taste).abs())

  partners.sum(partner => partner.total(dish_ids, taste).abs())
}

// The partners' errors on the dishes that they share. Dividing one by `score_count` gives points.
pub data Errors { net: PerTaste<Int>, gross: PerTaste<Int>, score_count: Int } where score_count > 0

// Returns none if the partners have no dish in common.
pub fn errors(partners: [Palate]) -> Errors? {
  require not partners.is_empty()
  spec shared = in_common(partners)
  claim (result is none) == shared.is_empty()
  claim if result is some(found) {
    found.score_count == shared.size * partners.size and every taste: Taste {
      found.net.at(taste) == error_together(partners, taste)
        and found.gross.at(taste) == error_apart(partners, taste)
    }
  }

  dish_ids = shared_dishes(partners)
  if dish_ids.is_empty() { return none }
  Errors {
    net: per_taste(taste => net_error(partners, dish_ids, taste)),
    gross: per_taste(taste => gross_error(partners, dish_ids, taste)),
    score_count: dish_ids.size * partners.size,
  }
}

// What's left after canceling, over all three tastes.
pub fn Errors.remaining(self) -> Int {
  claim result == Taste.all.sum(taste => @net.at(taste).abs())

  // No error in another taste can hide this one.
  claim every taste: Taste { result >= @net.at(taste).abs() }

  @net.salt.abs() + @net.sour.abs() + @net.sweet.abs()
}

// This is the taste with the most error left. In a tie, it's the one with the most to cancel, and
// then the first.
pub fn Errors.taste_to_check(self) -> Taste {
  claim every taste: Taste { @net.at(taste).abs() <= @net.at(result).abs() }

  var worst = Taste.salt
  if @is_riskier(:sour, worst) { worst = :sour }
  if @is_riskier(:sweet, worst) { worst = :sweet }
  worst
}

fn Errors.is_riskier(self, taste: Taste, other: Taste) -> Bool {
  (@net.at(taste).abs(), @gross.at(taste)) > (@net.at(other).abs(), @gross.at(other))
}

// What people are shown. The distances are in tenths of a point, averaged over the three tastes.
pub data Comparison {
  dish_count: Int,
  leans: List<Leans>,  // Each partner's, in order.
  together: Leans,
  distance_apart: Int,
  distance_together: Int,
  double_check: Taste,
}

// Returns none if the partners have no dish in common.
pub fn compare(partners: [Palate]) -> Comparison? {
  require not partners.is_empty()
  claim is_comparison_of(partners, result)

  // Cooking together never looks worse than cooking apart, and no figure is off the scale.
  claim if result is some(shown) { 0 <= shown.distance_together <= shown.distance_apart <= 80 }

  found = try errors(partners)
  dish_ids = shared_dishes(partners)
  count = found.score_count
  Comparison {
    dish_count: dish_ids.size,
    leans: partners.map(partner => partner.leans_on(dish_ids)),
    together: per_taste(taste => average(found.net.at(taste), count)),
    distance_apart: average(Taste.all.sum(taste => found.gross.at(taste)), 3 * count),
    distance_together: average(found.remaining(), 3 * count),
    double_check: found.taste_to_check(),
  }
}
