// How well the errors of a pair or a trio cancel.
import ../share/lean { average, Leans }
import ../share/tastes { per_taste, PerTaste, Taste }
import ./misses { Palate }

// The dishes that every one of the partners tasted.
pub fn shared_dishes(partners: [Palate]) -> List<Text> {
  require not partners.is_empty()
  claim every id: Text {
    result.has(id) == partners.all(partner => partner.misses.has(id))
  }

  partners[0].misses.keys().filter(id => partners.all(partner => partner.has_tasted(id)))
}

// The partners' errors in one taste, added up so that opposite ones cancel.
fn net_error(partners: [Palate], dish_ids: [Text], taste: Taste) -> Int {
  partners.sum(partner => partner.total(dish_ids, taste))
}

// The same, but with no partner's error canceling another's.
fn gross_error(partners: [Palate], dish_ids: [Text], taste: Taste) -> Int {
  partners.sum(partner => partner.total(dish_ids, taste).abs())
}

// The partners' errors on the dishes that they share. Dividing one by `score_count` gives points.
pub data Errors { net: PerTaste<Int>, gross: PerTaste<Int>, score_count: Int } where score_count > 0

// Returns none if the partners have no dish in common.
pub fn errors(partners: [Palate]) -> Errors? {
  require not partners.is_empty()
  spec shared = shared_dishes(partners)
  claim (result is none) == shared.is_empty()
  claim if result is some(found) {
    found.score_count == shared.size * partners.size and every taste: Taste {
      found.net.at(taste) == partners.sum(partner => partner.total(shared, taste))
    }
  }

  dish_ids = shared_dishes(partners)
  if dish_ids.is_empty() { return none }
  Errors {
    net: per_taste(taste => net_error(partners, dish_ids, taste)),
    gross: per_taste(taste => gross_error(partners, dish_ids, taste)),
    score_count: dish_ids.size * partners.size,
  }
}

// What's left after canceling, over all three tastes.
pub fn Errors.remaining(self) -> Int {
  claim result == Taste.all.sum(taste => @net.at(taste).abs())

  // No error in another taste can hide this one.
  claim every taste: Taste { result >= @net.at(taste).abs() }

  @net.salt.abs() + @net.sour.abs() + @net.sweet.abs()
}

// This is the taste with the most error left. In a tie, it's the one with the most to cancel, and
// then the first.
pub fn Errors.taste_to_check(self) -> Taste {
  claim every taste: Taste { @net.at(taste).abs() <= @net.at(result).abs() }

  var worst = Taste.salt
  if @is_riskier(:sour, worst) { worst = :sour }
  if @is_riskier(:sweet, worst) { worst = :sweet }
  worst
}

fn Errors.is_riskier(self, taste: Taste, other: Taste) -> Bool {
  (@net.at(taste).abs(), @gross.at(taste)) > (@net.at(other).abs(), @gross.at(other))
}

// What people are shown. The distances are in tenths of a point, averaged over the three tastes.
pub data Comparison {
  dish_count: Int,
  leans: List<Leans>,  // Each partner's, in order.
  together: Leans,
  distance_apart: Int,
  distance_together: Int,
  double_check: Taste,
}

// Returns none if the partners have no dish in common.
pub fn compare(partners: [Palate]) -> Comparison? {
  require not partners.is_empty()
  claim (result is none) == (errors(partners) is none)
  claim if result is some(shown) and errors(partners) is some(found) {
    every taste: Taste {
      shown.together.at(taste) == average(found.net.at(taste), found.score_count)
        and found.net.at(taste).abs() <= found.net.at(shown.double_check).abs()
    }
  }

  found = try errors(partners)
  dish_ids = shared_dishes(partners)
  count = found.score_count
  Comparison {
    dish_count: dish_ids.size,
    leans: partners.map(partner => partner.leans_on(dish_ids)),
    together: per_taste(taste => average(found.net.at(taste), count)),
    distance_apart: average(Taste.all.sum(taste => found.gross.at(taste)), 3 * count),
    distance_together: average(found.remaining(), 3 * count),
    double_check: found.taste_to_check(),
  }
}
