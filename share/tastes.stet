// The three tastes, and the scale that they're scored on.

pub table Taste | label: Str  | noun: Str {
  salt          | "Salt"      | "salt"
  sour          | "Sourness"  | "sourness"
  sweet         | "Sweetness" | "sweetness"
}

pub const lowest_score = 1
pub const highest_score = 9

pub type Score = Int where lowest_score <= it <= highest_score, "Choose a score from 1 to 9."

// A value for each taste.
pub data PerTaste<T> { salt: T, sour: T, sweet: T }

pub fn per_taste<T>(value_for: fn(Taste) -> T) -> PerTaste<T> {
  PerTaste { salt: value_for(:salt), sour: value_for(:sour), sweet: value_for(:sweet) }
}

pub fn PerTaste.at<T: Copy + Equal>(self, taste: Taste) -> T {
  // Most claims read a taste through this, so they wouldn't notice if it mixed two up.
  claim (taste != :salt or result == @salt)
    and (taste != :sour or result == @sour)
    and (taste != :sweet or result == @sweet)

  match taste {
    :salt => @salt
    :sour => @sour
    :sweet => @sweet
  }
}

// One person's scores for one dish, as far as they've got.
pub type Card = PerTaste<Score?>

// Returns none unless all three tastes are scored.
pub fn finished(card: Card) -> PerTaste<Score>? {
  claim (result is not none) == every taste: Taste { card.at(taste) is not none }
  claim if result is some(scores) {
    every taste: Taste { card.at(taste) == scores.at(taste) }
  }

  PerTaste { salt: try card.salt, sour: try card.sour, sweet: try card.sweet }
}
