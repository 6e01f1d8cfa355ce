// How many of a class's latest rounds Suggest avoids repeating.

pub const max_avoided_rounds = 10

pub type AvoidedRounds = Int where 0 <= it <= max_avoided_rounds, "Choose from 0 to 10 rounds."
