// What the search for partners tries to keep low. A student is their position in the class.
import ./comparison
import ./misses { Palate }

// A pair or a trio.
pub type Team = List<Int>

pub type Costs { palates: List<Palate>, of_pairs: List<List<Int?>> }

pub fn Costs.new(palates: [Palate]) -> Costs {
  of_pairs = palates.map(one => palates.map(other => cost([copy one, copy other])))
  Costs { palates, of_pairs }
}

// Returns none for students who have no dish in common.
pub fn Costs.of_pair(self, one: Int, other: Int) -> Int? { @of_pairs[one][other] }

pub fn Costs.of_team(self, team: [Int]) -> Int? {
  if team.size == 2 { return @of_pair(team[0], team[1]) }
  cost(team.map(student => @palates[student]))
}

// Each partner bears the square of the error that's left, in thousandths of a point. Squaring makes
// two fair pairs better than a perfect one and a bad one.
fn cost(partners: [Palate]) -> Int? {
  errors = try comparison.errors(partners)
  remaining = errors.remaining() * 1000 / errors.score_count
  remaining * remaining * partners.size
}
