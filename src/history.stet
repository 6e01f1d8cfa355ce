// Who mustn't cook together, and who has lately. A student is an id, or a position in a list.
import ../share/rotation { max_avoided_rounds }

// `rounds` has the stations of just the rounds that are avoided.
pub data History<T: Key> { kept_apart: Set<(T, T)> = Set(), rounds: List<List<List<T>>> = [] }
  where rounds.size <= max_avoided_rounds

// Gives the history of just these students, by their positions.
pub fn History.among<T: Key + Copy + Owned>(self, students: [T]) -> History<Int> {
  position = Map.of(List.filled_by(students.size, i => Int(i)), i => (copy students[i], i))
  History {
    kept_apart: Set.of(
      @kept_apart.filter_map(
        ((one, other)) => some((try position.get(one), try position.get(other)))
      )
    ),
    rounds: @rounds.map(round => round.map(cooks => cooks.filter_map(it => position.get(it)))),
  }
}

// ## What the claims mean

pub spec fn may_cook_together(history: History<Int>, team: [Int]) -> Bool {
  every one in team {
    every other in team { not history.kept_apart.has((one, other)) }
  }
}

// Each two cooks of a pair or a trio count one for each round in which they shared a station.
pub spec fn repeat_count(history: History<Int>, team: [Int]) -> Int {
  claim 0 <= result <= max_avoided_rounds * team.size

  if team.size < 2 { return 0 }
  if team.size == 2 { return times_together(history, team[0], team[1]) }
  times_together(history, team[0], team[1])
    + times_together(history, team[0], team[2])
    + times_together(history, team[1], team[2])
}

spec fn times_together(history: History<Int>, one: Int, other: Int) -> Int {
  history.rounds.count(round => any cooks in round { cooks.has(one) and cooks.has(other) })
}

// ## The code

// Returns none if two of the team are kept apart.
pub fn repeats(history: History<Int>, team: [Int]) -> Int? {
  require 2 <= team.size <= 3
  claim result == if may_cook_together(history, team) { repeat_count(history, team) } else { none }

  if team.any(one => team.any(other => history.kept_apart.has((one, other)))) { return none }
  first_two = rounds_shared(history, team[0], team[1])
  if team.size == 2 { return first_two }
  first_two + rounds_shared(history, team[0], team[2]) + rounds_shared(history, team[1], team[2])
}

fn rounds_shared(history: History<Int>, one: Int, other: Int) -> Int {
  claim result == times_together(history, one, other)

  history.rounds.count(round => round.any(cooks => cooks.has(one) and cooks.has(other)))
}
