// What the server saves. rules.stet says how it may change, and access.stet who may see it.
part rules

import server/members
import server/private_rows { Private }
import server/saved_state
import server/store
import ../share/rotation { AvoidedRounds }
import ../share/tastes { Score, Taste }
import ./comparison { Comparison }
import ./roles { Role }

// A form shows the message that follows each `where`.
pub type UserName = Text
  where not it.is_blank() and it.char_count() <= 100, "Enter a name of up to 100 characters."

pub type Title = Text
  where not it.is_blank() and it.char_count() <= 80, "Enter a name of up to 80 characters."

pub data Class { name: Title, chef_id: Text, code: Text, avoided_rounds: AvoidedRounds = 3 }

pub data ClassIndexes { chef: store.Index<Text>, code: store.Index<Text> }

pub ClassIndexes is store.Indexes<Text, Class> {
  fn add_keys(edit self, _id: Text, class: Class) {
    @chef.add(class.chef_id)
    @code.add_unique(class.code)
  }
}

// This keeps the search for pairs quick, and is well over what one kitchen holds.
pub const max_students = 60

// A student's place in a class.
pub data Seat { joined_at: Moment }

pub data SeatIndexes { student: store.Index<Text> }

pub SeatIndexes is store.Indexes<(Text, Text), Seat> {
  fn add_keys(edit self, key: (Text, Text), _seat: Seat) { @student.add(key.1) }
}

// Students see a tasting once it's open, and the chef's scores once it's closed.
pub type Stage = preparing | open | closed

// `since` is when it reached its stage.
pub data Tasting { class_id: Text, title: Title, stage: Stage, since: Moment }

pub data TastingIndexes { class: store.Index<Text> }

pub TastingIndexes is store.Indexes<Text, Tasting> {
  fn add_keys(edit self, _id: Text, tasting: Tasting) { @class.add(tasting.class_id) }
}

// A dish that isn't counted keeps its scores, but plays no part in any lean or pair.
pub data Dish { tasting_id: Text, name: Title, is_counted: Bool = true }

pub data DishIndexes { tasting: store.Index<Text> }

pub DishIndexes is store.Indexes<Text, Dish> {
  fn add_keys(edit self, _id: Text, dish: Dish) { @tasting.add(dish.tasting_id) }
}

pub type StationNumber = Int where 1 <= it <= 60
pub type Place = unplaced | sitting_out | station(StationNumber)

// `comparison` is none if the cooks can't be compared. Its leans are in the order of `cook_ids`.
pub data Station { number: Int, cook_ids: List<Text>, comparison: Comparison? }

// The pairs as they were published.
pub data Lineup { published_at: Moment, stations: List<Station> }
  where stations.all(station => 2 <= station.cook_ids.size <= 3), has_each_cook_once(stations)

fn has_each_cook_once(stations: [Station]) -> Bool {
  cook_ids = stations.flat_map(station => station.cook_ids)
  Set.of(cook_ids).size == cook_ids.size
}

// Nothing can test the `where` above, since breaking it is a panic. This would notice if it were
// weakened.
pub proof fn nobody_is_alone_or_in_two_pairs(lineup: Lineup) {
  spec cook_ids = lineup.stations.flat_map(station => station.cook_ids)
  claim every station in lineup.stations { 2 <= station.cook_ids.size <= 3 }
  claim every j in 0..cook_ids.size {
    every i in 0..j { cook_ids[i] != cook_ids[j] }
  }
}

// Published pairs that the chef has finished. Unlike its number, its `id` is never used again.
pub data Round { id: Text, finished_at: Moment, stations: List<Station> }

pub fn Round.were_together(self, one_id: Str, other_id: Str) -> Bool {
  @stations.any(station => station.cook_ids.has(one_id) and station.cook_ids.has(other_id))
}

// The students whom a class's chef keeps apart, by their ids in either order.
pub data KeptApart { pairs: List<(Text, Text)> = [] }

pub fn KeptApart.has(self, one_id: Str, other_id: Str) -> Bool {
  @pairs.has((one_id, other_id)) or @pairs.has((other_id, one_id))
}

// Gives the first two of these cooks who are kept apart.
pub fn KeptApart.first_among(self, cook_ids: [Text]) -> (Text, Text)? {
  claim (result is none) == every one in cook_ids {
    every other in cook_ids { not @has(one, other) }
  }

  one = try cook_ids.first_where(id => cook_ids.any(other => @has(id, other)))
  (copy one, copy try cook_ids.first_where(other => @has(one, other)))
}

pub type State {
  // By user id. Show these to students, and never email addresses.
  pub names: store.Table<Text, UserName> = store.Table(),
  pub classes: store.Table<Text, Class, store.InMemory, ClassIndexes> = store.Table(),

  // By class and student.
  pub seats: store.Table<(Text, Text), Seat, store.InMemory, SeatIndexes> = store.Table(),

  pub tastings: store.Table<Text, Tasting, store.InMemory, TastingIndexes> = store.Table(),
  pub dishes: store.Table<Text, Dish, store.InMemory, DishIndexes> = store.Table(),

  // By dish and taste. Only access.stet can look inside a score.
  pub chef_scores: store.Table<(Text, Text), Private<Score>> = store.Table(),

  // By dish, student and taste.
  pub student_scores: store.Table<(Text, Text, Text), Private<Score>> = store.Table(),

  // The chef's working plan, by class and student.
  pub places: store.Table<(Text, Text), Place> = store.Table(),
  pub lineups: store.Table<Text, Lineup> = store.Table(),  // by class

  // By class and number, from 1.
  pub rounds: store.Table<(Text, Int), Round> = store.Table(),
  pub kept_apart: store.Table<Text, KeptApart> = store.Table(),  // by class

  // The numbers of the plan's locked stations, by class.
  pub locks: store.Table<Text, List<Int>> = store.Table(),
}

pub State is store.Tables

pub fn State.is_chef_of(self, class_id: Str, user_id: Str) -> Bool {
  // The rules and the code both call this, so only this claim would notice a mistake in it.
  claim result == (@classes.row(class_id) is some(class) and class.chef_id == user_id)

  @classes.get(class_id)?.chef_id == user_id
}

pub fn State.is_chef_of_tasting(self, tasting_id: Str, user_id: Str) -> Bool {
  @tastings.get(tasting_id) is some(tasting) and @is_chef_of(tasting.class_id, user_id)
}

// Gives a tasting's dishes by id, in the order that they were set out.
pub fn State.dishes_in(self, tasting_id: Str) -> List<(Text, Dish)> {
  claim every (id, dish) in result { @dishes.row(id) == dish and dish.tasting_id == tasting_id }
  claim every id: Text {
    if @dishes.row(id)?.tasting_id == tasting_id { result.any(it => it.0 == id) }
  }

  @dishes.all_with_key(it => it.tasting, tasting_id).to_list()
}

pub fn State.dish_ids(self, tasting_id: Str) -> List<Text> {
  claim every id: Text {
    result.has(id) == (@dishes.row(id)?.tasting_id == tasting_id)
  }

  @dishes.all_with_key(it => it.tasting, tasting_id).keys()
}

pub fn State.tasting_of_dish(self, dish_id: Str) -> Tasting? {
  claim result
    == if @dishes.row(dish_id) is some(saved) { @tastings.row(saved.tasting_id) } else { none }

  dish = try @dishes.get(dish_id)
  @tastings.get(dish.tasting_id)
}

pub fn State.stage_of_dish(self, dish_id: Str) -> Stage? { @tasting_of_dish(dish_id)?.stage }

pub fn State.has_tasted(self, student_id: Str, dish_id: Str) -> Bool {
  claim result == every taste: Taste {
    @student_scores.row((dish_id, student_id, taste.name)) is not none
  }

  Taste.all.all(taste => @student_scores.has((dish_id, student_id, taste.name)))
}

pub fn State.has_chef_scored(self, dish_id: Str) -> Bool {
  claim result == every taste: Taste { @chef_scores.row((dish_id, taste.name)) is not none }

  Taste.all.all(taste => @chef_scores.has((dish_id, taste.name)))
}

// This is also the latest round's number.
pub fn State.round_count(self, class_id: Str) -> Int { @rounds.count_under(class_id) }

// Gives round 1 first.
pub fn State.rounds_of(self, class_id: Str) -> List<Round> {
  claim result.size == @round_count(class_id)
  claim every i, round in result { identical(@rounds.row((class_id, i + 1)), some(round)) }

  List.filled_by(@round_count(class_id), i => {
    @rounds.get((class_id, i + 1)) else panic("only the latest round is deleted")
  })
}

pub fn State.kept_apart_in(self, class_id: Str) -> KeptApart {
  @kept_apart.get(class_id) else KeptApart {}
}

pub fn State.locked_in(self, class_id: Str) -> List<Int> { @locks.get(class_id) else [] }

// Does nothing unless the place is a locked station.
pub fn State.unlock(edit self, class_id: Str, place: Place?) {
  some(:station(number)) = place else return
  locked = @locked_in(class_id)
  if locked.has(number) { @locks.put(class_id, locked.filter(it => it != number)) }
}

pub const database = saved_state.Database<State>.new()

// Users sign in with an email address that they've shown is theirs. Their session is in a cookie.
pub const store_options: saved_state.Options = saved_state.Options {
  members: members.Options {
    token_transport: :cookie,
    names: :confirmed_emails,
    // So that an admin who leaves can be removed by another. Any admin can then demote or disable
    // the rest.
    top_role: Role.admin.rank(),
  },
}
