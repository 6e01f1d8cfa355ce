// The chef's working plan of who cooks at which station. Students never see it.
import calls
import server/backend { Tx, User }
import server/members { Members }
import ../share/rotation { AvoidedRounds }
import ./access { Viewer }
import ./account
import ./closed_dishes
import ./comparison
import ./facts
import ./history { History }
import ./matching
import ./palates { Palate }
import ./state { KeptApart, State, Station, StationNumber }

pub type Place = state.Place

pub data Cook { key id: Text, name: Text, place: Place }

pub fn Cook.is_at(self, number: Int) -> Bool { @place is :station(at) and at == number }

// `stations` has just those that someone is at.
pub data Plan { class_id: Text, cooks: List<Cook>, stations: List<Station> }

export query plan(user: User, db: State, class_id: Text) -> Plan {
  claim succeeds == facts.teaches(db, user, class_id)
  claim if succeeds { facts.follow_plan(db, class_id, result.stations) }

  plan_for(db, access.chef(db, user, class_id))
}

pub fn plan_for(db: State, chef: Viewer) -> Plan {
  proved require chef.is_chef
  claim facts.follow_plan(db, chef.class_id, result.stations)
  claim identical(result, plan_from(chef.class_id, cooks_with_palates(db, chef)))

  cooks = cooks_with_palates(db, chef)
  found = plan_from(chef.class_id, cooks)
  prove every station in found.stations { facts.has_right_figures(db, chef.class_id, station) } by {
    figures_are_right(db, chef.class_id, cooks, station)
  }

  prove every station in found.stations {
    every id: Text {
      station.cook_ids.has(id) == facts.is_placed_at(db, chef.class_id, id, station.number)
    }
  }

  found
}

pub data CookWithPalate { cook: Cook, palate: Palate }

// This is all that the plan and the suggestions read from the store.
pub fn cooks_with_palates(db: State, chef: Viewer) -> List<CookWithPalate> {
  proved require chef.is_chef
  claim every id: Text {
    result.any(it => it.cook.id == id) == facts.takes(db, id, chef.class_id)
  }

  claim every it in result {
    it.cook.place == (db.places.row((chef.class_id, it.cook.id)) else :unplaced)
      and facts.is_palate_of(db, chef.class_id, it.cook.id, it.palate)
  }

  dishes = closed_dishes.in_class(db, chef)
  cooks_of(db, chef)
    .map(cook => CookWithPalate { cook, palate: palates.palate_of(db, chef, cook.id, dishes) })
}

fn plan_from(class_id: Str, cooks: [CookWithPalate]) -> Plan {
  claim every station in result.stations { is_station_of(cooks, station) }

  var stations = List<Station>()
  for number in 1..=state.max_students {
    here = cooks.filter(it => it.cook.is_at(number))
    if here.is_empty() { continue }
    compared = if here.size > 1 { comparison.compare(here.map(it => it.palate)) } else { none }
    stations.push(Station { number, cook_ids: here.map(it => it.cook.id), comparison: compared })
  }

  Plan { class_id, cooks: cooks.map(it => it.cook), stations }
}

// Says that a station has the cooks who are placed there, and compares their own palates. This
// doesn't call `Cook.is_at`, so that a mistake in that can't get into the claim too.
spec fn is_station_of(cooks: [CookWithPalate], station: Station) -> Bool {
  here = cooks.filter(it => it.cook.place is :station(at) and at == station.number)
  station.cook_ids == here.map(it => it.cook.id)
    and if here.size < 2 {
      station.comparison is none
    } else {
      comparison.is_comparison_of(here.map(it => it.palate), station.comparison)
    }
}

proof fn figures_are_right(db: State, class_id: Str, cooks: [CookWithPalate], station: Station) {
  require is_station_of(cooks, station)
  require every it in cooks { facts.is_palate_of(db, class_id, it.cook.id, it.palate) }
  claim facts.has_right_figures(db, class_id, station)

  here = cooks.filter(it => it.cook.place is :station(at) and at == station.number)
  partners = here.map(it => it.palate)
  prove every i, id in station.cook_ids { facts.is_palate_of(db, class_id, id, partners[i]) }
}

pub fn cooks_of(db: State, chef: Viewer) -> List<Cook> {
  claim every id: Text {
    result.any(cook => cook.id == id) == facts.takes(db, id, chef.class_id)
  }

  claim every cook in result {
    cook.place == (db.places.row((chef.class_id, cook.id)) else :unplaced)
  }

  cooks = access.student_ids(db, chef).map(id => Cook {
    id,
    name: account.name_of(db, id),
    place: db.places.get((chef.class_id, id)) else :unplaced,
  })

  cooks.sorted_by(cook => cook.name.lower_ascii())
}

// Rearranges everyone who isn't sitting out or at a locked station, and leaves those who are
// disabled unplaced.
export mutation suggest(user: User, edit db: State, edit tx: Tx, class_id: Text) {
  claim if succeeds {
    every one: Text {
      every other: Text {
        every number: Int {
          if facts.is_placed_at(db, class_id, one, number)
              and facts.is_placed_at(db, class_id, other, number) {
            not facts.are_kept_apart(db, class_id, one, other)
          }
        }
      }
    }
  }

  chef = access.chef(db, user, class_id)
  (cooks, apart) = (cooks_with_palates(db, chef), db.kept_apart_in(class_id))
  held = db.locked_in(class_id).filter(number => lock_holds(number, cooks, apart, tx.members))
  movable = cooks.filter(it => it.cook.may_move(held))
  present = movable.filter(it => not account.is_disabled(tx.members, it.cook.id))
  teams = teams_of(present, history_of(db, chef))
  if teams.is_empty() and held.is_empty() {
    fail calls.invalid(
      "There's nobody to pair yet. Two students have to share a dish in a closed tasting, and not be kept apart."
    )
  }

  free = free_numbers(held)
  db.locks.put(class_id, held)
  for it in movable {
    db.places.put((class_id, it.cook.id), place_for(it.cook.id, teams, free))
  }

  check_kept_apart(cooks_of(db, chef), apart)
}

// A lock doesn't hold a disabled student, or two who are kept apart.
fn lock_holds(number: Int, cooks: [CookWithPalate], apart: KeptApart, accounts: Members) -> Bool {
  cook_ids = cooks.filter(it => it.cook.is_at(number)).map(it => it.cook.id)
  apart.first_among(cook_ids) is none and not cook_ids.any(id => account.is_disabled(accounts, id))
}

fn Cook.may_move(self, held: [Int]) -> Bool {
  @place != :sitting_out and not held.any(number => @is_at(number))
}

// Runs the search, and gives each team's ids, lowest error first.
fn teams_of(present: [CookWithPalate], past: History<Text>) -> List<List<Text>> {
  ids = present.map(it => it.cook.id)
  matching.suggest(present.map(it => it.palate), past.among(ids)).map(team => team.map(i => ids[i]))
}

fn free_numbers(held: [Int]) -> List<Int> {
  List.filled_by(state.max_students, i => i + 1).filter(number => not held.has(number))
}

// The first team gets the first free number, and so on.
fn place_for(cook_id: Text, teams: [List<Text>], free: [Int]) -> Place {
  match teams.find_where(team => team.has(cook_id)) {
    some(at) => :station(free[at])
    none => :unplaced
  }
}

fn history_of(db: State, chef: Viewer) -> History<Text> {
  rounds = db.rounds_of(chef.class_id)
  avoided = rounds[max(0, rounds.size - access.class(db, chef).avoided_rounds)..]
  History {
    kept_apart: Set.of(db.kept_apart_in(chef.class_id).pairs),
    rounds: avoided.map(round => round.stations.map(station => station.cook_ids)),
  }
}

// The search for a large class isn't proved, so this checks what it chose.
fn check_kept_apart(cooks: [Cook], apart: KeptApart) {
  joins_any = cooks.any(one => {
    one.place is :station(_)
      and cooks.any(other => other.place == one.place and apart.has(one.id, other.id))
  })

  if joins_any { panic("two who are kept apart are never suggested together") }
}

export mutation avoid_rounds(user: User, edit db: State, class_id: Text, count: AvoidedRounds) {
  var class = access.class(db, access.chef(db, user, class_id))
  class.avoided_rounds = count
  db.classes.put(class_id, class)
}

export mutation move(user: User, edit db: State, class_id: Text, student_id: Text, place: Place) {
  access.check_is_student(db, access.chef(db, user, class_id), student_id)
  was = db.places.get((class_id, student_id))
  if was == place { return }
  db.unlock(class_id, was)
  db.unlock(class_id, place)
  db.places.put((class_id, student_id), place)
}

export mutation set_locked(
  user: User,
  edit db: State,
  class_id: Text,
  number: StationNumber,
  is_locked: Bool,
) {
  chef = access.chef(db, user, class_id)
  if is_locked and not 2 <= cooks_of(db, chef).count(cook => cook.is_at(number)) <= 3 {
    fail calls.invalid("Station {number} needs two or three cooks to be locked.")
  }

  var locked = db.locked_in(class_id).filter(it => it != number)
  if is_locked { locked.push(number) }
  db.locks.put(class_id, locked)
}
