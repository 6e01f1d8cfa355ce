// Published pairs. Publishing copies the chef's plan with its figures, so what a pair has been told
// doesn't change until the chef publishes again.
import calls { Seen }
import server/backend { Tx, User }
import server/members { Members }
import ./access
import ./account
import ./comparison { Comparison }
import ./facts
import ./roster
import ./seating { Plan }
import ./state { Lineup, State, Station }

// A station in the chef's list of the published pairs, or of a round. The names are in the order of
// `cook_ids`.
pub data StationForChef {
  key number: Int,
  cook_ids: List<Text>,
  names: List<Text>,
  comparison: Comparison?,
}

pub fn StationForChef.new(db: State, station: Station) -> StationForChef {
  StationForChef {
    number: station.number,
    cook_ids: station.cook_ids,
    names: cook_names(db, station),
    comparison: station.comparison,
  }
}

// A student's own published station, which doesn't give their partners' ids.
pub data StationForStudent { key number: Int, names: List<Text>, comparison: Comparison? }

fn StationForStudent.new(db: State, station: Station) -> StationForStudent {
  StationForStudent {
    number: station.number,
    names: cook_names(db, station),
    comparison: station.comparison,
  }
}

fn cook_names(db: State, station: Station) -> List<Text> {
  station.cook_ids.map(id => account.name_of(db, id))
}

// `matches_plan` is false if the plan, or any of its figures, has changed since.
pub data Published {
  at: Moment,
  stations: List<StationForChef>,
  matches_plan: Bool,
  kept_apart_at: List<Int>,  // The stations with two cooks who have since been kept apart.
}

export query published(user: User, db: State, class_id: Text) -> Published? {
  chef = access.chef(db, user, class_id)
  lineup = try db.lineups.get(class_id)
  planned = seating.plan_for(db, chef).stations
  apart = db.kept_apart_in(class_id)
  Published {
    at: lineup.published_at,
    stations: lineup.stations.map(station => StationForChef(db, station)),
    matches_plan: lineup.stations.map(in_id_order) == planned.map(in_id_order),
    kept_apart_at: lineup.stations
      .filter(station => apart.first_among(station.cook_ids) is not none)
      .map(station => station.number),
  }
}

// A station lists its cooks by name, so a new name can reorder them when nothing has changed.
fn in_id_order(station: Station) -> Station {
  order = List.filled_by(station.cook_ids.size, i => Int(i)).sorted_by(i => station.cook_ids[i][..])
  Station {
    ..station,
    cook_ids: order.map(i => station.cook_ids[i]),
    comparison: station.comparison.map(it => Comparison {
      ..it,
      leans: order.map(i => it.leans[i]),
    }),
  }
}

// `me` is the student's own position among the station's names.
pub type Assignment = unpublished | left_out | placed(station: StationForStudent, me: Int)

export query mine(user: User, db: State, class_id: Text) -> Assignment {
  // A student is shown the station that was published for them in this class, and no other.
  spec own = facts.published_for(db, class_id, user.id)
  claim succeeds == (facts.takes(db, user.id, class_id) or facts.teaches(db, user, class_id))
  claim if succeeds {
    match result {
      :unpublished => db.lineups.row(class_id) is none
      :left_out => db.lineups.row(class_id) is not none and own is none
      :placed(shown, me) => own is some(station)
        and station.cook_ids.get(me) == user.id
        and shown.number == station.number
        and shown.names == station.cook_ids.map(id => account.name_of(db, id))
        and shown.comparison == station.comparison
    }
  }

  viewer = access.viewer(db, user, class_id)
  if not db.lineups.has(class_id) { return :unpublished }
  (station, me) = access.own_station(db, viewer) else return :left_out
  :placed(StationForStudent(db, station), me)
}

// The chef publishes just what they were looking at, or is told that it has changed.
export mutation publish(user: User, edit db: State, edit tx: Tx, seen: Seen<Plan>) {
  claim if succeeds {
    db.lineups.row(seen.value.class_id) is some(lineup)
      and lineup.stations == seen.value.stations
      and facts.follow_plan(old db, seen.value.class_id, lineup.stations)
  }

  claim if succeeds {
    every station in seen.value.stations {
      facts.may_cook_together(old db, seen.value.class_id, station.cook_ids)
    }
  }

  class_id = seen.value.class_id
  plan = seating.plan_for(db, access.chef(db, user, class_id))
  seen.check_unchanged(
    plan,
    message: "The pairs or their figures have changed. Look again, and then publish.",
  )
  if plan.stations.is_empty() { fail calls.invalid("There are no pairs to publish yet.") }
  check_nobody_is_disabled(user, db, tx.members, plan)
  check_nobody_is_kept_apart(user, db, tx.members, plan)
  check_station_sizes(plan)
  db.lineups.put(class_id, Lineup { published_at: tx.now, stations: plan.stations })
}

fn check_nobody_is_disabled(user: User, db: State, accounts: Members, plan: Plan) {
  claim if succeeds {
    every station in plan.stations {
      every id in station.cook_ids { accounts.get(id)?.disabled != true }
    }
  }

  placed = plan.stations.flat_map(station => station.cook_ids)
  disabled = placed.filter(id => account.is_disabled(accounts, id))
  if not disabled.is_empty() {
    names = labels_of(user, db, accounts, plan.class_id, disabled).join(", ")
    verb = if disabled.size == 1 { "is" } else { "are" }
    fail calls.invalid("{names} {verb} disabled. Take them off their station, and then publish.")
  }

  prove every station in plan.stations {
    every id in station.cook_ids { placed.has(id) and accounts.get(id)?.disabled != true }
  }
}

fn check_nobody_is_kept_apart(user: User, db: State, accounts: Members, plan: Plan) {
  apart = db.kept_apart_in(plan.class_id)
  clashing = plan.stations.filter_map(station => apart.first_among(station.cook_ids))
  if clashing.first() is some((one, other)) {
    names = labels_of(user, db, accounts, plan.class_id, [one, other]).join(" and ")
    fail calls.invalid("{names} are kept apart. Put them at different stations, and then publish.")
  }
}

fn check_station_sizes(plan: Plan) {
  for station in plan.stations {
    if not 2 <= station.cook_ids.size <= 3 {
      fail calls.invalid("Station {station.number} needs two or three cooks.")
    }
  }
}

// Names these students for a refusal, with the address of any who has a namesake.
fn labels_of(user: User, db: State, accounts: Members, class_id: Str, ids: [Text]) -> List<Text> {
  students = roster.roster_for(user, db, accounts, class_id)
  ids.map(id => students.label(id, account.name_of(db, id)))
}

// This takes the time of the pairs that the chef saw, so that it can't take down newer ones.
export mutation take_down(user: User, edit db: State, class_id: Text, published_at: Seen<Moment>) {
  _ = access.chef(db, user, class_id)
  lineup = db.lineups.get(class_id) else return
  published_at.check_unchanged(lineup.published_at)
  db.lineups.remove(class_id)
}
