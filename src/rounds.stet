// A class's finished rounds. Each is a copy of the pairs as they were published.
import calls { Seen }
import server/backend { Tx, User }
import ../share/tastes { Taste }
import ./access
import ./account
import ./facts
import ./lineups { StationForChef }
import ./state { Round, State }

// This takes the time of the pairs that the chef saw, so that it can't record newer ones.
export mutation finish(
  user: User,
  edit db: State,
  edit tx: Tx,
  class_id: Text,
  published_at: Seen<Moment>,
) {
  claim succeeds
    == (facts.teaches(old db, user, class_id)
      and (old db).lineups.row(class_id)?.published_at == published_at.value)
  claim if succeeds {
    db.rounds.row((class_id, (old db).round_count(class_id) + 1))?.stations
      == (old db).lineups.row(class_id)?.stations
  }

  // It takes the pairs down and unlocks every station, but moves nobody.
  claim if succeeds {
    db.lineups.row(class_id) is none and db.locks.row(class_id) is none
  }

  claim identical(db.places, old db.places)

  _ = access.chef(db, user, class_id)
  lineup = db.lineups.get(class_id)
    else fail calls.invalid("Nothing is published, so there's no round to finish.")
  published_at.check_unchanged(
    lineup.published_at,
    message: "Other pairs have been published since. Look again, and then finish the round.",
  )
  round = Round { id: tx.new_id(), finished_at: tx.now, stations: lineup.stations }
  db.rounds.insert((class_id, db.round_count(class_id) + 1), round)
  db.lineups.remove(class_id)
  db.locks.remove(class_id)
}

// This goes by the round's id, since its number may since have gone to another.
export mutation delete(user: User, edit db: State, class_id: Text, id: Seen<Text>) {
  spec latest = (class_id, (old db).round_count(class_id))
  claim succeeds
    == (facts.teaches(old db, user, class_id) and (old db).rounds.row(latest)?.id == id.value)
  claim if succeeds { db.rounds.row(latest) is none }
  claim db.rounds.differs_only_at(old db.rounds, latest) and identical(db.lineups, old db.lineups)

  _ = access.chef(db, user, class_id)
  key = (class_id, db.round_count(class_id))
  round = db.rounds.get(key) else fail calls.not_found("That round has already been deleted.")
  id.check_unchanged(
    round.id,
    message: "That's no longer the latest round, so nothing was deleted.",
  )
  db.rounds.remove(key)
}

pub data ListedRound { key id: Text, number: Int, at: Moment, stations: List<StationForChef> }

// Gives the newest first.
export query of_class(user: User, db: State, class_id: Text) -> List<ListedRound> {
  claim if succeeds { facts.teaches(db, user, class_id) }

  _ = access.chef(db, user, class_id)
  all = db.rounds_of(class_id)
  listed = List.filled_by(all.size, i => ListedRound {
    id: all[i].id,
    number: i + 1,
    at: all[i].finished_at,
    stations: all[i].stations.map(station => StationForChef(db, station)),
  })

  listed.reversed()
}

// `double_check` is none if the partners had no dish in common.
pub data PastStation { key round: Int, at: Moment, partners: List<Text>, double_check: Taste? }

// Gives the newest first.
export query mine(user: User, db: State, class_id: Text) -> List<PastStation> {
  own = access.own_past_stations(db, access.viewer_of_student(db, user, class_id, user.id))
  past = List.filled_by(own.size, i => own[i].map(((at, station)) => PastStation {
    round: i + 1,
    at,
    partners: station.cook_ids.filter(id => id != user.id).map(id => account.name_of(db, id)),
    double_check: station.comparison?.double_check,
  }))

  past.filter_map(it => it).reversed()
}
