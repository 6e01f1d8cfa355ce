// What the chef's board says about each station, besides its figures. This is apart from the plan,
// since none of it is published, and a change to it doesn't put the pairs out of date.
import server/backend { User }
import ../share/rotation { AvoidedRounds }
import ./access
import ./facts
import ./seating { Cook }
import ./state { KeptApart, Round, State }

// Two cooks who have shared a station, and the latest round in which they did.
pub data Reunion { one: Cook, other: Cook, round: Int }

pub data StationNotes {
  key number: Int,
  is_locked: Bool,
  kept_apart: List<(Cook, Cook)>,
  reunions: List<Reunion>,
}

// `stations` has just those that someone is at.
pub data Notes { avoided_rounds: AvoidedRounds, stations: List<StationNotes> }

export query notes(user: User, db: State, class_id: Text) -> Notes {
  claim if succeeds { facts.teaches(db, user, class_id) }

  chef = access.chef(db, user, class_id)
  cooks = seating.cooks_of(db, chef)
  Notes {
    avoided_rounds: access.class(db, chef).avoided_rounds,
    stations: notes_on(
      cooks,
      db.locked_in(class_id),
      db.kept_apart_in(class_id),
      db.rounds_of(class_id),
    ),
  }
}

fn notes_on(cooks: [Cook], locked: [Int], apart: KeptApart, rounds: [Round]) -> List<StationNotes> {
  var stations = List<StationNotes>()
  for number in 1..=state.max_students {
    here = cooks.filter(cook => cook.is_at(number))
    if here.is_empty() { continue }
    twos = twos_of(here)
    stations.push(StationNotes {
      number,
      is_locked: locked.has(number),
      kept_apart: twos.filter(((one, other)) => apart.has(one.id, other.id)),
      reunions: twos.filter_map(((one, other)) => {
        latest = try rounds.find_last_where(round => round.were_together(one.id, other.id))
        some(Reunion { one, other, round: latest + 1 })
      }),
    })
  }

  stations
}

fn twos_of(cooks: [Cook]) -> List<(Cook, Cook)> {
  var twos = List<(Cook, Cook)>()
  for i, one in cooks {
    for other in cooks[i + 1..] { twos.push((copy one, copy other)) }
  }

  twos
}
