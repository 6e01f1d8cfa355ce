// The chef's working plan of who cooks at which station. Students never see it.
import calls
import server/backend { User }
import ./access { Viewer }
import ./account
import ./comparison
import ./matching
import ./misses { Palate }
import ./palates
import ./state { State, Station }

pub type Place = state.Place

pub data Cook { key id: Text, name: Text, place: Place }

// `stations` has just those that someone is at.
pub data Plan { class_id: Text, cooks: List<Cook>, stations: List<Station> }

export query plan(user: User, db: State, class_id: Text) -> Plan {
  plan_for(db, access.chef(db, user, class_id))
}

pub fn plan_for(db: State, chef: Viewer) -> Plan {
  proved require chef.is_chef

  cooks = cooks_of(db, chef)
  dishes = palates.benchmarks(db, chef)
  cooks_palates = cooks.map(cook => palates.palate_of(db, chef, cook.id, dishes))
  Plan { class_id: chef.class_id, cooks, stations: stations_of(cooks, cooks_palates) }
}

// Takes each cook's palate, in the same order.
fn stations_of(cooks: [Cook], cooks_palates: [Palate]) -> List<Station> {
  var stations = List<Station>()
  everyone = List.filled_by(cooks.size, i => Int(i))
  for number in 1..=state.max_students {
    here = everyone.filter(i => cooks[i].place is :station(at) and at == number)
    if here.is_empty() { continue }
    partners = here.map(i => cooks_palates[i])
    compared = if partners.size > 1 { comparison.compare(partners) } else { none }
    stations.push(Station { number, cook_ids: here.map(i => cooks[i].id), comparison: compared })
  }

  stations
}

fn cooks_of(db: State, chef: Viewer) -> List<Cook> {
  cooks = access.student_ids(db, chef).map(id => Cook {
    id,
    name: account.name_of(db, id),
    place: db.places.get((chef.class_id, id)) else :unplaced,
  })

  cooks.sorted_by(cook => cook.name.lower_ascii())
}

// Rearranges everyone who isn't sitting out.
export mutation suggest(user: User, edit db: State, class_id: Text) {
  chef = access.chef(db, user, class_id)
  present = cooks_of(db, chef).filter(cook => cook.place != :sitting_out)
  dishes = palates.benchmarks(db, chef)
  teams = matching.suggest(present.map(cook => palates.palate_of(db, chef, cook.id, dishes)))
  if teams.is_empty() {
    fail calls.invalid(
      "There's nobody to pair yet. Two students have to share a dish in a closed tasting."
    )
  }

  for i, cook in present {
    place: Place = match teams.find_where(team => team.has(i)) {
      some(at) => :station(at + 1)
      none => :unplaced
    }

    db.places.put((class_id, cook.id), place)
  }
}

export mutation move(user: User, edit db: State, class_id: Text, student_id: Text, place: Place) {
  _ = access.chef(db, user, class_id)
  if not db.seats.has((class_id, student_id)) { fail calls.not_found("They aren't in this class.") }
  db.places.put((class_id, student_id), place)
}
