// A station in the chef's list of the published pairs, or of a round.
import ../../share/accounts { Roster }
import ../../share/tastes { Taste }
import ../../src/lineups { ListedStation }
import ./student_name { StudentName }

// The children go below the station's number.
pub view StationRow(station: ListedStation, roster: Roster, children: view()) {
  <li>
    <div>
      <span class="names">
        for i, id in station.cook_ids key id {
          if i > 0 { " & " }
          <StudentName roster={roster} id={id} name={station.names[i]}/>
        }
      </span>
      <small>"Station {station.number}"</small>
      children()
    </div>
    <CheckBadge taste={station.comparison?.double_check}/>
  </li>
}

pub view CheckBadge(taste: Taste?) {
  if taste is some(known) {
    <span class="badge check taste-{known.name}">"Check {known.noun}"</span>
  } else {
    <span class="badge">"Check all three"</span>
  }
}
