// A station in the chef's list of the published pairs, or of a round.
import ../../share/accounts { Roster }
import ../../src/lineups { StationForChef }
import ./student_name { StudentName }
import ./taste_parts { CheckBadge }

// The children go below the station's number.
pub view StationRow(station: StationForChef, roster: Roster, children: view()) {
  <li>
    <div>
      <span class="names">
        for i, id in station.cook_ids key id {
          if i > 0 { " & " }
          <StudentName roster={roster} id={id} name={station.names[i]}/>
        }
      </span>
      <small>"Station {station.number}"</small>
      children()
    </div>
    <CheckBadge taste={station.comparison?.double_check}/>
  </li>
}
