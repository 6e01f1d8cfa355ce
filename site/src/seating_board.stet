// The stations, and the students whom the chef drags between them.
import icons { Icon }
import extra/sortable
import ../../share/accounts { Roster }
import ../../share/lean { Leans, points, signed }
import ../../share/tastes { Taste }
import ../../src/board { Notes, Reunion, StationNotes }
import ../../src/comparison { Comparison }
import ../../src/seating { Cook, Place, Plan }
import ../../src/state { Station, StationNumber }
import ./student_name { StudentName }
import ./taste_parts { CheckBadge }

pub view SeatingBoard(plan: Plan, notes: Notes, roster: Roster) {
  // A move shows at once, and goes back if the server refuses it.
  live cooks = plan.cooks.map(cook => Cook {
    ..cook,
    place: Server.seating.move.pending.last_where(
      call => call.args.student_id == cook.id
    )?.args.place else cook.place,
  })

  live places = places_for(@cooks)
  live lists = @places.map(place => @cooks.filter(cook => cook.place == place))
  live board = sortable.board(
    @lists,
    cook => cook.id,
    cook => roster.label(cook.id, cook.name),
    on.move: Server.seating.move(plan.class_id, value.id, @places[value.to.list]),
  )

  <div class="with-aside seating">
    <div class="tiles">
      if plan.stations.is_empty() {
        <p class="empty intro">
          "Drag anyone who is away to Sitting out, and press Suggest pairs. Students are paired so that their errors cancel, and you can rearrange them before you publish."
        </p>
      }
      for index, place in @places key index {
        :station(number) = place else continue
        station = copy plan.stations.first_where(it => it.number == number)
        noted = copy notes.stations.first_where(it => it.number == number)
        <StationCard
          number={number}
          station={station}
          notes={noted}
          roster={roster}
          on.lock={Server.seating.set_locked(plan.class_id, number, value)}
        >
          <sortable.Column board={@board} index={index} label="Station {number}">
            view row(cook) {
              <CookRow leans={leans_of(station, cook.id)}>
                <StudentName roster={roster} id={cook.id} name={cook.name}/>
              </CookRow>
            }
          </sortable.Column>
        </StationCard>
      }
    </div>
    <div class="stack benches">
      for index, label in ["Sitting out", "Not placed"] key index {
        <div class="card stack bench">
          <h3>{label}</h3>
          <sortable.Column board={@board} index={index} label={label}>
            view row(cook) {
              <CookRow leans={none}>
                <StudentName roster={roster} id={cook.id} name={cook.name}/>
              </CookRow>
            }
          </sortable.Column>
        </div>
      }
      <p class="muted">
        "Drag a student to move them. Suggestions skip anyone who is sitting out, and any station that you lock. The figures are points above or below your scores, on the dishes that a station's cooks all tasted."
      </p>
    </div>
  </div>
}

// The two benches come first, and an empty station comes last, for starting a new pair.
fn places_for(cooks: [Cook]) -> List<Place> {
  numbers = cooks.map(cook => if cook.place is :station(number) { Int(number) } else { 0 })
  var places: List<Place> = [:sitting_out, :unplaced]
  for number in 1..=(numbers.max() else 0) + 1 {
    if StationNumber.of(number) is some(valid) { places.push(:station(valid)) }
  }

  places
}

fn leans_of(station: Station?, cook_id: Str) -> Leans? {
  found = try station
  (try found.comparison).leans.get(try found.cook_ids.find(cook_id))
}

view StationCard(
  number: Int,
  station: Station?,
  notes: StationNotes?,
  roster: Roster,
  on.lock: Bool,
  children: view(),
) {
  live is_locked = notes?.is_locked == true

  <div
    id="station-{number}"
    class="card stack station"
    class.vacant={station is none}
    class.locked={@is_locked}
  >
    <div class="row">
      <h3>"Station {number}"</h3>
      if 2 <= (station?.cook_ids.size else 0) <= 3 {
        <button
          class="ghost small lock"
          aria-label="{if @is_locked { "Unlock" } else { "Lock" }} station {number}"
          on.click={on.lock(not @is_locked)}
        >
          <Icon name={if @is_locked { icons.lock } else { icons.lock_open }}/>
          if @is_locked { "Locked" }
        </button>
      }
      if station is some(taken) { <StationBadge station={taken}/> }
    </div>
    if station?.comparison is not none {
      <div class="cook headings">
        <span></span>
        for taste in Taste.all { <span class="taste-{taste.name}">{taste.name}</span> }
      </div>
    }
    children()
    if station?.comparison is some(compared) { <Totals compared={compared}/> }
    if notes is some(noted) {
      <Remarks notes={noted} is_trio={station?.cook_ids.size == 3} roster={roster}/>
    }
  </div>
}

view Remarks(notes: StationNotes, is_trio: Bool, roster: Roster) {
  for i, (one, other) in notes.kept_apart key i {
    <p class="alert warning">"{both(roster, one, other)} are kept apart."</p>
  }
  for i, line in reunion_lines(notes.reunions, is_trio, roster) key i {
    <p class="reunion muted"><Icon name={icons.history}/><span>{line}</span></p>
  }
}

fn reunion_lines(reunions: [Reunion], is_trio: Bool, roster: Roster) -> List<Text> {
  if is_trio and reunions is [a, b, c] and a.round == b.round and b.round == c.round {
    return ["All three were together in round {a.round}."]
  }

  reunions.map(it => "{both(roster, it.one, it.other)} were together in round {it.round}.")
}

fn both(roster: Roster, one: Cook, other: Cook) -> Text {
  "{roster.label(one.id, one.name)} and {roster.label(other.id, other.name)}"
}

view StationBadge(station: Station) {
  if station.cook_ids.size == 1 {
    <span class="badge warning">"Needs a partner"</span>
  } else if station.cook_ids.size > 3 {
    <span class="badge warning">"Too many"</span>
  } else if station.comparison?.double_check is some(taste) {
    <CheckBadge taste={taste}/>
  } else {
    <span class="badge">"No dish in common"</span>
  }
}

view Totals(compared: Comparison) {
  <div class="together"><CookRow leans={compared.together}>"Together"</CookRow></div>
  <small class="muted">
    "{points(compared.distance_together)} off together, {points(compared.distance_apart)} apart · {compared.dish_count.with_noun("shared dish", "shared dishes")}"
  </small>
}

view CookRow(leans: Leans?, children: view()) {
  <div class="cook">
    <span>children()</span>
    if leans is some(known) {
      for taste in Taste.all {
        <span title={taste.label}>{signed(known.at(taste))}</span>
      }
    }
  </div>
}
