// What a student is told about their published pair.
import ../../share/lean { signed, tendency }
import ../../share/tastes { Taste }
import ../../src/comparison { Comparison }
import ../../src/lineups { Assignment, StationForStudent }
import ./taste_parts { LeanBar, TasteName }

pub view PartnerCard(assignment: Assignment) {
  match assignment {
    :unpublished => {}
    :left_out => <p class="alert">
      "The pairs are out, and you aren't in one this time. Ask your chef where to cook."
    </p>
    :placed(station, me) => <StationCard station={station} me={me}/>
  }
}

view StationCard(station: StationForStudent, me: Int) {
  live names: List<Text> =
    List.filled_by(station.names.size, i => if i == me { "You" } else { station.names[i] })
  live partners = station.names[..me] + station.names[me + 1..]

  <div class="card stack partner">
    <hgroup>
      <p class="muted">"Station {station.number}"</p>
      <h2>"You're cooking with {@partners.join(" and ")}"</h2>
    </hgroup>
    if station.comparison is some(compared) {
      <div class="advice taste-{compared.double_check.name}">
        <h3>"Double-check the {compared.double_check.noun} together"</h3>
        <p>{advice(compared)}</p>
      </div>
      <div class="tiles gauges">
        for taste in Taste.all {
          <Balance taste={taste} names={@names} compared={compared}/>
        }
      </div>
      <small class="muted">
        "How far you each landed from the chef, on the {compared.dish_count.with_noun("dish", "dishes")} that you have in common."
      </small>
    } else {
      <div class="advice">
        <h3>"Double-check all three tastes together"</h3>
        <p>"You have no tasted dish in common yet, so there's nothing to compare."</p>
      </div>
    }
  </div>
}

fn advice(compared: Comparison) -> Text {
  taste = compared.double_check
  match tendency(compared.together.at(taste)) {
    :underseasons => "Between you, you taste more {taste.noun} than the chef does. When it seems just right, it may need a little more."
    :overseasons => "Between you, you taste less {taste.noun} than the chef does. Stop a little before it seems just right."
    :in_tune => "Your errors nearly cancel on every taste, but this is the one to watch. Taste separately, and meet in the middle."
  }
}

view Balance(taste: Taste, names: List<Text>, compared: Comparison) {
  <div class="balance">
    <TasteName taste={taste}/>
    for i, name in names key i {
      <BalanceRow name={name} taste={taste} lean={compared.leans[i].at(taste)}/>
    }
    <BalanceRow name="Together" taste={taste} lean={compared.together.at(taste)}/>
  </div>
}

view BalanceRow(name: Str, taste: Taste, lean: Int) {
  <p><span>{name}</span><LeanBar taste={taste} lean={lean}/><span>{signed(lean)}</span></p>
}
