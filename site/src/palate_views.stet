// How far one student lands from the chef, as they and their chef see it.
import ../../share/lean { Leans, signed, tendency }
import ../../share/tastes { Taste }
import ../../src/palates { Profile }
import ./lean_tables { TastingTable }
import ./miss_list { MissList }
import ./taste_parts { LeanBar, TasteName }

pub view PalateProfile(profile: Profile, empty: Str) {
  if profile.overall.leans is some(leans) {
    <p class="muted">
      "How far above or below the chef, on average, over {profile.overall.dish_count.with_noun("dish", "dishes")}."
    </p>
    <div class="tiles gauges">
      for taste in Taste.all { <Gauge taste={taste} leans={leans}/> }
    </div>
    <h3>"Tasting by tasting"</h3>
    <TastingTable readings={profile.by_tasting}/>
  } else {
    <p class="empty">{empty}</p>
  }

  // A dish that wasn't finished gives no lean, but may still have a miss.
  <MissList misses={profile.biggest_misses}/>
}

view Gauge(taste: Taste, leans: Leans) {
  live lean = leans.at(taste)

  <div class="card stack gauge">
    <div class="row"><TasteName taste={taste}/><strong class="end">{signed(@lean)}</strong></div>
    <LeanBar taste={taste} lean={@lean}/>
    <div class="axis" aria-hidden="true">
      <span>"Below"</span><span>"Chef"</span><span>"Above"</span>
    </div>
    match tendency(@lean) {
      :in_tune => <p><b>"In tune."</b>" Averages less than half a point from the chef."</p>
      :underseasons => <p>
        <b>"Tends to underseason."</b>
        " Tastes more {taste.noun} than the chef does, so is likely to stop too soon."
      </p>
      :overseasons => <p>
        <b>"Tends to overseason."</b>
        " Tastes less {taste.noun} than the chef does, so is likely to add too much."
      </p>
    }
  </div>
}
