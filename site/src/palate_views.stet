// Drawings and tables of how far someone lands from the chef.
import icons { Icon }
import extra/data_table
import ../../share/accounts { Roster }
import ../../share/lean { Leans, signed, tendency }
import ../../share/tastes { Taste }
import ../../src/palates { Profile, Reading }
import ./miss_list { MissList }
import ./student_name { DisabledMark, Email }
import ./taste_parts { LeanBar, TasteName }

pub view PalateProfile(profile: Profile, empty: Str) {
  if profile.overall.leans is some(leans) {
    <p class="muted">
      "How far above or below the chef, on average, over {profile.overall.dish_count.with_noun("dish", "dishes")}."
    </p>
    <div class="tiles gauges">
      for taste in Taste.all { <Gauge taste={taste} leans={leans}/> }
    </div>
    <h3>"Tasting by tasting"</h3>
    <ReadingTable readings={profile.by_tasting} subject={:tasting}/>
  } else {
    <p class="empty">{empty}</p>
  }

  // A dish that wasn't finished gives no lean, but may still have a miss.
  <MissList misses={profile.biggest_misses}/>
}

view Gauge(taste: Taste, leans: Leans) {
  live lean = leans.at(taste)

  <div class="card stack gauge">
    <div class="row"><TasteName taste={taste}/><strong class="end">{signed(@lean)}</strong></div>
    <LeanBar taste={taste} lean={@lean}/>
    <div class="axis" aria-hidden="true">
      <span>"Below"</span><span>"Chef"</span><span>"Above"</span>
    </div>
    match tendency(@lean) {
      :in_tune => <p><b>"In tune."</b>" Averages less than half a point from the chef."</p>
      :underseasons => <p>
        <b>"Tends to underseason."</b>
        " Tastes more {taste.noun} than the chef does, so is likely to stop too soon."
      </p>
      :overseasons => <p>
        <b>"Tends to overseason."</b>
        " Tastes less {taste.noun} than the chef does, so is likely to add too much."
      </p>
    }
  </div>
}

// What each of a table's rows is about, and links to.
pub type Subject = tasting | student(class_id: Text)

// The class's list marks who is disabled and has every address. Other tables have only namesakes'.
pub view ReadingTable(
  readings: List<Reading>,
  subject: Subject,
  roster: Roster = Roster {},
  is_class_list: Bool = false,
) {
  live is_of_students = subject is :student(_)
  live columns = [
    data_table.column(
      "name",
      if @is_of_students { "Student" } else { "Tasting" },
      cell_class: "wrap",
    ),
    data_table.column("dish_count", "Dishes"),
    data_table.column("leans.salt", Taste.salt.label),
    data_table.column("leans.sour", Taste.sour.label),
    data_table.column("leans.sweet", Taste.sweet.label),
  ]
  live table = data_table.table(
    readings,
    reading => reading.id,
    @columns,
    default_sort: if @is_of_students { "name" } else { "" },
    is_paged: false,
  )

  <data_table.Table table={@table} label="Leans" empty="Nobody has joined yet." class="readings">
    view cell(reading, field) {
      if Taste.from_name(field.cut('.').1 else "") is some(taste) {
        <LeanCell taste={taste} lean={reading.leans?.at(taste)}/>
      } else if field == "name" {
        match subject {
          :tasting => <a href="/tastings/{reading.id}">{reading.name}</a>
          :student(class_id) => <a href="/classes/{class_id}/students/{reading.id}">
            // A student chooses their name, and it may be invisible.
            <Icon name={icons.user}/>
            {reading.name}
          </a>
        }
        if is_class_list {
          <DisabledMark roster={roster} id={reading.id}/>
          <Email address={roster.email(reading.id)}/>
        } else {
          <Email address={roster.email_if_needed(reading.id)}/>
        }
      } else {
        "{reading.dish_count}"
      }
    }
  </data_table.Table>
}

view LeanCell(taste: Taste, lean: Int?) {
  if lean is some(known) {
    <span class="lean-cell"><LeanBar taste={taste} lean={known}/>{signed(known)}</span>
  } else {
    <span class="muted">"–"</span>
  }
}
