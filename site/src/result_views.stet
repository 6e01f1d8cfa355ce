// A closed tasting, with each score set against the chef's.
import icons { Icon }
import ../../share/accounts { Roster }
import ../../share/lean { average, signed }
import ../../share/tastes { highest_score, lowest_score, Taste }
import ../../src/dishes
import ../../src/results { DishResult }
import ../../src/roster
import ../../src/scoring { Sheet }
import ./lean_tables { StudentTable }
import ./rename { RenameButton }
import ./taste_parts { TasteName }

// Only the chef may ask for the roster, so a student's results go without one.
pub view ChefResults(sheet: Sheet) {
  live roster = Server.roster.of_class(sheet.class_id)

  if @roster is some(roster) { <TastingResults sheet={sheet} roster={roster}/> }
}

pub view TastingResults(sheet: Sheet, roster: Roster = Roster {}) {
  live found = Server.results.of_tasting(sheet.id)

  <div class="row legend">
    <span class="muted">"These scores are final."</span>
    <span><Icon name={icons.chef_hat}/>"The chef's score"</span>
    <span>
      <i class="dot"></i> if sheet.is_chef { "A student's" } else { "Yours" }
    </span>
  </div>
  if @found is some(found) {
    <ol class="dishes results">
      for dish in found.dishes {
        <DishCard dish={dish} roster={roster} is_chef={sheet.is_chef}/>
      }
    </ol>
    if sheet.is_chef {
      <section>
        <h2>"How each student did in this tasting"</h2>
        <StudentTable
          class_id={sheet.class_id}
          readings={found.readings}
          roster={roster}
          marks={:results}
        />
      </section>
    }
  }
}

view DishCard(dish: DishResult, roster: Roster, is_chef: Bool) {
  <li class="card stack">
    <div class="row title">
      <h2>{dish.name}</h2>
      if is_chef {
        <RenameButton kind={:dish} id={dish.id} name={dish.name}/>
      }
      if not dish.is_counted { <span class="badge warning">"Not counted"</span> }
      if is_chef {
        <span class="muted end">"Tasted by {dish.tasters.size}"</span>
      } else if dish.tasters.is_empty() {
        <span class="muted end">"You didn't finish scoring this"</span>
      }
    </div>
    for taste in Taste.all {
      <div class="spread taste-{taste.name}">
        <div class="row">
          <TasteName taste={taste}/>
          <span class="end verdict">{verdict(dish, taste, is_chef)}</span>
        </div>
        <DotPlot dish={dish} roster={roster} taste={taste}/>
      </div>
    }
    if is_chef { <CountSwitch dish={dish}/> }
  </li>
}

view CountSwitch(dish: DishResult) {
  live is_counted = Server.dishes.set_counted.pending_for(dish.id)?.is_counted else dish.is_counted

  <label class="counted">
    <input
      type="checkbox"
      role="switch"
      aria-label="Count {dish.name} toward palates and pairs"
      checked={@is_counted}
      on.change={Server.dishes.set_counted(dish.id, checked)}
    />
    "Count toward palates and pairs"
  </label>
}

fn verdict(dish: DishResult, taste: Taste, is_chef: Bool) -> Text {
  (chef, count) = (dish.chef.at(taste), dish.tasters.size)
  if count == 0 { return "Chef {chef}" }
  total = dish.tasters.sum(taster => Int(taster.scores.at(taste)))
  if is_chef {
    return "Chef {chef}, class {signed(average(total - chef * count, count))}"
  }

  if total == chef { return "Chef {chef}, you {total}: spot on" }
  "Chef {chef}, you {total}: {(total - chef).abs()} {if total > chef { "above" } else { "below" }}"
}

// The verdict beside this says the same in words.
view DotPlot(dish: DishResult, roster: Roster, taste: Taste) {
  <div class="plot" aria-hidden="true">
    for score in lowest_score..=highest_score {
      names = dish.tasters
        .filter(taster => taster.scores.at(taste) == score)
        .map(it => roster.label(it.id, it.name))
      <div class="stop-{score}" title={names.join(", ")}>
        <span class="dots">
          for _ in 0..names.size { <i class="dot"></i> }
        </span>
        if dish.chef.at(taste) == score {
          <span class="mark chef"><Icon name={icons.chef_hat}/>"{score}"</span>
        } else {
          <span class="mark">"{score}"</span>
        }
      </div>
    }
  </div>
}
