// The dishes of a tasting that hasn't closed, each with the scales that it's scored on.
import icons { Icon }
import widgets/dialog
import ../../share/tastes { finished, highest_score, lowest_score, Score, Taste }
import ../../src/dishes
import ../../src/scoring { Sheet, SheetDish }
import ./cover_switch { CoverSwitch, score_cover }
import ./layout { Field }
import ./rename { RenameButton }
import ./taste_parts { TasteName }

pub view ScoreSheet(sheet: Sheet) {
  live scored = sheet.dishes.count(is_scored)
  live cover = score_cover(sheet)

  <div class="stack">
    <p class="muted">
      "Score each taste from 1, for none at all, to 9, for overpowering. "
      if sheet.is_chef {
        "Students can't see your scores until you close the tasting."
      } else {
        "Each tap is saved, and you can change your mind until the chef closes the tasting."
      }
    </p>
    if not sheet.dishes.is_empty() {
      <div class="row">
        <p class="scored" role="status">
          "You've scored {@scored} of {sheet.dishes.size.with_noun("dish", "dishes")}."
        </p>
        if sheet.is_chef { <CoverSwitch cover={@cover}/> }
      </div>
    }
    <ol class="dishes">
      for dish in sheet.dishes {
        <DishCard dish={dish} is_chef={sheet.is_chef} is_covered={@cover.is_on}/>
      }
    </ol>
    if sheet.is_chef { <NewDishForm tasting_id={sheet.id}/> }
  </div>
}

fn is_scored(dish: SheetDish) -> Bool { finished(dish.my_scores) is not none }

view DishCard(dish: SheetDish, is_chef: Bool, is_covered: Bool) {
  live left = Taste.all.count(taste => dish.my_scores.at(taste) is none)
  live is_blank = @left == Taste.all.size

  <li class="card stack">
    <div class="row title">
      <h2>{dish.name}</h2>
      if is_chef {
        <RenameButton kind={:dish} id={dish.id} name={dish.name}/>
        <RemoveDishButton dish={dish}/>
      }

      // These are there from the start, so that the first tap doesn't move the scales.
      <div class="row end">
        if not is_covered { <ClearButton dish={dish} disabled={@is_blank}/> }
        if @left == 0 {
          <span class="badge success">"Scored"</span>
        } else {
          <span class="badge" class.warning={not @is_blank}>"{@left} to go"</span>
        }
      </div>
    </div>
    if not is_covered {
      for taste in Taste.all { <Scale dish={dish} taste={taste}/> }
    } else if @left > 0 {
      <p class="muted">"Uncover your scores to finish this one."</p>
    }
  </li>
}

// A tap shows at once, and goes back if the server refuses it.
view Scale(dish: SheetDish, taste: Taste) {
  live sending = Server.scoring.set.pending.last_where(call => {
    call.args.dish_id == dish.id and call.args.taste == taste
  })

  live chosen = if @sending is some(call) {
    some(call.args.score)
  } else {
    dish.my_scores.at(taste)
  }

  <div class="scale taste-{taste.name}" role="radiogroup" aria-label="{taste.label} of {dish.name}">
    <TasteName taste={taste}/>
    <div class="notches">
      for number in lowest_score..=highest_score {
        score = Score.of(number) else continue
        <label class.below={score < (@chosen else 0)}>
          <input
            type="radio"
            name="score-{dish.id}-{taste.name}"
            aria-label="{dish.name}: {taste.noun} {score}"
            data-never-store=""
            checked={@chosen == score}
            on.change={Server.scoring.set(dish.id, taste, score)}
          />
          "{score}"
        </label>
      }
    </div>
  </div>
}

view ClearButton(dish: SheetDish, disabled: Bool) {
  <button
    class="ghost small"
    disabled={disabled}
    aria-label="Clear {dish.name}"
    on.click={await Server.scoring.clear(dish.id)}
  >
    "Clear"
  </button>
}

view RemoveDishButton(dish: SheetDish) {
  <button
    class="ghost icon small"
    aria-label="Remove {dish.name}"
    on.click={
      if await dialog.confirm("Remove {dish.name}?", accept: "Remove", is_destructive: true) {
        await Server.dishes.remove(dish.id)
      }
    }
  >
    <Icon name={icons.trash_2}/>
  </button>
}

view NewDishForm(tasting_id: Text) {
  <form
    class="add-form"
    on.submit={
      _ = await Server.dishes.add(tasting_id, form)
      form.reset()
    }
  >
    <Field label="New dish" name="name" placeholder="Chicken broth" autocomplete="off" required/>
    <button>"Add dish"</button>
  </form>
}
