// One tasting, as its chef or a student sees it.
import icons { Icon }
import router
import widgets/dialog
import ../../src/dishes
import ../../src/scoring { Sheet, SheetDish }
import ../../src/tastings
import ./layout { Field, Shell }
import ./rename { RenameButton }
import ./tasting_list { StageBadge }

view TastingScreen(id: Text) at "/tastings/{id}" in Shell {
  live sheet = await Server.scoring.sheet(id)

  <title>{@sheet.title}</title>
  <a class="back" href="/classes/{@sheet.class_id}">
    <Icon name={icons.arrow_left}/>
    {@sheet.class_name}
  </a>
  <header>
    <div class="row title">
      <h1>{@sheet.title}</h1>
      if @sheet.is_chef {
        <RenameButton kind={:tasting} id={id} name={@sheet.title}/>
      }
      <StageBadge stage={@sheet.stage}/>
    </div>
    if @sheet.is_chef and @sheet.stage != :closed { <ChefButtons sheet={@sheet}/> }
  </header>
  <ol class="dishes">
    for dish in @sheet.dishes { <DishCard dish={dish} is_chef={@sheet.is_chef}/> }
  </ol>
  if @sheet.is_chef { <NewDishForm tasting_id={id}/> }
}

view ChefButtons(sheet: Sheet) {
  action delete() {
    skip if running

    if await dialog.confirm("Delete {sheet.title}?", accept: "Delete", is_destructive: true) {
      await Server.tastings.delete(sheet.id)
      router.replace("/classes/{sheet.class_id}")
    }
  }

  <div class="row">
    <button class="ghost" on.click={delete()}>"Delete tasting"</button>
    if sheet.stage is :preparing {
      <button class="primary" on.click={await Server.tastings.open(sheet.id)}>
        "Open to students"
      </button>
    }
  </div>
}

view DishCard(dish: SheetDish, is_chef: Bool) {
  <li class="card stack">
    <div class="row title">
      <h2>{dish.name}</h2>
      if is_chef {
        <RenameButton kind={:dish} id={dish.id} name={dish.name}/>
        <RemoveDishButton dish={dish}/>
      }
    </div>
  </li>
}

view RemoveDishButton(dish: SheetDish) {
  <button
    class="ghost icon small"
    aria-label="Remove {dish.name}"
    on.click={
      if await dialog.confirm("Remove {dish.name}?", accept: "Remove", is_destructive: true) {
        await Server.dishes.remove(dish.id)
      }
    }
  >
    <Icon name={icons.trash_2}/>
  </button>
}

view NewDishForm(tasting_id: Text) {
  <form
    class="add-form"
    on.submit={
      _ = await Server.dishes.add(tasting_id, form)
      form.reset()
    }
  >
    <Field label="New dish" name="name" placeholder="Chicken broth" autocomplete="off" required/>
    <button>"Add dish"</button>
  </form>
}
