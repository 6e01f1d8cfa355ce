// Where the chef arranges the pairs.
import icons { Icon }
import widgets/dialog
import ../../src/classes
import ../../src/seating { Plan }
import ./class_header { ClassHeader }
import ./layout { Shell }
import ./seating_board { SeatingBoard }

view PairsScreen(id: Text) at "/classes/{id}/pairs" in Shell {
  live class = await Server.classes.summary(id)
  live plan = await Server.seating.plan(id)

  <ClassHeader class={@class} section={:pairs}/>
  <div class="row"><SuggestButton plan={@plan}/></div>
  <SeatingBoard plan={@plan}/>
}

view SuggestButton(plan: Plan) {
  <button
    class.primary={plan.stations.is_empty()}
    on.click={
      detail = "This replaces the arrangement below, apart from who is sitting out."
      if plan.stations.is_empty()
          or await dialog.confirm("Start over?", detail, accept: "Start over") {
        await Server.seating.suggest(plan.class_id)
      }
    }
  >
    <Icon name={icons.shuffle}/>
    "Suggest pairs"
  </button>
}
