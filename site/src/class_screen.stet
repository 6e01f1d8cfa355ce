// A class's first screen.
import router
import ../../src/classes
import ../../src/tastings
import ./class_header { ClassHeader }
import ./layout { Field, Shell }
import ./tasting_list { TastingList }

view ClassScreen(id: Text) at "/classes/{id}" in Shell {
  live class = await Server.classes.summary(id)
  live all = await Server.tastings.list(id)

  <ClassHeader class={@class} section={:tastings}/>
  if @class.is_chef {
    <NewTastingForm class_id={id}/>
    <TastingList all={@all} empty="No tastings yet. Students won't see one until you open it."/>
  } else {
    <TastingList all={@all} empty="Your chef hasn't opened a tasting yet."/>
  }
}

view NewTastingForm(class_id: Text) {
  <form
    class="add-form"
    on.submit={
      id = await Server.tastings.add(class_id, form)
      router.push("/tastings/{id}")
    }
  >
    <Field label="New tasting" name="title" placeholder="Week 1: Stocks and broths" required/>
    <button class="primary">"Add tasting"</button>
  </form>
}
