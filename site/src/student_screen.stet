// One student, as their chef sees them.
import icons { Icon }
import router
import widgets/dialog
import ../../share/accounts { with_email }
import ../../src/apart
import ../../src/palates
import ../../src/roster
import ./keep_apart { KeepApart }
import ./layout { Shell }
import ./palate_views { PalateProfile }
import ./student_name { DisabledMark, Email }

view StudentScreen(class_id: Text, id: Text) at "/classes/{class_id}/students/{id}" in Shell {
  live profile = await Server.palates.profile(class_id, id)
  live roster = await Server.roster.of_class(class_id)
  live classmates = await Server.apart.classmates(class_id, id)
  live name = @profile.overall.name

  action remove() {
    skip if running

    detail = "The class gets a new code, so that they can't join again by themselves. Their scores are kept."
    question = "Remove {with_email(@name, @roster.email(id))}?"
    if await dialog.confirm(question, detail, accept: "Remove", is_destructive: true) {
      await Server.roster.remove(class_id, id)
      router.replace("/classes/{class_id}/students")
    }
  }

  <title>{@name}</title>
  <a class="back" href="/classes/{class_id}/students">
    <Icon name={icons.arrow_left}/>"All students"
  </a>
  <header>
    <div>
      <div class="row title"><h1>{@name}</h1><DisabledMark roster={@roster} id={id}/></div>
      <Email address={@roster.email(id)}/>
    </div>
    <button class="ghost" on.click={remove()}>
      <Icon name={icons.user_minus}/>"Remove from class"
    </button>
  </header>
  <PalateProfile profile={@profile} empty="{@name} hasn't tasted a dish in a closed tasting yet."/>
  <KeepApart class_id={class_id} student_id={id} classmates={@classmates} roster={@roster}/>
}
