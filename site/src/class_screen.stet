// A class's first screen.
import router
import ../../src/classes
import ../../src/lineups
import ../../src/palates
import ../../src/rounds
import ../../src/tastings { TastingSummary }
import ./class_header { ClassHeader }
import ./layout { Field, Shell }
import ./palate_views { PalateProfile }
import ./partner_card { PartnerCard }
import ./past_stations { PastStations }
import ./tasting_list { TastingList }

view ClassScreen(id: Text) at "/classes/{id}" in Shell {
  live class = await Server.classes.summary(id)
  live all = await Server.tastings.list(id)

  <ClassHeader class={@class} section={:tastings}/>
  if @class.is_chef {
    <NewTastingForm class_id={id}/>
    <TastingList all={@all} empty="No tastings yet. Students won't see one until you open it."/>
  } else {
    <StudentHome class_id={id} all={@all}/>
  }
}

view StudentHome(class_id: Text, all: List<TastingSummary>) {
  live profile = Server.palates.profile(class_id, none)
  live assignment = Server.lineups.mine(class_id)
  live past = Server.rounds.mine(class_id)

  for tasting in all if tasting.stage is :open {
    <div class="card row invitation">
      <hgroup><p class="muted">"Open for tasting"</p><h2>{tasting.title}</h2></hgroup>
      <a
        class="button primary end"
        href="/tastings/{tasting.id}"
        aria-label="Score {tasting.title}"
      >
        "Score the dishes"
      </a>
    </div>
  }
  if @assignment is some(assignment) { <PartnerCard assignment={assignment}/> }
  <section>
    <h2>"Your palate"</h2>
    if @profile is some(profile) {
      <PalateProfile
        profile={profile}
        empty="This will take shape when a tasting that you've scored closes."
      />
    }
  </section>
  if @past is some(past) { <PastStations all={past}/> }
  <section>
    <h2>"Tastings"</h2>
    <TastingList all={all} empty="Your chef hasn't opened a tasting yet."/>
  </section>
}

view NewTastingForm(class_id: Text) {
  <form
    class="add-form"
    on.submit={
      id = await Server.tastings.add(class_id, form)
      router.push("/tastings/{id}")
    }
  >
    <Field label="New tasting" name="title" placeholder="Week 1: Stocks and broths" required/>
    <button class="primary">"Add tasting"</button>
  </form>
}
