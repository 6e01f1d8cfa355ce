// The user's classes, and the ways into a new one.
import router
import ../../share/direction { isolated }
import ../../src/account
import ../../src/classes { ClassSummary }
import ../../src/roster
import ./layout { Field, Shell }

view HomeScreen() at "/" in Shell {
  live mine = await Server.classes.mine()
  live is_staff = await Server.account.is_staff()

  <title>"Your classes"</title>
  <h1>"Your classes"</h1>
  if @mine.is_empty() {
    <p class="empty">
      if @is_staff {
        "Start a class, give your students its code, and set out a first tasting."
      } else {
        "You aren't in a class yet. Ask your chef for its code."
      }
    </p>
  } else {
    <ul class="tiles">
      for class in @mine { <ClassCard class={class}/> }
    </ul>
  }
  <section class="ways-in">
    if @is_staff { <StartForm/> }
    <JoinForm is_main={not @is_staff}/>
  </section>
}

view ClassCard(class: ClassSummary) {
  <li class="card stack class-card">
    <h2><a href="/classes/{class.id}">{class.name}</a></h2>
    <p class="muted">
      if class.is_chef { "You teach this" } else { "Chef {isolated(class.chef)}" }
      " · {class.student_count.with_noun("student", "students")}"
    </p>
    if class.has_open_tasting { <span class="badge success">"A tasting is open"</span> }
  </li>
}

view StartForm() {
  <form
    class="add-form"
    on.submit={
      id = await Server.classes.start(form)
      router.push("/classes/{id}/students")
    }
  >
    <Field label="Class name" name="name" placeholder="Foundations, Monday group" required/>
    <button class="primary">"Start class"</button>
  </form>
}

view JoinForm(is_main: Bool) {
  <form
    class="add-form"
    on.submit={
      id = await Server.roster.join(form)
      router.push("/classes/{id}")
    }
  >
    <Field label="Class code" name="code" placeholder="XXXX-XXXX" autocomplete="off" required/>
    <button class.primary={is_main}>"Join class"</button>
  </form>
}

// This is where a class's link leads.
view InvitationScreen(code: Text) at "/join/{code}" in Shell {
  live invitation = await Server.roster.invitation(code)

  <title>"Join {@invitation.class_name}"</title>
  <div class="card stack compact">
    <h1>{@invitation.class_name}</h1>
    <p>"Chef {@invitation.chef} invites you to taste with this class."</p>
    <button
      class="primary"
      on.click={
        id = await Server.roster.join(code)
        router.replace("/classes/{id}")
      }
    >
      "Join {@invitation.class_name}"
    </button>
  </div>
}
