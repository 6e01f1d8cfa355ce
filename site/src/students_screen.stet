// The chef's list of a class's students, and the code that lets more in.
import browser
import icons { Icon }
import widgets/dialog
import widgets/toasts
import ../../src/classes
import ../../src/palates
import ../../src/roster
import ./class_header { ClassHeader }
import ./layout { Shell }
import ./lean_tables { StudentTable }

view StudentsScreen(id: Text) at "/classes/{id}/students" in Shell {
  live class = await Server.classes.summary(id)
  live code = await Server.roster.code(id)
  live readings = await Server.palates.of_class(id)
  live roster = await Server.roster.of_class(id)

  <ClassHeader class={@class} section={:students}/>
  <InviteCard class_id={id} code={@code}/>
  <p class="muted">
    "How far each student usually lands from your scores. Above you (+), they tend to underseason. Below you (−), they tend to overseason."
  </p>
  <StudentTable class_id={id} readings={@readings} roster={@roster} marks={:class_list}/>
}

view InviteCard(class_id: Text, code: Text) {
  action copy_link() {
    skip if running

    if await Clipboard.write("{window.origin}/join/{code}") {
      toasts.show("The link is copied.", kind: :success)
    } else {
      toasts.show("Your browser didn't allow that. Give out the code instead.", kind: :error)
    }
  }

  action change_code() {
    skip if running

    detail = "The old code and link will stop working. Students who have joined stay in the class."
    if await dialog.confirm("Change the class code?", detail, accept: "Change the code") {
      await Server.roster.change_code(class_id)
    }
  }

  <div class="card row">
    <div class="stack code">
      <p class="muted">"Students join with this code"</p>
      <p class="class-code">{code}</p>
    </div>
    <div class="row end">
      <button on.click={copy_link()}><Icon name={icons.link}/>"Copy link"</button>
      <button class="ghost" on.click={change_code()}>"New code"</button>
    </div>
  </div>
}
