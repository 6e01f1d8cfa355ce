// The chef's list of a class's students, and the code that lets more in.
import browser
import icons { Icon }
import widgets/dialog
import widgets/toasts
import ../../src/classes
import ../../src/roster { Student }
import ./class_header { ClassHeader }
import ./layout { Shell }

view StudentsScreen(id: Text) at "/classes/{id}/students" in Shell {
  live class = await Server.classes.summary(id)
  live enrolled = await Server.roster.list(id)

  <ClassHeader class={@class} section={:students}/>
  <InviteCard class_id={id} code={@enrolled.code}/>
  <ul class="list">
    for student in @enrolled.students {
      <li>{student.name} <RemoveButton class_id={id} student={student}/></li>
    }
  </ul>
}

view InviteCard(class_id: Text, code: Text) {
  action copy_link() {
    skip if running

    if await Clipboard.write("{window.origin}/join/{code}") {
      toasts.show("The link is copied.", kind: :success)
    } else {
      toasts.show("Your browser didn't allow that. Give out the code instead.", kind: :error)
    }
  }

  action change_code() {
    skip if running

    detail = "The old code and link will stop working. Students who have joined stay in the class."
    if await dialog.confirm("Change the class code?", detail, accept: "Change the code") {
      await Server.roster.change_code(class_id)
    }
  }

  <div class="card row">
    <div>
      <p class="muted">"Students join with this code"</p>
      <p class="class-code">{code}</p>
    </div>
    <button class="end" on.click={copy_link()}><Icon name={icons.link}/>"Copy link"</button>
    <button class="ghost" on.click={change_code()}>"New code"</button>
  </div>
}

view RemoveButton(class_id: Text, student: Student) {
  <button
    class="ghost icon small"
    aria-label="Remove {student.name}"
    on.click={
      detail = "The class gets a new code, so that they can't join again by themselves. Their scores are kept."
      if await dialog.confirm(
        "Remove {student.name}?",
        detail,
        accept: "Remove",
        is_destructive: true,
      ) {
        await Server.roster.remove(class_id, student.id)
      }
    }
  >
    <Icon name={icons.user_minus}/>
  </button>
}
