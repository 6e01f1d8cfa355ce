// The top of each of a class's screens.
import editing { Draft }
import icons { Icon }
import widgets/dialog
import ../../src/classes { ClassSummary }
import ./layout { Field }

pub type Section = tastings | students

pub view ClassHeader(class: ClassSummary, section: Section) {
  var is_renaming = false

  <title>{class.name}</title>
  <header>
    <hgroup>
      <h1>{class.name}</h1>
      <p>"Chef {class.chef} · {class.student_count.with_noun("student", "students")}"</p>
    </hgroup>
    if class.is_chef {
      <button class="ghost" on.click={@is_renaming = true}>
        <Icon name={icons.pencil}/>"Rename"
      </button>
    }
  </header>
  if class.is_chef {
    <nav class="sections" aria-label="Class">
      <a href="/classes/{class.id}" aria-current={if section is :tastings { "page" }}>
        "Tastings"
      </a>
      <a href="/classes/{class.id}/students" aria-current={if section is :students { "page" }}>
        "Students"
      </a>
    </nav>
  }
  if @is_renaming {
    <RenameDialog class={class} on.close={@is_renaming = false}/>
  }
}

view RenameDialog(class: ClassSummary, on.close) {
  var draft = Draft.of(class.name)

  <dialog.Dialog aria-label="Rename the class" on.close={on.close()}>
    <form
      edits={edit @draft}
      key={class.id}
      on.submit={
        await Server.classes.rename(class.id, form)
        on.close()
      }
    >
      <h2>"Rename the class"</h2>
      <Field label="Class name" value={edit @draft} required autofocus/>
      <footer>
        <button type="button" on.click={on.close()}>"Cancel"</button>
        <button class="primary">"Save"</button>
      </footer>
    </form>
  </dialog.Dialog>
}
