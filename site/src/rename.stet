// Renaming a class, a tasting or a dish.
import calls { Edit }
import editing { Draft }
import icons { Icon }
import widgets/dialog
import ../../src/classes { Title }
import ../../src/dishes
import ../../src/tastings
import ./layout { Field }

pub type Named = class | tasting | dish

pub view RenameButton(kind: Named, id: Text, name: Title) {
  var is_open = false

  <button class="ghost icon small" aria-label="Rename {name}" on.click={@is_open = true}>
    <Icon name={icons.pencil}/>
  </button>
  if @is_open {
    <RenameDialog kind={kind} id={id} name={name} on.close={@is_open = false}/>
  }
}

view RenameDialog(kind: Named, id: Text, name: Title, on.close) {
  var draft = Draft.of(name)

  <dialog.Dialog aria-label="Rename the {kind.name}" on.close={on.close()}>
    <form
      edits={edit @draft}
      key={id}
      on.submit={
        match kind {
          :class => await Server.classes.rename(id, form)
          :tasting => await Server.tastings.rename(id, form)
          :dish => await Server.dishes.rename(id, form)
        }

        on.close()
      }
    >
      <h2>"Rename the {kind.name}"</h2>
      <Field label="New name" value={edit @draft} required autofocus/>
      <footer>
        <button type="button" on.click={on.close()}>"Cancel"</button>
        <button class="primary">"Save"</button>
      </footer>
    </form>
  </dialog.Dialog>
}
