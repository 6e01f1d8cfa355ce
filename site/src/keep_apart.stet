// Where the chef chooses the classmates whom a student is kept apart from.
import text_search
import widgets/combobox { Combobox, Option }
import ../../share/accounts { Roster }
import ../../src/apart { Classmate }

// The field can only add. It isn't a MultiSelect, since Backspace in that removes a choice.
pub view KeepApart(class_id: Text, student_id: Text, classmates: List<Classmate>, roster: Roster) {
  var typed = ""
  var announcement = ""

  live chosen = classmates.filter(it => it.is_kept_apart).map(it => option_for(it, roster))
  live options = classmates
    .filter(it => not it.is_kept_apart and not it.is_removed)
    .map(it => option_for(it, roster))
    .filter(option => text_search.contains(option.label, @typed))

  fn keep(option: Option) {
    Server.apart.keep(class_id, student_id, option.value)
    (@typed, @announcement) = ("", "Added: {option.label}")
  }

  fn undo(option: Option) {
    Server.apart.undo(class_id, student_id, option.value)
    @announcement = "Removed: {option.label}"
    Window.focus("keep-apart")
  }

  <section class="apart">
    <hgroup>
      <h2>"Keep apart"</h2>
      <p>"They won't be suggested or published at one station. No student is told."</p>
    </hgroup>
    <div class="multi-select">
      for option in @chosen key option.value {
        <span class="chip">
          {option.label}
          " "
          <button class="chip-remove" aria-label="Remove: {option.label}" on.click={undo(option)}>
            "×"
          </button>
        </span>
      }
      <Combobox
        id="keep-apart"
        aria-label="Keep apart from"
        placeholder="Choose a classmate"
        mode={:auto_highlight}
        text={@typed}
        options={@options}
        no_options="No classmate matches."
        on.input={@typed = value}
        on.pick={keep(value)}
      >
        view row(option) { {option.label} }
      </Combobox>
    </div>
    <p class="sr-only" role="status">{@announcement}</p>
  </section>
}

fn option_for(classmate: Classmate, roster: Roster) -> Option {
  name = roster.label(classmate.id, classmate.name)
  Option {
    value: classmate.id,
    label: if classmate.is_removed { "{name} · Removed" } else { name },
  }
}
