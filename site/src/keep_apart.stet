// Where the chef chooses the classmates whom a student is kept apart from.
import text_search
import widgets/combobox { MultiSelect, Option }
import ../../share/accounts { Roster }
import ../../src/apart { Classmate }

pub view KeepApart(class_id: Text, student_id: Text, classmates: List<Classmate>, roster: Roster) {
  var typed = ""

  live chosen = classmates.filter(it => it.is_kept_apart).map(it => option_for(it, roster))
  live options = classmates
    .filter(it => not it.is_removed)
    .map(it => option_for(it, roster))
    .filter(option => text_search.contains(option.label, @typed))

  // This sends only what was added or removed, so it can't undo a change from another screen.
  fn save(wanted: [Option]) {
    for option in wanted {
      if not @chosen.has(option) { Server.apart.keep(class_id, student_id, option.value) }
    }

    for option in @chosen {
      if not wanted.has(option) { Server.apart.undo(class_id, student_id, option.value) }
    }
  }

  <section class="apart">
    <hgroup>
      <h2>"Keep apart"</h2>
      <p>"They won't be suggested or published at one station. No student is told."</p>
    </hgroup>
    <MultiSelect
      aria-label="Keep apart from"
      placeholder="Choose a classmate"
      chosen={@chosen}
      options={@options}
      no_options="No classmate matches."
      on.search={@typed = value}
      on.change={save(value)}
    />
  </section>
}

fn option_for(classmate: Classmate, roster: Roster) -> Option {
  name = roster.label(classmate.id, classmate.name)
  Option {
    value: classmate.id,
    label: if classmate.is_removed { "{name} · Removed" } else { name },
  }
}
