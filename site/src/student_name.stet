// How the chef's screens name a student.
import icons { Icon }
import ../../share/accounts { Roster }

// What follows a student's name in each kind of place. A namesake's address always does.
pub table Marks | has_disabled: Bool | has_every_address: Bool {
  usual         | true               | false
  class_list    | true               | true
  results       | false              | false
}

pub view StudentName(
  roster: Roster,
  id: Str,
  name: Str,
  marks: Marks = :usual,
  link: Href? = none,
) {
  <span class="student">
    if link is some(address) {
      // A student chooses their name, and it may be invisible, so the link has an icon too.
      <a href={address}><Icon name={icons.user}/><bdi class="name">{name}</bdi></a>
    } else {
      <bdi class="name">{name}</bdi>
    }
    if marks.has_disabled { <DisabledMark roster={roster} id={id}/> }
    <Email
      address={if marks.has_every_address { roster.email(id) } else { roster.email_if_needed(id) }}
    />
  </span>
}

pub view DisabledMark(roster: Roster, id: Str) {
  if roster.is_disabled(id) { " " <span class="badge warning">"Disabled"</span> }
}

pub view Email(address: Str?) {
  if address is some(known) { " " <span class="email">{known}</span> }
}
