// How the chef's screens name a student.
import ../../share/accounts { Roster }

pub view StudentName(roster: Roster, id: Str, name: Str) {
  <span class="student">
    <bdi class="name">{name}</bdi>
    <DisabledMark roster={roster} id={id}/>
    <Email address={roster.email_if_needed(id)}/>
  </span>
}

pub view DisabledMark(roster: Roster, id: Str) {
  if roster.is_disabled(id) { " " <span class="badge warning">"Disabled"</span> }
}

pub view Email(address: Str?) {
  if address is some(known) { " " <span class="email">{known}</span> }
}
