// What a class's chef is told about their students' accounts.
import ./direction { isolated }

pub data Account { key id: Text, email: Text, is_disabled: Bool, has_namesake: Bool }

// The page fetches this apart from a screen's rows, so it may not yet have someone who just joined.
pub data Roster { accounts: List<Account> = [] }

pub fn Roster.is_disabled(self, id: Str) -> Bool {
  @accounts.any(account => account.id == id and account.is_disabled)
}

pub fn Roster.email(self, id: Str) -> Text? {
  @accounts.first_where(account => account.id == id)?.email
}

// Gives none if the student's name is enough to tell who they are.
pub fn Roster.email_if_needed(self, id: Str) -> Text? {
  @accounts.first_where(account => account.id == id and account.has_namesake)?.email
}

// Names a student in a sentence, such as a question or a refusal.
pub fn Roster.label(self, id: Str, name: Str) -> Text { with_email(name, @email_if_needed(id)) }

pub fn with_email(name: Str, email: Str?) -> Text {
  if email is some(address) { "{isolated(name)} ({address})" } else { isolated(name) }
}
