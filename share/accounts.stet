// What a class's chef is told about their students' accounts.

pub data Account { key id: Text, is_disabled: Bool }

// The page fetches this apart from a screen's rows, so it may not yet have someone who just joined.
pub data Roster { accounts: List<Account> }

pub fn Roster.is_disabled(self, id: Str) -> Bool {
  @accounts.any(account => account.id == id and account.is_disabled)
}
