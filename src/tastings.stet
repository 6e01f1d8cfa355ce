// A tasting is a set of dishes. The chef prepares it, opens it to the class, and closes it.
import calls { Edit }
import server/backend { Tx, User }
import server/members { Members }
import ./access { Viewer }
import ./account
import ./dishes
import ./scoring
import ./state { State, Tasting }

pub type Title = state.Title
pub type Stage = state.Stage

pub data TastingSummary { key id: Text, title: Title, stage: Stage, since: Moment, dish_count: Int }

// Gives the newest first.
export query list(user: User, db: State, class_id: Text) -> List<TastingSummary> {
  viewer = access.viewer(db, user, class_id)
  access.tastings(db, viewer).reversed().map(((id, tasting)) => TastingSummary {
    id,
    title: tasting.title,
    stage: tasting.stage,
    since: tasting.since,
    dish_count: db.dish_ids(id).size,
  })
}

export mutation add(user: User, edit db: State, edit tx: Tx, class_id: Text, title: Title) -> Text {
  _ = access.chef(db, user, class_id)
  id = tx.new_id()
  db.tastings.insert(id, Tasting { class_id, title, stage: :preparing, since: tx.now })
  id
}

export mutation rename(user: User, edit db: State, id: Text, title: Edit<Title>) -> Title {
  var tasting = access.tasting_to_run(db, user, id)
  tasting.title = title.over(tasting.title)
  db.tastings.put(id, tasting)
  tasting.title
}

export mutation open(user: User, edit db: State, edit tx: Tx, id: Text) {
  tasting = access.tasting_to_run(db, user, id)
  if tasting.stage is :closed {
    fail calls.invalid("A tasting that has closed can't be reopened.")
  }

  if tasting.stage is :open { return }
  if db.dish_ids(id).is_empty() { fail calls.invalid("Set out at least one dish first.") }
  db.tastings.put(id, Tasting { ..tasting, stage: :open, since: tx.now })
}

// This reveals the chef's scores, and makes everyone's final. `unfinished` is how many students the
// chef was told have dishes left, if they were told. It isn't a Seen, since students go on
// finishing while the chef decides, and that's no reason to stop.
export mutation close(user: User, edit db: State, edit tx: Tx, id: Text, unfinished: Int? = none) {
  tasting = access.tasting_to_run(db, user, id)
  if tasting.stage is :preparing { fail calls.invalid("This tasting hasn't been opened yet.") }
  if tasting.stage is :closed { return }
  if db.dish_ids(id).is_empty() { fail calls.invalid("Set out at least one dish first.") }
  if db.dish_ids(id).first_where(dish_id => not db.has_chef_scored(dish_id)) is some(unscored) {
    name = access.dish_to_change(db, user, unscored).name
    fail calls.invalid("Finish scoring {name} before you close the tasting.")
  }

  chef = access.chef(db, user, tasting.class_id)
  if unfinished is some(told) and unfinished_count(db, tx.members, chef, id) > told {
    fail calls.invalid("More students have dishes left than when you looked, so it's still open.")
  }

  db.tastings.put(id, Tasting { ..tasting, stage: :closed, since: tx.now })
}

fn unfinished_count(db: State, accounts: Members, chef: Viewer, tasting_id: Str) -> Int {
  dish_count = db.dish_ids(tasting_id).size
  scoring.progress(db, chef, tasting_id).count(student => {
    student.dishes_tasted < dish_count and not account.is_disabled(accounts, student.id)
  })
}

export mutation delete(user: User, edit db: State, id: Text) {
  tasting = access.tasting_to_run(db, user, id)
  if tasting.stage is :closed {
    fail calls.invalid("A tasting that has closed can't be deleted.")
  }

  dish_ids = db.dish_ids(id)
  for done, dish_id in dish_ids {
    invariant every other: Text {
      if db.dishes.row(other)?.tasting_id == id { dish_ids[done..].has(other) }
    }

    dishes.take_away(edit db, dish_id)
  }

  db.tastings.remove(id)
}
