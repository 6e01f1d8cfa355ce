// Proves that no query's reply depends on anything that its caller may not see. Nothing calls this
// code. Each proof takes two stores that differ only in what's hidden from a user, asks both the
// same thing as that user, and shows that the replies or the refusals are identical.
part proofs/secrets

import calls { Seen }
import server/backend { Tx, User }
import server/members { Members }
import server/private_rows { Private }
import ../share/tastes { Score, Taste }
import ./access { Viewer }
import ./account
import ./apart
import ./biggest_misses
import ./board
import ./classes
import ./closed_dishes { ClosedDish }
import ./facts
import ./lineups
import ./palates
import ./results
import ./roster
import ./rounds
import ./scoring
import ./seating { Plan }
import ./state { KeptApart, Lineup, Place, Round, State }
import ./tastings

// ## What each person may know

// Says that the two stores agree on all that this user may know. Any other score, plan, pair, lock
// or round may differ, or be missing from one of them, and so may who is kept apart.
spec fn look_alike(a: State, b: State, user: User) -> Bool {
  same_classes_and_dishes(a, b) and every class_id: Text {
    (not facts.takes(a, user.id, class_id) or look_alike_to_student(a, b, class_id, user.id))
      and (not facts.teaches(a, user, class_id) or look_alike_to_chef(a, b, class_id))
  }
}

// This leaves the scores, plans, published pairs, rounds, locks and keeping apart free to differ.
spec fn same_classes_and_dishes(a: State, b: State) -> Bool {
  identical(a.names, b.names)
    and identical(a.classes, b.classes)
    and identical(a.seats, b.seats)
    and identical(a.tastings, b.tastings)
    and identical(a.dishes, b.dishes)
}

// A student may know their own scores, the chef's once they're revealed, whether there are
// published pairs, and their own. They may also know how many rounds there are, and their own
// station in each.
spec fn look_alike_to_student(a: State, b: State, class_id: Str, student_id: Str) -> Bool {
  (every dish_id: Text {
    stage = facts.stage_in(a, class_id, dish_id)
    (stage is none or same_student_card(a, b, dish_id, student_id))
      and (stage != :closed or same_chef_card(a, b, dish_id))
  })
    and (a.lineups.row(class_id) is none) == (b.lineups.row(class_id) is none)
    and identical(
      facts.published_for(a, class_id, student_id),
      facts.published_for(b, class_id, student_id),
    )
    and same_past_stations(a, b, class_id, student_id)
}

spec fn same_past_stations(a: State, b: State, class_id: Str, student_id: Str) -> Bool {
  opaque

  facts.round_count(a, class_id) == facts.round_count(b, class_id) and every number: Int {
    identical(
      facts.recorded_for(a, class_id, number, student_id),
      facts.recorded_for(b, class_id, number, student_id),
    )
  }
}

// A chef may know their own scores, who has tasted what, the revealed scores, and all about the
// pairs.
spec fn look_alike_to_chef(a: State, b: State, class_id: Str) -> Bool {
  (every dish_id: Text {
    if facts.stage_in(a, class_id, dish_id) is not none {
      same_chef_card(a, b, dish_id) and every student_id: Text {
        a.has_tasted(student_id, dish_id) == b.has_tasted(student_id, dish_id)
      }
    }
  })
    and same_revealed_scores(a, b, class_id)
    and same_places(a, b, class_id)
    and identical(a.lineups.row(class_id), b.lineups.row(class_id))
    and identical(a.kept_apart.row(class_id), b.kept_apart.row(class_id))
    and identical(a.locks.row(class_id), b.locks.row(class_id))
    and same_rounds(a, b, class_id)
}

spec fn same_rounds(a: State, b: State, class_id: Str) -> Bool {
  opaque

  facts.round_count(a, class_id) == facts.round_count(b, class_id) and every number: Int {
    identical(a.rounds.row((class_id, number)), b.rounds.row((class_id, number)))
  }
}

spec fn same_revealed_scores(a: State, b: State, class_id: Str) -> Bool {
  every dish_id: Text {
    if facts.stage_in(a, class_id, dish_id) == :closed {
      same_chef_card(a, b, dish_id)
        and every student_id: Text { same_student_card(a, b, dish_id, student_id) }
    }
  }
}

spec fn same_places(a: State, b: State, class_id: Str) -> Bool {
  every student_id: Text {
    a.places.row((class_id, student_id)) == b.places.row((class_id, student_id))
  }
}

spec fn same_chef_card(a: State, b: State, dish_id: Str) -> Bool {
  every taste: Taste {
    facts.chef_gave(a, dish_id, taste) == facts.chef_gave(b, dish_id, taste)
  }
}

spec fn same_student_card(a: State, b: State, dish_id: Str, student_id: Str) -> Bool {
  every taste: Taste {
    facts.student_gave(a, dish_id, student_id, taste)
      == facts.student_gave(b, dish_id, student_id, taste)
  }
}

// These show that the secrets really are free to differ, so the proofs below aren't empty.

// Says that changing or removing one of the chef's scores makes no difference to anyone else, until
// its tasting closes.
pub fn chef_score_is_hidden(
  edit db: State,
  user: User,
  dish_id: Text,
  taste: Taste,
  other: Private<Score>?,
) -> ProofOnly<Bool> fails nothing {
  claim result

  tasting = db.tasting_of_dish(dish_id) else return proof_only(true)
  if tasting.stage is :closed or db.is_chef_of(tasting.class_id, user.id) {
    return proof_only(true)
  }

  key = (dish_id, taste.name)
  if other is some(score) { db.chef_scores.put(key, score) } else { db.chef_scores.remove(key) }
  proof_only(look_alike(old db, db, user))
}

// Says that changing a student's score makes no difference to anyone else, apart from their chef
// after the close.
pub fn student_score_is_hidden(
  edit db: State,
  user: User,
  dish_id: Text,
  student_id: Text,
  taste: Taste,
  other: Private<Score>,
) -> ProofOnly<Bool> fails nothing {
  claim result

  tasting = db.tasting_of_dish(dish_id) else return proof_only(true)
  key = (dish_id, student_id, taste.name)
  if user.id == student_id or not db.student_scores.has(key) { return proof_only(true) }
  if tasting.stage is :closed and db.is_chef_of(tasting.class_id, user.id) {
    return proof_only(true)
  }

  db.student_scores.put(key, other)
  proof_only(look_alike(old db, db, user))
}

// Says that moving a student in the plan makes no difference to anyone but the chef.
pub fn plan_is_hidden(
  edit db: State,
  user: User,
  class_id: Text,
  student_id: Text,
  other: Place,
) -> ProofOnly<Bool> fails nothing {
  claim result

  if db.is_chef_of(class_id, user.id) { return proof_only(true) }
  db.places.put((class_id, student_id), other)
  proof_only(look_alike(old db, db, user))
}

// Says the same of who is kept apart, and of what's locked.
pub fn apart_and_locks_are_hidden(
  edit db: State,
  user: User,
  class_id: Text,
  other_apart: KeptApart,
  other_locks: List<Int>,
) -> ProofOnly<Bool> fails nothing {
  claim result

  if db.is_chef_of(class_id, user.id) { return proof_only(true) }
  db.kept_apart.put(class_id, other_apart)
  db.locks.put(class_id, other_locks)
  proof_only(look_alike(old db, db, user))
}

// Says the same of any change to a round that leaves the user's own part of it as it was.
pub fn other_past_stations_are_hidden(
  edit db: State,
  user: User,
  class_id: Text,
  number: Int,
  other: Round,
) -> ProofOnly<Bool> fails nothing {
  claim result

  if db.is_chef_of(class_id, user.id) or not db.rounds.has((class_id, number)) {
    return proof_only(true)
  }

  db.rounds.put((class_id, number), other)
  proof_only(
    look_alike(old db, db, user)
      or not identical(
        facts.recorded_for(old db, class_id, number, user.id),
        facts.recorded_for(db, class_id, number, user.id),
      )
  )
}

// ## Queries
// Every query that reads the store is here, apart from people.list, which shows only accounts.

type Outcome<T, E> = replied(T) | refused(E)

fn outcome<T, E>(ask: fn() -> T fails E) -> Outcome<T, E> {
  :replied(ask() catch refusal { return :refused(refusal) })
}

fn agree<T, E>(a: State, b: State, ask: fn(State) -> T fails E) -> ProofOnly<Bool> {
  (one, other) = (outcome(() => ask(a)), outcome(() => ask(b)))
  proof_only(identical(one, other))
}

pub fn my_name(a: State, b: State, user: User) -> ProofOnly<Bool> fails nothing {
  proved require look_alike(a, b, user)
  claim result

  agree(a, b, db => account.my_name(user, db))
}

pub fn my_classes(a: State, b: State, user: User) -> ProofOnly<Bool> fails nothing {
  proved require look_alike(a, b, user)
  claim result

  agree(a, b, db => classes.mine(user, db))
}

pub fn class_summary(a: State, b: State, user: User, id: Text) -> ProofOnly<Bool> fails nothing {
  proved require look_alike(a, b, user)
  claim result

  agree(a, b, db => classes.summary(user, db, id))
}

pub fn class_code(a: State, b: State, user: User, id: Text) -> ProofOnly<Bool> fails nothing {
  proved require look_alike(a, b, user)
  claim result

  agree(a, b, db => roster.code(user, db, id))
}

// The query only passes this the store and the accounts.
pub fn class_roster(a: State, b: State, accounts: Members, user: User, id: Text) -> ProofOnly<Bool>
    fails nothing {
  proved require look_alike(a, b, user)
  claim result

  if outcome(() => access.chef(a, user, id)) is :replied(_) { same_rounds_read(a, b, id) }
  agree(a, b, db => roster.roster_for(user, db, accounts, id))
}

pub fn invitation(a: State, b: State, user: User, code: Text) -> ProofOnly<Bool> fails nothing {
  proved require look_alike(a, b, user)
  claim result

  agree(a, b, db => roster.invitation(user, db, code))
}

pub fn tasting_list(a: State, b: State, user: User, id: Text) -> ProofOnly<Bool> fails nothing {
  proved require look_alike(a, b, user)
  claim result

  agree(a, b, db => tastings.list(user, db, id))
}

pub fn score_sheet(a: State, b: State, user: User, id: Text) -> ProofOnly<Bool> fails nothing {
  proved require look_alike(a, b, user)
  claim result

  if outcome(() => access.tasting(a, user, id)) is :replied((viewer, _)) and viewer.is_chef {
    same_progress(a, b, viewer, id)
  }

  agree(a, b, db => scoring.sheet(user, db, id))
}

pub fn tasting_results(a: State, b: State, user: User, id: Text) -> ProofOnly<Bool> fails nothing {
  proved require look_alike(a, b, user)
  claim result

  proof if access.tasting(a, user, id) returns (viewer, _) { same_reads(a, b, viewer) }
  if outcome(() => access.tasting(a, user, id)) is :replied((viewer, tasting))
      and tasting.stage is :closed {
    same_tasting_readings(a, b, viewer, id)
  }

  one = outcome(() => results.of_tasting(user, a, id))
  other = outcome(() => results.of_tasting(user, b, id))
  proof if one is :replied(x) and other is :replied(y) {
    prove identical(x.dishes, y.dishes)
    prove identical(x.readings, y.readings)
  }

  proof_only(identical(one, other))
}

pub fn class_palates(a: State, b: State, user: User, id: Text) -> ProofOnly<Bool> fails nothing {
  proved require look_alike(a, b, user)
  claim result

  if outcome(() => access.chef(a, user, id)) is :replied(chef) { same_readings(a, b, chef) }
  agree(a, b, db => palates.of_class(user, db, id))
}

pub fn profile(a: State, b: State, user: User, id: Text, student_id: Text?) -> ProofOnly<Bool>
    fails nothing {
  proved require look_alike(a, b, user)
  claim result

  if outcome(() => access.viewer_of_student(a, user, id, student_id else user.id))
      is :replied(viewer) {
    proof same_reads(a, b, viewer)
    dishes = same_closed_dishes(a, b, viewer)
    same_in_each_tasting(a, b, viewer, student_id else user.id)
    same_misses(a, b, viewer, student_id else user.id, dishes)
  }

  proof unfold palates.profile
  agree(a, b, db => palates.profile(user, db, id, student_id))
}

pub fn plan(a: State, b: State, user: User, id: Text) -> ProofOnly<Bool> fails nothing {
  proved require look_alike(a, b, user)
  claim result

  if outcome(() => access.chef(a, user, id)) is :replied(chef) {
    same_cooks_with_palates(a, b, chef)
  }

  agree(a, b, db => seating.plan(user, db, id))
}

pub fn published_pairs(a: State, b: State, user: User, id: Text) -> ProofOnly<Bool> fails nothing {
  proved require look_alike(a, b, user)
  claim result

  if outcome(() => access.chef(a, user, id)) is :replied(chef) and a.lineups.has(id) {
    same_cooks_with_palates(a, b, chef)
  }

  agree(a, b, db => lineups.published(user, db, id))
}

pub fn my_pair(a: State, b: State, user: User, id: Text) -> ProofOnly<Bool> fails nothing {
  proved require look_alike(a, b, user)
  claim result

  agree(a, b, db => lineups.mine(user, db, id))
}

pub fn board_notes(a: State, b: State, user: User, id: Text) -> ProofOnly<Bool> fails nothing {
  proved require look_alike(a, b, user)
  claim result

  if outcome(() => access.chef(a, user, id)) is :replied(chef) {
    same_rounds_read(a, b, id)
    same_cooks_with_palates(a, b, chef)
  }

  agree(a, b, db => board.notes(user, db, id))
}

pub fn classmates(a: State, b: State, user: User, id: Text, student_id: Text) -> ProofOnly<Bool>
    fails nothing {
  proved require look_alike(a, b, user)
  claim result

  agree(a, b, db => apart.classmates(user, db, id, student_id))
}

pub fn class_rounds(a: State, b: State, user: User, id: Text) -> ProofOnly<Bool> fails nothing {
  proved require look_alike(a, b, user)
  claim result

  agree(a, b, db => rounds.of_class(user, db, id))
}

pub fn my_rounds(a: State, b: State, user: User, id: Text) -> ProofOnly<Bool> fails nothing {
  proved require look_alike(a, b, user)
  claim result

  if outcome(() => access.viewer_of_student(a, user, id, user.id)) is :replied(student) {
    same_past_read(a, b, student)
  }

  agree(a, b, db => rounds.mine(user, db, id))
}

// ## Changes

// A pair's figures are worked out with the chef's rights, and then shown to students. They don't
// depend on anybody's scores in a tasting that hasn't closed, which may all differ here.
pub fn publishing(
  edit a: State,
  edit b: State,
  user: User,
  edit tx: Tx,
  seen: Seen<Plan>,
) -> ProofOnly<Bool> fails nothing {
  spec class_id = seen.value.class_id
  proved require same_classes_and_dishes(a, b)
  proved require same_revealed_scores(a, b, class_id) and same_places(a, b, class_id)
  proved require identical(a.kept_apart.row(class_id), b.kept_apart.row(class_id))
  claim result

  if outcome(() => access.chef(a, user, seen.value.class_id)) is :replied(chef) {
    same_cooks_with_palates(a, b, chef)
  }

  one = try_publishing(edit a, user, edit tx, seen)
  other = try_publishing(edit b, user, edit tx, seen)
  proof_only(identical(one, other))
}

// Gives what was published, or none if the chef was refused.
fn try_publishing(edit db: State, user: User, edit tx: Tx, seen: Seen<Plan>) -> Lineup? {
  lineups.publish(user, edit db, edit tx, seen) catch _ { return none }
  db.lineups.get(seen.value.class_id)
}

// Nobody learns anything by trying a score, since it's accepted or refused in the same way.
pub fn scoring_a_dish(
  edit a: State,
  edit b: State,
  user: User,
  id: Text,
  taste: Taste,
  score: Score,
) -> ProofOnly<Bool> fails nothing {
  proved require same_classes_and_dishes(a, b)
  claim result

  one = outcome(() => scoring.set(user, edit a, id, taste, score))
  other = outcome(() => scoring.set(user, edit b, id, taste, score))
  proof_only(identical(one, other))
}

pub fn clearing_a_dish(edit a: State, edit b: State, user: User, id: Text) -> ProofOnly<Bool>
    fails nothing {
  proved require same_classes_and_dishes(a, b)
  claim result

  one = outcome(() => scoring.clear(user, edit a, id))
  other = outcome(() => scoring.clear(user, edit b, id))
  proof_only(identical(one, other))
}
