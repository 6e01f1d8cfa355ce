// The rules that every change to the saved data has to follow. In each, `was` is a row as it was
// before the change and `now` is the same row after it. One that's added or removed has only one.
part of state

pub State is saved_state.Stored {
  keeps_members = true
  keeps_jobs = true
  staff_role = Role.chef.rank()  // The lowest rank for an export that takes `Staff`.

  // This runs after every change. If a rule is broken, nothing is saved, and `proved require` has
  // the prover show that no mutation can break it.
  fn rules(before: State, after: State, edit tx: saved_state.Tx) {
    State {
      names,
      classes,
      seats,
      tastings,
      dishes,
      chef_scores,
      student_scores,
      places,
      lineups,
      rounds,
      kept_apart,
      locks,
    } = after

    is_staff = tx.role >= Role.chef.rank()

    only_own_name = names.all_changes(before.names, (id, _, _) => id == tx.user_id)
    tx.guard_rule("only a chef can set someone else's name", only_own_name or is_staff)

    only_own_classes = classes.all_changes(before.classes, (_, was, now) => {
      is_staff and now?.chef_id == tx.user_id and (was is none or was?.chef_id == tx.user_id)
    })

    kept_classes = tx.keeps_rule("only its chef can start or change a class", only_own_classes)
    proved require kept_classes

    seats_are_fair = seats.all_changes(before.seats, ((class_id, student_id), _, now) => {
      is_chef = before.is_chef_of(class_id, tx.user_id)
      if now is none { is_chef } else { student_id == tx.user_id and not is_chef }
    })

    kept_seats =
      tx.keeps_rule("students join by themselves, and only their chef removes them", seats_are_fair)
    proved require kept_seats

    // A class keeps its chef for good, so it's enough to look when someone joins.
    seats_are_free = seats.all_changes(before.seats, ((class_id, student_id), was, now) => {
      was is not none
        or now is none
        or (before.classes.get(class_id) is some(class)
          and class.chef_id != student_id
          and seats.count_under(class_id) <= max_students)
    })

    kept_free =
      tx.keeps_rule("only a class with room is joined, and never by its own chef", seats_are_free)
    proved require kept_free

    only_own_tastings = tastings.all_changes(before.tastings, (_, was, now) => {
      tasting = was else now else return true
      before.is_chef_of(tasting.class_id, tx.user_id)
        and (now is none or now?.class_id == tasting.class_id)
    })
      and dishes.all_changes(before.dishes, (_, was, now) => {
        dish = was else now else return true
        before.is_chef_of_tasting(dish.tasting_id, tx.user_id)
          and (now is none or now?.tasting_id == dish.tasting_id)
      })

    kept_tastings = tx.keeps_rule(
      "only a class's chef changes its tastings and dishes, and none moves elsewhere",
      only_own_tastings,
    )
    proved require kept_tastings

    stays_closed = tastings.all_changes(before.tastings, (_, was, now) => {
      was?.stage != :closed or now?.stage == :closed
    })
      and dishes.all_changes(before.dishes, (_, was, now) => {
        dish = was else now else return true
        (was is not none and now is not none)
          or before.tastings.get(dish.tasting_id)?.stage != :closed
      })

    kept_closed = tx.keeps_rule("a closed tasting stays closed, with the same dishes", stays_closed)
    proved require kept_closed

    is_ready = tastings.all_changes(before.tastings, (id, was, now) => {
      was?.stage == :closed
        or now?.stage != :closed
        or after.dish_ids(id).all(dish_id => after.has_chef_scored(dish_id))
    })

    kept_ready =
      tx.keeps_rule("a tasting closes only once the chef has scored every dish", is_ready)
    proved require kept_ready

    has_dishes = tastings.all_changes(before.tastings, (id, was, now) => {
      was?.stage == :closed or now?.stage != :closed or not after.dish_ids(id).is_empty()
    })

    kept_dishes = tx.keeps_rule("a tasting never closes with no dishes", has_dishes)
    proved require kept_dishes

    chef_in_time = chef_scores.all_changes(before.chef_scores, ((dish_id, _), _, _) => {
      before.tasting_of_dish(dish_id) is some(tasting)
        and tasting.stage != :closed
        and before.is_chef_of(tasting.class_id, tx.user_id)
    })

    kept_chef_scores =
      tx.keeps_rule("only the chef sets the chef's scores, and only before the close", chef_in_time)
    proved require kept_chef_scores

    students_in_time = student_scores.all_changes(
      before.student_scores,
      ((dish_id, student_id, _), _, _) => {
        student_id == tx.user_id
          and before.tasting_of_dish(dish_id) is some(tasting)
          and tasting.stage == :open
          and before.seats.has((tasting.class_id, student_id))
      },
    )
    kept_student_scores = tx.keeps_rule(
      "only a student sets their own scores, and only while their class's tasting is open",
      students_in_time,
    )
    proved require kept_student_scores

    // access.student_score couldn't read one that was saved under another name.
    in_own_name = student_scores.all_changes(
      before.student_scores,
      ((_, student_id, _), _, now) => { now is none or now?.owner == student_id },
    )

    kept_names = tx.keeps_rule("a student's score is saved in their name", in_own_name)
    proved require kept_names

    nothing_lost = dishes.all_changes(before.dishes, (id, _, now) => {
      now is not none or before.student_scores.count_under(id) == 0
    })
      and tastings.all_changes(before.tastings, (id, _, now) => {
        now is not none or after.dish_ids(id).is_empty()
      })

    kept_scored =
      tx.keeps_rule("a dish that a student has scored stays, and so does its tasting", nothing_lost)
    proved require kept_scored

    only_own_pairs = places.all_changes(before.places, ((class_id, _), _, _) => {
      before.is_chef_of(class_id, tx.user_id)
    })
      and lineups.all_changes(
        before.lineups,
        (class_id, _, _) => before.is_chef_of(class_id, tx.user_id),
      )
    kept_pairs =
      tx.keeps_rule("only a class's chef arranges or publishes its pairs", only_own_pairs)
    proved require kept_pairs

    only_own_locks =
      locks.all_changes(before.locks, (class_id, _, _) => before.is_chef_of(class_id, tx.user_id))

    kept_locks = tx.keeps_rule("only a class's chef locks or unlocks its stations", only_own_locks)
    proved require kept_locks

    locked_stay = places.all_changes(before.places, ((class_id, _), was, now) => {
      locked = after.locked_in(class_id)
      was == now
        or not ((was is some(:station(left)) and locked.has(left))
          or (now is some(:station(joined)) and locked.has(joined)))
    })

    kept_locked =
      tx.keeps_rule("nobody moves in or out of a station that stays locked", locked_stay)
    proved require kept_locked

    nobody_disabled = lineups.all_changes(before.lineups, (_, _, now) => {
      lineup = now else return true
      lineup.stations.all(
        station => station.cook_ids.all(id => tx.members.get(id)?.disabled != true)
      )
    })

    kept_enabled = tx.keeps_rule("nobody is published while they're disabled", nobody_disabled)
    proved require kept_enabled

    only_own_apart = kept_apart.all_changes(
      before.kept_apart,
      (class_id, _, _) => before.is_chef_of(class_id, tx.user_id),
    )

    kept_own_apart = tx.keeps_rule("only a class's chef says who is kept apart", only_own_apart)
    proved require kept_own_apart

    nobody_together = lineups.all_changes(before.lineups, (class_id, _, now) => {
      lineup = now else return true
      apart = after.kept_apart_in(class_id)
      lineup.stations.all(station => apart.first_among(station.cook_ids) is none)
    })

    kept_separate =
      tx.keeps_rule("two who are kept apart are never newly published together", nobody_together)
    proved require kept_separate

    rounds_are_true = rounds.all_changes(before.rounds, ((class_id, number), was, now) => {
      latest = before.round_count(class_id)
      before.is_chef_of(class_id, tx.user_id) and match now {
        some(round) => was is none
          and number == latest + 1
          and before.lineups.get(class_id)?.stations == round.stations
        none => number == latest
      }
    })

    kept_rounds = tx.keeps_rule(
      "a round is what was published, until its chef deletes it as the latest",
      rounds_are_true,
    )
    proved require kept_rounds
  }
}
