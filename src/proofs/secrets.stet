// Steps that the proofs in secrets.stet share. Some are ordinary functions and not lemmas, since
// the prover only knows that a list's `map` returns once code has run it.
part of secrets

// Says that the stores agree on the scores that this viewer may read in closed tastings.
spec fn agree_on_closed(a: State, b: State, viewer: Viewer) -> Bool {
  opaque

  same_classes_and_dishes(a, b) and every dish_id: Text {
    if facts.stage_in(a, viewer.class_id, dish_id) == :closed {
      same_chef_card(a, b, dish_id) and every student_id: Text {
        if viewer.is_chef or student_id == viewer.id {
          same_student_card(a, b, dish_id, student_id)
        }
      }
    }
  }
}

proof fn same_reads(a: State, b: State, viewer: Viewer) {
  require agree_on_closed(a, b, viewer)
  claim every id: Text {
    if facts.is_closed(a, viewer.class_id, id)
        and closed_dishes.in_tasting(a, viewer, id) returns x
        and closed_dishes.in_tasting(b, viewer, id) returns y {
      identical(x, y)
    }
  }

  claim every id: Text {
    every dishes: List<ClosedDish> {
      if (viewer.is_chef or viewer.id == id)
          and closed_dishes.are_saved(a, viewer.class_id, dishes)
          and closed_dishes.are_saved(b, viewer.class_id, dishes)
          and palates.palate_of(a, viewer, id, dishes) returns x
          and palates.palate_of(b, viewer, id, dishes) returns y {
        identical(x, y)
      }
    }
  }

  claim every id: Text {
    every dishes: List<ClosedDish> {
      if (viewer.is_chef or viewer.id == id)
          and closed_dishes.are_saved(a, viewer.class_id, dishes)
          and closed_dishes.are_saved(b, viewer.class_id, dishes)
          and palates.reading_of(a, viewer, id, dishes) returns x
          and palates.reading_of(b, viewer, id, dishes) returns y {
        identical(x, y)
      }
    }
  }

  claim every id: Text {
    every dish: ClosedDish {
      if (viewer.is_chef or viewer.id == id)
          and dish.is_saved(a, viewer.class_id)
          and dish.is_saved(b, viewer.class_id)
          and biggest_misses.on_dish(a, viewer, id, dish) returns x
          and biggest_misses.on_dish(b, viewer, id, dish) returns y {
        identical(x, y)
      }
    }
  }

  claim every ids: List<Text> {
    every dish: ClosedDish {
      if facts.stage_in(a, viewer.class_id, dish.id) == :closed
          and results.dish_result(a, viewer, dish, ids) returns x
          and results.dish_result(b, viewer, dish, ids) returns y {
        identical(x, y)
      }
    }
  }
}

fn same_closed_dishes(a: State, b: State, viewer: Viewer) -> List<ClosedDish> {
  proved require agree_on_closed(a, b, viewer)
  claim identical(result, closed_dishes.in_class(a, viewer))
    and identical(result, closed_dishes.in_class(b, viewer))

  proof same_reads(a, b, viewer)
  proof unfold closed_dishes.in_class
  _ = closed_dishes.in_class(a, viewer)
  closed_dishes.in_class(b, viewer)
}

fn same_cooks_with_palates(a: State, b: State, chef: Viewer) {
  proved require agree_on_closed(a, b, chef) and chef.is_chef and same_places(a, b, chef.class_id)
  claim identical(seating.cooks_with_palates(a, chef), seating.cooks_with_palates(b, chef))

  proof same_reads(a, b, chef)
  dishes = same_closed_dishes(a, b, chef)
  prove closed_dishes.are_saved(a, chef.class_id, dishes)
  prove closed_dishes.are_saved(b, chef.class_id, dishes)
  cooks = seating.cooks_of(a, chef)
  prove identical(cooks, seating.cooks_of(b, chef))
  one = cooks.map(cook => seating.CookWithPalate {
    cook,
    palate: palates.palate_of(a, chef, cook.id, dishes),
  })

  other = cooks.map(cook => seating.CookWithPalate {
    cook,
    palate: palates.palate_of(b, chef, cook.id, dishes),
  })

  prove identical(one, other)
  proof unfold seating.cooks_with_palates
  x = seating.cooks_with_palates(a, chef)
  prove identical(x, one)
  y = seating.cooks_with_palates(b, chef)
  prove identical(y, other)
}

fn same_progress(a: State, b: State, viewer: Viewer, id: Text) {
  proved require same_classes_and_dishes(a, b)
    and look_alike_to_chef(a, b, viewer.class_id)
    and a.tastings.row(id)?.class_id == viewer.class_id
  claim identical(scoring.progress(a, viewer, id), scoring.progress(b, viewer, id))

  prove every student_id: Text {
    a.dish_ids(id).count(dish_id => a.has_tasted(student_id, dish_id))
      == a.dish_ids(id).count(dish_id => b.has_tasted(student_id, dish_id))
  }

  _ = scoring.progress(a, viewer, id)
  _ = scoring.progress(b, viewer, id)
}

fn same_readings(a: State, b: State, chef: Viewer) {
  proved require agree_on_closed(a, b, chef) and chef.is_chef
  claim identical(palates.readings(a, chef), palates.readings(b, chef))

  proof same_reads(a, b, chef)
  _ = same_closed_dishes(a, b, chef)
  proof unfold palates.readings
  _ = palates.readings(a, chef)
  _ = palates.readings(b, chef)
}

fn same_in_each_tasting(a: State, b: State, viewer: Viewer, student_id: Text) {
  proved require agree_on_closed(a, b, viewer) and (viewer.is_chef or viewer.id == student_id)
  claim identical(
    palates.each_tasting(a, viewer, student_id),
    palates.each_tasting(b, viewer, student_id),
  )

  proof same_reads(a, b, viewer)
  prove identical(access.closed_tastings(a, viewer), access.closed_tastings(b, viewer))
  proof unfold palates.each_tasting
  _ = palates.each_tasting(a, viewer, student_id)
  _ = palates.each_tasting(b, viewer, student_id)
}

fn same_misses(a: State, b: State, viewer: Viewer, student_id: Text, dishes: [ClosedDish]) {
  proved require agree_on_closed(a, b, viewer) and (viewer.is_chef or viewer.id == student_id)
  proved require closed_dishes.are_all(a, viewer.class_id, dishes)
    and closed_dishes.are_all(b, viewer.class_id, dishes)
  claim identical(
    biggest_misses.all_of(a, viewer, student_id, dishes),
    biggest_misses.all_of(b, viewer, student_id, dishes),
  )

  proof same_reads(a, b, viewer)
  one = dishes.map(dish => biggest_misses.on_dish(a, viewer, student_id, dish))
  other = dishes.map(dish => biggest_misses.on_dish(b, viewer, student_id, dish))
  prove identical(one, other)
  proof unfold biggest_misses.all_of
  _ = biggest_misses.all_of(a, viewer, student_id, dishes)
  _ = biggest_misses.all_of(b, viewer, student_id, dishes)
}

fn same_rounds_read(a: State, b: State, class_id: Text) {
  proved require same_rounds(a, b, class_id)
  claim identical(a.rounds_of(class_id), b.rounds_of(class_id))

  _ = a.rounds_of(class_id)
  _ = b.rounds_of(class_id)
}

fn same_past_read(a: State, b: State, student: Viewer) {
  proved require same_past_stations(a, b, student.class_id, student.id)
  claim identical(access.own_past_stations(a, student), access.own_past_stations(b, student))

  _ = access.own_past_stations(a, student)
  _ = access.own_past_stations(b, student)
}

fn same_tasting_readings(a: State, b: State, viewer: Viewer, tasting_id: Text) {
  proved require agree_on_closed(a, b, viewer) and facts.is_closed(a, viewer.class_id, tasting_id)
  claim identical(
    results.readings_in(a, viewer, tasting_id),
    results.readings_in(b, viewer, tasting_id),
  )

  proof same_reads(a, b, viewer)
  proof unfold results.readings_in
  _ = results.readings_in(a, viewer, tasting_id)
  _ = results.readings_in(b, viewer, tasting_id)
}
