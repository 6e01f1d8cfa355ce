// These tests break each rule in `State.rules` on purpose. The mutations never do, so nothing else
// would notice if a rule were weakened or removed.

// Ines teaches one class, which Ann and Bo are in. It has a tasting at each stage, with one dish,
// and the stage's name is the id of both. Ines has scored each dish, and Ann its salt.
fn kitchen() -> State {
  var db = State {}
  db.classes.insert("sauces", taught_by("ines"))
  for student_id in ["ann", "bo"] { db.seats.insert(("sauces", student_id), seat) }
  for stage in Stage.all {
    db.tastings.insert(stage.name, tasting_at(stage))
    db.dishes.insert(stage.name, dish_in(stage.name))
    db.student_scores.insert((stage.name, "ann", "salt"), Private("ann", 4))
    for taste in Taste.all {
      db.chef_scores.insert((stage.name, taste.name), Private("ines", 5))
    }
  }

  db
}

// The same, but without Ann's scores.
fn unscored() -> State {
  var db = kitchen()
  for stage in Stage.all { db.student_scores.remove((stage.name, "ann", "salt")) }
  db
}

const seat = Seat { joined_at: Moment.epoch() }

fn tasting_at(stage: Stage, class_id: Str = "sauces") -> Tasting {
  Tasting { class_id, title: "Broths", stage, since: Moment.epoch() }
}

fn dish_in(tasting_id: Str) -> Dish { Dish { tasting_id, name: "Dashi" } }

fn taught_by(chef_id: Str) -> Class { Class { name: "Sauces", chef_id, code: chef_id } }

// Returns whether the rules let this user make this edit. Ines and Omar are chefs.
fn is_allowed(user_id: Str, make_edit: fn(edit State), before: State = kitchen()) -> Bool {
  role: Role = if user_id == "ines" or user_id == "omar" { :chef } else { :student }
  var after = copy before, tx = saved_state.fake_tx(user_id, Moment.epoch(), role.rank())
  make_edit(edit after)
  saved_state.run_rules(before, after, edit tx)
  tx.broken_rule is none
}

test "only a chef can set someone else's name" {
  expect is_allowed(each("ann", "ines"), db => db.names.put("ann", "Ann"))
  expect not is_allowed("bo", db => db.names.put("ann", "Ann"))
}

test "only its chef can start or change a class" {
  expect is_allowed("omar", db => db.classes.put("soups", taught_by("omar")))
  expect not is_allowed("ann", db => db.classes.put("soups", taught_by("ann")))
  expect not is_allowed("omar", db => db.classes.put("soups", taught_by("pia")))
  expect not is_allowed(each("ines", "omar"), db => db.classes.put("sauces", taught_by("omar")))
  expect not is_allowed("ines", db => db.classes.remove("sauces"))
}

test "students join by themselves, and only their chef removes them" {
  expect is_allowed("cy", db => db.seats.put(("sauces", "cy"), seat))
  expect not is_allowed(each("ann", "ines"), db => db.seats.put(("sauces", "cy"), seat))
  expect not is_allowed("ines", db => db.seats.put(("sauces", "ines"), seat))
  expect is_allowed("ines", db => db.seats.remove(("sauces", "ann")))
  expect not is_allowed(each("bo", "omar"), db => db.seats.remove(("sauces", "ann")))
}

test "a chef can't get a seat in a class before it starts, or as it does" {
  expect not is_allowed("omar", db => db.seats.put(("soups", "omar"), seat))
  expect not is_allowed("omar", db => {
    db.classes.put("soups", taught_by("omar"))
    db.seats.put(("soups", "omar"), seat)
  })
}

test "the 60th student can join, and the 61st can't" {
  var before = kitchen()
  taken = each(59, 60)
  for number in 2..taken { before.seats.insert(("sauces", "cook {number}"), seat) }
  expect is_allowed("cy", db => db.seats.put(("sauces", "cy"), seat), before) == (taken == 59)
}

test "only a class's chef changes its tastings and dishes" {
  user = each("ines", "omar", "ann")
  id = each("new", "preparing")
  expect is_allowed(user, db => db.tastings.put(id, tasting_at(:open))) == (user == "ines")
  expect is_allowed(user, db => db.dishes.put("new", dish_in("open"))) == (user == "ines")
  expect is_allowed(user, db => db.dishes.remove("preparing"), unscored()) == (user == "ines")
}

test "a tasting or a dish never moves elsewhere" {
  expect not is_allowed("ines", db => db.tastings.put("open", tasting_at(:open, "soups")))
  expect not is_allowed("ines", db => db.dishes.put("preparing", dish_in("open")))
}

test "a closed tasting stays closed, with the same dishes" {
  expect not is_allowed(
    "ines",
    db => db.tastings.put("closed", tasting_at(each(:open, :preparing))),
  )
  var emptied = unscored()
  emptied.dishes.remove("closed")
  expect not is_allowed("ines", db => db.tastings.remove("closed"), emptied)
  expect not is_allowed("ines", db => db.dishes.put("new", dish_in("closed")))
  expect not is_allowed("ines", db => db.dishes.remove("closed"), unscored())
}

test "a tasting closes only once the chef has scored every dish" {
  expect is_allowed("ines", db => db.tastings.put("open", tasting_at(:closed)))
  expect not is_allowed("ines", db => {
    db.chef_scores.remove(("open", "sweet"))
    db.tastings.put("open", tasting_at(:closed))
  })
}

test "a tasting never closes with no dishes" {
  expect not is_allowed("ines", db => db.tastings.put("new", tasting_at(:closed)))
  expect not is_allowed("ines", db => {
    db.dishes.remove("open")
    db.tastings.put("open", tasting_at(:closed))
  }, unscored())
}

test "only the chef sets the chef's scores, and only before the close" {
  (user, dish) = (each("ines", "omar", "ann"), each("preparing", "open", "closed"))
  may = user == "ines" and dish != "closed"
  expect is_allowed(user, db => db.chef_scores.put((dish, "salt"), Private(user, 9))) == may
  expect is_allowed(user, db => db.chef_scores.remove((dish, "salt"))) == may
}

test "only a student sets their own scores, and only while their class's tasting is open" {
  (user, dish) = (each("ines", "ann", "bo"), each("preparing", "open", "closed"))
  (taste, may) = (each("salt", "sour"), user == "ann" and dish == "open")
  expect is_allowed(user, db => db.student_scores.put((dish, "ann", taste), Private(user, 9)))
    == may
  expect is_allowed(user, db => db.student_scores.remove((dish, "ann", "salt"))) == may
  expect not is_allowed("cy", db => db.student_scores.put((dish, "cy", taste), Private("cy", 9)))
}

test "a student's score is saved in their name" {
  expect not is_allowed(
    "ann",
    db => db.student_scores.put(("open", "ann", "sour"), Private("bo", 9)),
  )
}

test "a dish that a student has scored stays, and so does its tasting" {
  expect not is_allowed("ines", db => db.dishes.remove("open"))
  expect not is_allowed("ines", db => db.tastings.remove("open"))
  expect is_allowed("ines", db => {
    db.dishes.remove("open")
    db.tastings.remove("open")
  }, unscored())
}

test "only a class's chef arranges or publishes its pairs" {
  user = each("ines", "omar", "ann")
  lineup = Lineup { published_at: Moment.epoch(), stations: [] }
  expect is_allowed(user, db => db.lineups.put("sauces", lineup)) == (user == "ines")
  expect is_allowed(user, db => db.places.put(("sauces", "ann"), :station(1))) == (user == "ines")
}

test "nobody is published while they're disabled, though what was published can stay" {
  var tx = saved_state.fake_tx("ines", Moment.epoch(), Role.chef.rank())
  var ids = List<Text>()
  for name in ["ann", "bo", "cy", "di", "ed"] {
    ids.push(members.add_account(edit tx, name, members.no_password(), database).id)
  }

  (disabled, was_published) = (each(0..5), each(false, true))
  members.disable(edit tx, ids[disabled], members.allowed_by_app(), database)
  var after = kitchen()
  after.lineups.put("sauces", Lineup {
    published_at: Moment.epoch(),
    stations: [
      Station { number: 1, cook_ids: ids[..2], comparison: none },
      Station { number: 2, cook_ids: ids[2..4], comparison: none },
    ],
  })

  saved_state.run_rules(if was_published { copy after } else { kitchen() }, after, edit tx)
  expect (tx.broken_rule is none) == (was_published or disabled == 4)
}

test "nobody is published in two pairs" {
  stations = [["ann", "bo"], ["cy", "ann"]].map(pair => {
    Station { number: 1, cook_ids: pair.map(id => Text(id)), comparison: none }
  })

  expect has_each_cook_once(stations[..1]) and not has_each_cook_once(stations)
}

fn lineup_of(cook_ids: List<Text>) -> Lineup {
  Lineup {
    published_at: Moment.epoch(),
    stations: [Station { number: 1, cook_ids, comparison: none }],
  }
}

fn round_of(cook_ids: List<Text>) -> Round {
  Round { id: "", finished_at: Moment.epoch(), stations: lineup_of(cook_ids).stations }
}

test "a round is what was published, until its chef deletes it as the latest" {
  var before = kitchen()
  before.lineups.put("sauces", lineup_of(["ann", "bo"]))
  for past in 1..=2 { before.rounds.put(("sauces", past), round_of(["ann", "cy"])) }
  (user, number) = (each("ines", "omar", "ann"), each(1..=4))
  key = ("sauces", number)
  expect is_allowed(user, db => db.rounds.put(key, round_of(["ann", "bo"])), before)
    == (user == "ines" and number == 3)
  expect not is_allowed(user, db => db.rounds.put(key, round_of(["bo", "cy"])), before)
  expect not is_allowed(user, db => db.rounds.put(("sauces", 1), round_of(["ann", "bo"])))
  if number <= 2 {
    expect is_allowed(user, db => db.rounds.remove(key), before) == (user == "ines" and number == 2)
  }
}

fn apart(one: Str, other: Str) -> KeptApart { KeptApart { pairs: [(Text(one), Text(other))] } }

test "only a class's chef says who is kept apart" {
  user = each("ines", "omar", "ann")
  expect is_allowed(user, db => db.kept_apart.put("sauces", apart("ann", "bo"))) == (user == "ines")
}

test "two who are kept apart are never newly published together, though what was published can stay" {
  (one, other) = each(("ann", "cy"), ("cy", "ann"), ("bo", "cy"), ("ann", "di"))
  trio = lineup_of(["ann", "bo", "cy"])
  var with_pair = kitchen(), with_trio = kitchen()
  with_pair.kept_apart.put("sauces", apart(one, other))
  expect is_allowed("ines", db => db.lineups.put("sauces", trio), with_pair) == (other == "di")
  with_trio.lineups.put("sauces", trio)
  expect is_allowed("ines", db => db.kept_apart.put("sauces", apart(one, other)), with_trio)
}

test "only a class's chef locks or unlocks its stations" {
  user = each("ines", "omar", "ann")
  expect is_allowed(user, db => db.locks.put("sauces", [1])) == (user == "ines")
}

test "nobody moves in or out of a station that stays locked" {
  var before = kitchen()
  before.places.put(("sauces", "ann"), :station(1))
  before.locks.put("sauces", [1])
  (change, is_unlocked) = (each(0, 1, 2), each(false, true))
  expect is_allowed("ines", db => db.places.put(("sauces", "bo"), :station(2)), before)
  expect is_unlocked == is_allowed("ines", db => {
    match change {
      0 => db.places.put(("sauces", "bo"), :station(1))
      1 => db.places.put(("sauces", "ann"), :station(2))
      else => db.places.remove(("sauces", "ann"))
    }

    if is_unlocked { db.locks.remove("sauces") }
  }, before)
}
