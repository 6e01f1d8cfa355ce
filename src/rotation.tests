// What Suggest makes of a class's rounds, and of who is kept apart.
import calls { Seen }
import random
import test_tabs { css }
import server/scenarios { kill, start }
import ../share/rotation { AvoidedRounds }
import ./board
import ./kitchen {
  board_of, class_of_six, Cook, cook_round, delete_latest_round, finish_round, keep_apart, Kitchen,
  locked, names_at, outsiders, publish_plan, reunions, rounds_in, seat, seen_plan, set_disabled,
  start_class, suggested,
}
import ./lineups
import ./main { play }
import ./roster
import ./seating { Place }

with scenarios

test "Suggest goes through the fresh partners, and then the repeats can be published" {
  play(() => {
    (sauces, _) = class_of_six()
    for expected in ["1:AD 2:BC", "1:AC 2:BD", "1:AB 2:CD"] {
      finish_round(sauces)
      expect suggested(sauces) == expected
      publish_plan(sauces)
    }
  })
}

test "Suggest avoids just as many rounds as the chef chooses, and forgets a deleted one"
    with test_tabs {
  play(() => {
    (sauces, _) = class_of_six()
    finish_round(sauces)
    cook_round(sauces, ["AD", "BC"])
    chef = sauces.chef.open_tab("/classes/{sauces.id}/pairs")
    expect chef.value(css(".avoided select")) == "3"
    for (count, expected) in [
      (2, "1:AC 2:BD"), (1, "1:AB 2:CD"), (10, "1:AC 2:BD"), (0, "1:AB 2:CD"),
    ] {
      chef.type(css(".avoided select"), "{count}")
      for target in ["Suggest pairs", "Start over"] { chef.click(target) }
      expect board_of(sauces) == expected
    }

    expect reunions(chef)
      == ["A and B were together in round 1.", "C and D were together in round 1."]

    chef.type(css(".avoided select"), "2")
    delete_latest_round(sauces)
    expect suggested(sauces) == "1:AD 2:BC"
  })
}

test "the setting is from 0 to 10, is saved for one class, and is only for its chef" {
  play(() => {
    (sauces, cooks) = class_of_six()
    (chef, soups) = (sauces.chef, start_class(sauces.chef, "Soups").id)
    for count in [10, 11, -1] {
      reply = chef.post(
        "/_calls/seating/avoid_rounds",
        `{"class_id": "` + sauces.id + `", "count": ` + "{count}}",
      )
      expect reply.status() == if count == 10 { 200 } else { 400 }
    }

    for (client, refusal) in outsiders(cooks[0]) {
      expect client.send(Server.seating.avoid_rounds(sauces.id, 0)) fails e and e.kind == refusal
    }

    chef.send(Server.roster.change_code(sauces.id))
    kill()
    start([])
    expect [sauces.id, soups].map(id => chef.send(Server.board.notes(id)).avoided_rounds) == [10, 3]
  })
}

test "Suggest parts two who are kept apart" {
  play(() => {
    (sauces, cooks) = class_of_six()
    keep_apart(sauces, cooks[0], cooks[1])
    expect suggested(sauces) == "1:AD 2:BC"
  })
}

test "Suggest repeats partners before it leaves anyone out, and then makes a trio" with test_tabs {
  play(() => {
    (sauces, cooks) = class_of_six()
    finish_round(sauces)
    for i in [2, 3] { keep_apart(sauces, cooks[0], cooks[i]) }
    expect suggested(sauces) == "1:AB 2:CD"

    keep_apart(sauces, cooks[0], cooks[1])
    expect suggested(sauces) == "1:BCD -A"
    chef = sauces.chef.open_tab("/classes/{sauces.id}/pairs")
    expect names_at(chef, 1) == ["B", "C", "D"]
    expect chef.texts(css(".together .cook > span")) == ["Together", "−0.7", "0.0", "0.0"]
  })
}

test "Suggest is refused, changing nothing, if the only two who are present are kept apart" {
  play(() => {
    (sauces, cooks) = class_of_six()
    seat(sauces, "CD", :sitting_out)
    keep_apart(sauces, cooks[0], cooks[1])
    expect suggested(sauces) fails e and e.message.contains("not be kept apart")
    expect board_of(sauces) == "1:AB"
  })
}

test "a student who is removed and joins again still has their past, and is still kept apart" {
  play(() => {
    (sauces, cooks) = class_of_six()
    finish_round(sauces)
    keep_apart(sauces, cooks[0], cooks[3])
    sauces.chef.send(Server.roster.remove(sauces.id, cooks[0].id))
    sauces.admit(cooks[0].client)
    expect suggested(sauces) == "1:AC 2:BD"
  })
}

// A plain model of the class of six, from the rules in NOTES.md. A student is their position.
data Model {
  places: List<Place> = [
    :station(1), :station(1), :station(2), :station(2), :sitting_out, :sitting_out,
  ],
  locks: List<Int> = [],
  apart: List<(Int, Int)> = [],
  disabled: List<Int> = [],
  avoided: AvoidedRounds = 3,
  published: List<List<Int>>? = [[0, 1], [2, 3]],
  rounds: List<List<List<Int>>> = [],
}

const everyone: List<Int> = [0, 1, 2, 3, 4, 5]
const errors_of_six = [[2, 0, 0], [-2, 0, 0], [1, 1, 0], [-1, -1, 0], [0, 0, 2], [0, 0, -2]]

fn Model.at(self, number: Int) -> List<Int> {
  everyone.filter(i => @places[i] is :station(at) and at == number)
}

fn Model.numbers(self) -> List<Int> {
  List.filled_by(6, i => i + 1).filter(number => not @at(number).is_empty())
}

fn Model.is_sound(self, team: [Int]) -> Bool {
  2 <= team.size <= 3
    and not team.any(i => @disabled.has(i))
    and not @apart.any(((one, other)) => team.has(one) and team.has(other))
}

fn Model.move(edit self, student: Int, place: Place) {
  changed = [@places[student], place]
  if changed[0] != place { @locks.retain(number => not changed.has(:station(number))) }
  @places[student] = place
}

fn error_of(team: [Int]) -> Int {
  [0, 1, 2].sum(taste => team.sum(i => errors_of_six[i][taste]).abs()) * 1000 / team.size
}

// Those left out, the trios, the repeats and the squared errors, of these teams of the students.
fn Model.rank(self, students: [Int], teams: [List<Int>]) -> (Int, Int, Int, Int) {
  var repeats = 0
  for age, round in @rounds.reversed() {
    if age >= @avoided { continue }
    for team in teams {
      for earlier in round {
        shared = team.count(i => earlier.has(i))
        repeats += shared * (shared - 1) / 2
      }
    }
  }

  (
    students.size - teams.sum(team => team.size),
    teams.count(team => team.size == 3),
    repeats,
    teams.sum(team => error_of(team) * error_of(team) * team.size),
  )
}

// Tries putting each student in each of three teams, or in none.
fn Model.best_rank(self, students: [Int]) -> (Int, Int, Int, Int) {
  var best = @rank(students, [])
  for choice in 0..4096 {
    teams = [1, 2, 3]
      .map(team => students.filter(i => (choice >> (2 * i)) & 3 == team))
      .filter(team => not team.is_empty())
    if teams.all(team => @is_sound(team)) and @rank(students, teams) < best {
      best = @rank(students, teams)
    }
  }

  best
}

// Checks what Suggest did against the model, and then takes its choice among equals.
fn Model.suggest(edit self, sauces: Kitchen) {
  staying = @locks.filter(number => @is_sound(@at(number)))
  movable = everyone.filter(i => {
    @places[i] != :sitting_out and not staying.any(number => @at(number).has(i))
  })

  present = movable.filter(i => not @disabled.has(i))
  best = @best_rank(present)
  is_refused = sauces.chef.post_call(Server.seating.suggest(sauces.id)).status() != 200
  expect is_refused == (staying.is_empty() and best.0 == present.size)
  if is_refused { return }

  cooks = seen_plan(sauces).value.cooks
  for i in movable {
    expect cooks[i].place != :sitting_out and not staying.any(number => cooks[i].is_at(number))
    @places[i] = cooks[i].place
  }

  @locks = staying
  numbers = @numbers().filter(number => not staying.has(number))
  teams = numbers.map(number => @at(number))
  expect teams.all(team => @is_sound(team)) and @rank(present, teams) == best
  expect numbers == [1, 2, 3, 4].filter(number => not staying.has(number))[..teams.size]
  expect teams.map(team => error_of(team)) == teams.map(team => error_of(team)).sorted()
}

fn Model.publish(edit self, sauces: Kitchen) {
  teams = @numbers().map(number => @at(number))
  is_saved = sauces.chef.post_call(Server.lineups.publish(seen_plan(sauces))).status() == 200
  expect is_saved == (not teams.is_empty() and teams.all(team => @is_sound(team)))
  if is_saved { @published = teams }
}

fn Model.finish(edit self, sauces: Kitchen) {
  teams = @published.take() else return
  finish_round(sauces)
  @rounds.push(teams)
  @locks.clear()
}

fn Model.take_a_step(edit self, sauces: Kitchen, cooks: [Cook], edit rng: random.Rng) {
  (chef, id, one, other) = (sauces.chef, sauces.id, rng.below(6), rng.below(6))
  number = 1 + rng.below(4)
  match rng.below(16) {
    0..=2 => @suggest(sauces)
    3 => @publish(sauces)
    4 | 5 => {
      @publish(sauces)
      @finish(sauces)
    }
    6 | 7 => {
      places: [Place] = [:unplaced, :sitting_out, :station(number), :station(number)]
      chef.send(Server.seating.move(id, cooks[one].id, places[other % 4]))
      @move(one, places[other % 4])
    }
    8..=10 => {
      is_locked = chef.post_call(Server.seating.set_locked(id, number, true)).status() == 200
      expect is_locked == (2 <= @at(number).size <= 3)
      if is_locked and not @locks.has(number) { @locks.push(number) }
    }
    11 => if one != other {
      keep_apart(sauces, cooks[one], cooks[other])
      @apart.push((one, other))
    }
    12 => {
      // Being disabled signs a student out, so it's never one of those who rejoin below.
      @disabled = if other < 3 { [one % 3] } else { [] }
      for i, cook in cooks[..3] { set_disabled(cook, @disabled.has(i)) }
    }
    13 => {
      @avoided = rng.below(4)
      chef.send(Server.seating.avoid_rounds(id, @avoided))
    }
    14 => if @rounds.pop() is not none { delete_latest_round(sauces) }
    else => {
      leaver = 3 + one % 3
      chef.send(Server.roster.remove(id, cooks[leaver].id))
      @move(leaver, :unplaced)
      sauces.admit(cooks[leaver].client)
    }
  }
}

fn letters(team: [Int]) -> Text { team.map(i => "ABCDEF"[i..i + 1]).join("") }

test "a term of moves, locks, rounds and suggestions agrees with a plain model" {
  set_time_limit(5m)
  var rng = random.new(u64(each(1..=16)))
  play(() => {
    (sauces, cooks) = class_of_six()
    var model = Model {}
    for _ in 0..60 {
      model.take_a_step(sauces, cooks, edit rng)
      expect seen_plan(sauces).value.cooks.map(cook => cook.place) == model.places
      expect locked(sauces) == model.locks.sorted()
      expect rounds_in(sauces).reversed() == List.filled_by(model.rounds.size, i => {
        "{i + 1}: {model.rounds[i].map(team => letters(team)).join(" ")}"
      })
    }
  })
}
