// Takes the server through drawn terms, and compares what people are shown with a plain model. This
// covers the code between the proved functions, such as what Suggest saves.
import random
import server/scenarios
import ../share/lean { Leans }
import ../share/tastes { Taste }
import ./biggest_misses { BiggestMisses }
import ./dishes
import ./kitchen { Cook, drawn_scores, Kitchen, new_kitchen, publish_plan, score }
import ./lineups
import ./main { play }
import ./palates
import ./results
import ./scoring
import ./seating
import ./tastings

// They join out of alphabetical order, since the plan sorts them.
const names: List<Text> = ["Ed", "Bo", "Di", "Ann", "Flo", "Cy"]

// `errors` is by student, and none for one who didn't finish the dish. `cards` is by student and
// then by taste, and has every score that they left on it.
data Served {
  id: Text,
  tasting_id: Text,
  is_counted: Bool,
  chef: List<Int>,
  cards: List<List<Int?>>,
  errors: List<List<Int>?>,
}

// Holds a tasting of two dishes. Each student may skip a dish, finish it, clear it or leave it
// partly scored, and after the close the chef may leave it out.
fn hold_tasting(
  sauces: Kitchen,
  cooks: [Cook],
  edit rng: random.Rng,
  closes: Bool,
) -> List<Served> {
  right = [drawn_scores(edit rng), drawn_scores(edit rng)]
  spread = sauces.serve([("Dashi", right[0]), ("Pho", right[1])])
  var served = List<Served>()
  for i, dish_id in spread.dishes {
    var errors = List<List<Int>?>(), cards = List<List<Int?>>()
    for cook in cooks {
      (given, choice) = (drawn_scores(edit rng), rng.below(6))
      if choice == 1 {
        cook.client.send(Server.scoring.set(dish_id, :sour, given.1))
      }

      if choice >= 2 { score(cook.client, dish_id, given) }
      if choice == 2 { cook.client.send(Server.scoring.clear(dish_id)) }
      off_by: List<Int> = [given.0 - right[i].0, given.1 - right[i].1, given.2 - right[i].2]
      errors.push(if choice >= 3 { some(off_by) } else { none })
      cards.push(match choice {
        0 | 2 => [none, none, none]
        1 => [none, given.1, none]
        else => [given.0, given.1, given.2]
      })
    }

    served.push(Served {
      id: dish_id,
      tasting_id: spread.id,
      is_counted: closes and rng.below(4) > 0,
      chef: [right[i].0, right[i].1, right[i].2],
      cards,
      errors,
    })
  }

  if not closes { return served }
  sauces.chef.send(Server.tastings.close(spread.id))
  for i, dish in served {
    sauces.chef.send(Server.dishes.set_counted(spread.dishes[i], dish.is_counted))
  }

  served
}

fn shared_by(served: [Served], team: [Int]) -> List<Served> {
  served.filter(dish => dish.is_counted and team.all(student => dish.errors[student] is not none))
}

// The team's average error in each taste, in tenths.
fn leans_of(shared: [Served], team: [Int]) -> List<Int>? {
  if shared.is_empty() { return none }
  List.filled_by(3, taste => {
    total = shared.sum(dish => team.sum(student => (dish.errors[student] else never)[taste]))
    (F64(10 * total) / F64(shared.size * team.size)).round().to_int() else never
  })
}

fn expect_reading(dish_count: Int, leans: Leans?, served: [Served], student: Int) {
  tasted = shared_by(served, [student])
  expect dish_count == tasted.size
  expect leans.map(known => Taste.all.map(taste => known.at(taste))) == leans_of(tasted, [student])
}

// Looks for misses of each size in turn, through the tastings from the last that was added.
fn expect_misses(shown: BiggestMisses, served: [Served], student: Int) {
  var all = List<(Text, Text, Taste, Int, Int, Int)>()
  for size in reverse 2..=8 {
    for tasting in reverse 0..served.size / 2 {
      for dish in served[2 * tasting..2 * tasting + 2] {
        for i, taste in [Taste.salt, :sour, :sweet] {
          (some(given), right) = (dish.cards[student][i], dish.chef[i]) else continue
          if dish.is_counted and (given == right + size or given == right - size) {
            all.push((dish.tasting_id, dish.id, taste, given, right, given - right))
          }
        }
      }
    }
  }

  listed = shown.listed.map(
    it => (
      copy it.tasting_id,
      copy it.dish_id,
      it.taste,
      Int(it.student),
      Int(it.chef),
      Int(it.off_by),
    )
  )
  expect listed == all[..min(5, all.size)] and shown.more == max(0, all.size - 5)
}

test "palates, biggest misses and published pairs agree with a plain model" with scenarios {
  set_time_limit(5m)
  var rng = random.new(u64(each(1..=12)))
  play(() => {
    sauces = new_kitchen()
    cooks = names.map(name => sauces.enroll(name))
    var served = List<Served>()
    for closes in [true, false, true] { served += hold_tasting(sauces, cooks, edit rng, closes) }

    for student, cook in cooks {
      profile = cook.client.send(Server.palates.profile(sauces.id, none))
      expect_reading(profile.overall.dish_count, profile.overall.leans, served, student)
      expect_misses(profile.biggest_misses, served, student)
      expect profile.by_tasting.sum(it => it.dish_count) == profile.overall.dish_count
      for reading in profile.by_tasting {
        that_day = served.filter(dish => dish.tasting_id == reading.id)
        expect_reading(reading.dish_count, reading.leans, that_day, student)
        in_results = copy cook.client.send(Server.results.of_tasting(reading.id)).readings[0]
        expect_reading(in_results.dish_count, in_results.leans, that_day, student)
      }
    }

    absent = rng.below(cooks.size)
    sauces.chef.send(Server.seating.move(sauces.id, cooks[absent].id, :sitting_out))
    sauces.chef.send(Server.seating.suggest(sauces.id))
    publish_plan(sauces)
    var left_out = List<Int>()
    for student, cook in cooks {
      :placed(station, me) = cook.client.send(Server.lineups.mine(sauces.id)) else {
        if student != absent { left_out.push(student) }
        continue
      }

      team = station.names.map(name => Int(names.find(name) else never))
      (shared, shown) =
        (shared_by(served, team), station.comparison else panic("they share no dish"))
      expect team[me] == student and student != absent and shown.dish_count == shared.size
      expect Taste.all.map(taste => shown.together.at(taste)) == leans_of(shared, team)
      for i, partner in team {
        expect Taste.all.map(taste => shown.leans[i].at(taste)) == leans_of(shared, [partner])
      }
    }

    expect left_out.all(
      one => left_out.all(other => one == other or shared_by(served, [one, other]).is_empty())
    )
  })
}
