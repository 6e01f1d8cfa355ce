import calls { Edit }
import server/access_test { Customer }
import server/scenarios { anonymous, Reply, TestClient }
import server/two_worlds
import ../share/tastes { Score }
import ./apart
import ./kitchen {
  arrange, class_of_four, class_of_six, Cook, finish_round, invited, joined, keep_apart, Kitchen,
  lock, new_kitchen, publish_plan, rename, score, seen_time, signed_in, Spread, start_class,
  suggest_and_publish,
}
import ./main { play }
import ./people
import ./roster
import ./rounds
import ./scoring
import ./tastings

// This fails if a user can see or change what's another's, or use what's only for chefs. It finds
// each export by itself.
test "each route for accounts keeps users apart" with scenarios {
  set_time_limit(5m)
  access_test.run(play, set_up_users, [
    :shared("/_calls/account/join"),
    :shared("/_calls/reset/*"),
    :untested(class_routes),  // The next test has these.
  ])
}

const class_routes = "/_calls/* except /_calls/account/* /_calls/people/* /_calls/reset/* /_calls/session /_calls/sign_out"

// This does the same for two classes, each with its own chef and students.
test "each route for classes keeps them apart" with scenarios {
  set_time_limit(5m)
  access_test.run(play, set_up_class, [
    :untested("/_calls/account/* /_calls/people/* /_calls/reset/*"),  // The test above has these.
    :shared_input("/_calls/roster/join /_calls/roster/invitation", "code"),
    :grants_access("/_calls/roster/join"),
    // The test has the chef start more classes, and a student who is removed from one rightly keeps
    // the rest. roster.tests checks these routes for the class that they've lost.
    :outlives_removal("/_calls/classes/mine /_calls/roster/invitation"),
  ])
}

// The tests above let a `:shared` route send anything. This one plays a scene twice, changing only
// a secret, and fails if any route then sends an outsider something different.
test "only a chef can tell what a student's email address is" with scenarios {
  set_time_limit(5m)
  two_worlds.run(play, worlds => {
    (admin, sauces) = (signed_in("admin"), new_kitchen())
    (bo, broths) = (sauces.enroll("Bo").client, sauces.serve([("Dashi", (5, 5, 5))]))
    _ = worlds.secretly_either(
      owner: admin,
      outsiders: [copy bo, anonymous()],
      () => admin.post_call(Server.people.invite("Ann", "ann@example.com", :student)),
      () => admin.post_call(Server.people.invite("Ann", "amy@example.com", :student)),
    )
    for outsider in [bo, anonymous()] { sauces.try_the_rest(outsider, broths) }
  })
}

// Signs up with this address, takes Bo's name, and scores a dish.
fn enroll_another_bo(sauces: Kitchen, address: Str, dish_id: Str) -> Reply {
  client = sauces.enroll(address).client
  rename(client, "Bo")
  rescore(client, dish_id, 3)
}

test "no student can tell a classmate's address, even a partner's who has their name"
    with scenarios {
  set_time_limit(5m)

  // The test would replay the classmate's own address, password and code to these.
  two_worlds.run(
    play,
    except: ["POST /_calls/account/join", "POST /_calls/account/sign_in"],
    worlds => {
      sauces = new_kitchen()
      (bo, broths) = (sauces.enroll("Bo").client, sauces.serve([("Dashi", (5, 5, 5))]))
      score(bo, broths.dishes[0], (7, 7, 7))
      _ = worlds.secretly_either(
        owner: sauces.chef,
        outsiders: [copy bo],
        () => enroll_another_bo(sauces, "ann", broths.dishes[0]),
        () => enroll_another_bo(sauces, "amy", broths.dishes[0]),
      )
      sauces.chef.send(Server.tastings.close(broths.id))
      suggest_and_publish(sauces)
      sauces.try_the_rest(bo, sauces.serve([("Gastrique", (5, 5, 5))], "Syrups"))
    },
  )
}

test "no student can tell that their partner has been disabled" with scenarios {
  set_time_limit(5m)

  // The test would sign in with the partner's own password.
  two_worlds.run(play, except: ["POST /_calls/account/sign_in"], worlds => {
    ((sauces, cooks, syrups), admin) = (mid_tasting(), signed_in("admin"))
    _ = worlds.secretly(owner: sauces.chef, outsiders: [copy cooks[0].client], () => {
      admin.post_call(Server.people.set_disabled(cooks[2].id, true))
    })

    sauces.try_the_rest(cooks[0].client, syrups)
  })
}

// Ann, Bo, Cy and Di have published pairs from a closed tasting. They've all scored the first dish
// of a second one, which is still open.
fn mid_tasting() -> (Kitchen, List<Cook>, Spread) {
  (sauces, cooks) = class_of_four()
  suggest_and_publish(sauces)
  syrups = sauces.serve([("Gastrique", (5, 5, 5)), ("Caramel", (2, 1, 9))], "Syrups")
  for i, cook in cooks {
    score(cook.client, syrups.dishes[0], (2 + 2 * i, 6, 8 - 2 * i))
  }

  (sauces, cooks, syrups)
}

// Gives all three tastes this score.
fn rescore(client: TestClient, dish_id: Str, all: Score) -> Reply {
  client.send(Server.scoring.set(dish_id, :salt, all))
  client.send(Server.scoring.set(dish_id, :sour, all))
  client.post_call(Server.scoring.set(dish_id, :sweet, all))
}

test "no student can tell what the chef scored until the close, even from new pairs"
    with scenarios {
  set_time_limit(5m)
  is_cleared = each(false, true)
  two_worlds.run(play, worlds => {
    (sauces, cooks, syrups) = mid_tasting()
    (chef, dish_id) = (sauces.chef, syrups.dishes[0])
    outsiders = [copy cooks[0].client, copy cooks[3].client, signed_in("admin")]
    _ = worlds.secretly_either(
      owner: chef,
      outsiders: outsiders,
      () => rescore(chef, dish_id, 1),
      () => if is_cleared {
        chef.post_call(Server.scoring.clear(dish_id))
      } else {
        rescore(chef, dish_id, 9)
      },
    )
    suggest_and_publish(sauces)
    for outsider in outsiders { sauces.try_the_rest(outsider, syrups) }
  })
}

test "no classmate can tell what a student scored, even after the close" with scenarios {
  set_time_limit(5m)
  two_worlds.run(play, worlds => {
    (sauces, cooks, syrups) = mid_tasting()
    (ann, dish_id) = (cooks[0].client, syrups.dishes[0])

    // Bo isn't Ann's partner, so his figures owe nothing to her scores.
    outsiders = [copy cooks[1].client, signed_in("admin")]
    _ = worlds.secretly_either(
      owner: ann,
      outsiders: outsiders,
      () => rescore(ann, dish_id, 1),
      () => rescore(ann, dish_id, 9),
    )
    sauces.chef.send(Server.tastings.close(syrups.id))
    publish_plan(sauces)
    for outsider in outsiders { sauces.try_the_rest(outsider, syrups) }
  })
}

test "the chef can't tell what a student scored until the close" with scenarios {
  set_time_limit(5m)

  // Closing is how the chef is meant to find out.
  two_worlds.run(play, except: ["POST /_calls/tastings/close"], worlds => {
    (sauces, cooks, syrups) = mid_tasting()
    (ann, dish_id) = (cooks[0].client, syrups.dishes[0])
    _ = worlds.secretly_either(
      owner: ann,
      outsiders: [copy sauces.chef, copy cooks[2].client],
      () => rescore(ann, dish_id, 1),
      () => rescore(ann, dish_id, 9),
    )
    suggest_and_publish(sauces)

    // two_worlds finds no arguments for these routes by itself.
    rename(cooks[2].client, "Cyd")
    rename(sauces.chef, "Inez")
    _ = cooks[2].client.post_call(Server.rounds.finish(sauces.id, seen_time(sauces)))
    finish_round(sauces)
    publish_plan(sauces)
    sauces.chef.send(Server.people.invite("Ed", "ed@example.com", :student))
    ed = sauces.chef.send(Server.people.list()).first_where(it => it.is_invited) else never
    _ = cooks[2].client.post_call(Server.people.withdraw(ed.id))
    sauces.chef.send(Server.people.withdraw(ed.id))
  })
}

test "no student can tell who is kept apart, or what is locked" with scenarios {
  set_time_limit(5m)
  two_worlds.run(play, worlds => {
    (sauces, cooks) = class_of_six()
    syrups = sauces.serve([("Gastrique", (5, 5, 5))], "Syrups")
    outsiders = [copy cooks[0].client, copy cooks[1].client]
    _ = worlds.secretly(owner: sauces.chef, outsiders: outsiders, () => {
      lock(sauces, 1)
      sauces.chef.post_call(Server.apart.keep(sauces.id, cooks[0].id, cooks[1].id))
    })

    for outsider in outsiders { sauces.try_the_rest(outsider, syrups) }
  })
}

// Finishes a round in which A is with B, and the rest are as given.
fn finish_with(sauces: Kitchen, second: Str, third: Str) -> Reply {
  arrange(sauces, ["AB", second, third])
  publish_plan(sauces)
  sauces.chef.post_call(Server.rounds.finish(sauces.id, seen_time(sauces)))
}

test "no student can tell anyone else's past station" with scenarios {
  set_time_limit(5m)
  two_worlds.run(play, worlds => {
    (sauces, cooks) = class_of_six()
    syrups = sauces.serve([("Gastrique", (5, 5, 5))], "Syrups")
    _ = worlds.secretly_either(
      owner: sauces.chef,
      outsiders: [copy cooks[0].client],
      () => finish_with(sauces, "CE", "DF"),
      () => finish_with(sauces, "CF", "DE"),
    )
    sauces.try_the_rest(cooks[0].client, syrups)
  })
}

// List what a lower role may use after `except`, so that a route that's added later is refused too.
const only_for_admins = """
  /_calls/people/* except /_calls/people/list /_calls/people/invite /_calls/people/withdraw
  """

// This is called for each of two users, on one server. If the test can't make an export work, it
// prints a line to add here, and a release waits for that.
fn set_up_users(name: Str) -> Customer {
  (user, signed_out, admin) = (joined(name), joined("old-{name}"), signed_in("admin"))
  expect signed_out.post("/_calls/sign_out", "").status() == 204
  ((clerk, _), (leaver, leaver_id)) =
    (invited("clerk-{name}", :chef), invited("left-{name}", :chef))
  Customer {
    people: [user],
    staff: [copy admin, copy clerk],  // They may see every user's data.
    staff_only: ["/_calls/people/*"],
    refused: [(signed_out, "/_calls/account/my_name"), (clerk, only_for_admins)],
    leavers: [(leaver, admin.new_call(Server.people.set_disabled(leaver_id, true)))],
  }
}

const only_for_chefs = """
  /_calls/* except /_calls/account/* /_calls/reset/* /_calls/session /_calls/sign_out
  /_calls/classes/mine /_calls/classes/summary /_calls/roster/join /_calls/roster/invitation
  /_calls/tastings/list /_calls/scoring/* /_calls/palates/profile /_calls/results/*
  /_calls/lineups/mine /_calls/rounds/mine
  """

fn set_up_class(name: Str) -> Customer {
  (chef, _) = invited("chef-{name}", :chef)
  kitchen = start_class(chef, "{name} class")
  (student, leaver) = (kitchen.enroll(name), kitchen.enroll("left-{name}"))
  closed = kitchen.serve([("{name} soup", (5, 5, 5))], "{name} soups")
  for cook in [copy student, copy leaver] { score(cook.client, closed.dishes[0], (4, 5, 7)) }
  chef.send(Server.tastings.close(closed.id))
  keep_apart(kitchen, student, kitchen.enroll("rival-{name}"))
  _ = kitchen.serve([("{name} sauce", (5, 5, 5))], "{name} sauces")
  suggest_and_publish(kitchen)
  finish_round(kitchen)
  publish_plan(kitchen)
  lock(kitchen, 1)
  Customer {
    people: [copy chef, copy student.client],
    refused: [(student.client, only_for_chefs)],
    leavers: [(leaver.client, chef.new_call(Server.roster.remove(kitchen.id, leaver.id)))],
  }
}
