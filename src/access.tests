import calls { Seen }
import server/access_test { Customer }
import server/scenarios { anonymous }
import server/two_worlds
import ./account { joined, signed_in }
import ./kitchen { Kitchen, new_kitchen, score }
import ./main { play }
import ./people { invited }
import ./classes
import ./roster
import ./tastings
import ./scoring
import ./seating
import ./lineups

// This fails if a user can see or change what's another's, or use what's only for chefs. It finds
// each export by itself.
test "each route for accounts keeps users apart" with scenarios {
  set_time_limit(5m)
  access_test.run(play, set_up_users, [
    :shared("/_calls/account/join"),
    :shared("/_calls/reset/*"),
    :untested(class_routes),  // The next test has these.
  ])
}

const class_routes = "/_calls/* except /_calls/account/* /_calls/people/* /_calls/reset/* /_calls/session /_calls/sign_out"

// This does the same for two classes, each with its own chef and students.
test "each route for classes keeps them apart" with scenarios {
  set_time_limit(5m)
  access_test.run(play, set_up_class, [
    :untested("/_calls/account/* /_calls/people/* /_calls/reset/*"),  // The test above has these.
    :shared_input("/_calls/roster/join /_calls/roster/invitation", "code"),
    :grants_access("/_calls/roster/join"),
    // The test has the chef start more classes, and a student who is removed from one rightly keeps
    // the rest. roster.tests checks these routes for the class that they've lost.
    :outlives_removal("/_calls/classes/mine /_calls/roster/invitation"),
  ])
}

// The tests above let a `:shared` route send anything. This one plays a scene twice, changing only
// a secret, and fails if any route then sends an outsider something different.
test "only a chef can tell what a student's email address is" with scenarios {
  set_time_limit(5m)
  two_worlds.run(play, worlds => {
    (admin, (bo, _)) = (signed_in("admin"), invited("bo"))
    _ = worlds.secretly_either(
      owner: admin,
      outsiders: [bo, anonymous()],
      () => admin.post_call(Server.people.invite("Ann", "ann@example.com", :student)),
      () => admin.post_call(Server.people.invite("Ann", "amy@example.com", :student)),
    )
  })
}

test "no student can tell what the chef scored until the tasting closes" with scenarios {
  set_time_limit(5m)
  two_worlds.run(play, worlds => {
    kitchen = new_kitchen()
    (ann, closed) = (kitchen.enroll("Ann").client, kitchen.serve([("Fumet", (4, 4, 4))]))
    dashi = kitchen.serve([("Dashi", (5, 5, 5))]).dishes[0]
    for dish_id in [copy dashi, copy closed.dishes[0]] { score(ann, dish_id, (6, 6, 6)) }
    kitchen.chef.send(Server.tastings.close(closed.id))
    _ = worlds.secretly_either(
      owner: kitchen.chef,
      outsiders: [copy ann, signed_in("admin")],
      () => kitchen.chef.post_call(Server.scoring.set(dashi, :salt, 2)),
      () => kitchen.chef.post_call(Server.scoring.set(dashi, :salt, 8)),
    )
  })
}

test "no classmate can tell what a student scored, even after the close" with scenarios {
  set_time_limit(5m)
  two_worlds.run(play, worlds => {
    kitchen = new_kitchen()
    (ann, bo) = (kitchen.enroll("Ann").client, kitchen.enroll("Bo").client)
    broths = kitchen.serve([("Dashi", (5, 5, 5))])
    for student in [copy ann, copy bo] { score(student, broths.dishes[0], (6, 6, 6)) }
    _ = worlds.secretly_either(
      owner: ann,
      outsiders: [bo, signed_in("admin")],
      () => ann.post_call(Server.scoring.set(broths.dishes[0], :salt, 2)),
      () => ann.post_call(Server.scoring.set(broths.dishes[0], :salt, 8)),
    )
    kitchen.chef.send(Server.tastings.close(broths.id))
  })
}

// List what a lower role may use after `except`, so that a route that's added later is refused too.
const only_for_admins = """
  /_calls/people/* except /_calls/people/list /_calls/people/invite /_calls/people/withdraw
  /_calls/people/set_disabled
  """

// This is called for each of two users, on one server. If the test can't make an export work, it
// prints a line to add here, and a release waits for that.
fn set_up_users(name: Str) -> Customer {
  (user, signed_out, admin) = (joined(name), joined("old-{name}"), signed_in("admin"))
  expect signed_out.post("/_calls/sign_out", "").status() == 204
  ((clerk, _), (leaver, leaver_id)) =
    (invited("clerk-{name}", :chef), invited("left-{name}", :chef))
  Customer {
    people: [user],
    staff: [copy admin, copy clerk],  // They may see every user's data.
    staff_only: ["/_calls/people/*"],
    refused: [(signed_out, "/_calls/account/my_name"), (clerk, only_for_admins)],
    leavers: [(leaver, admin.new_call(Server.people.set_disabled(leaver_id, true)))],
  }
}

const only_for_chefs = """
  /_calls/* except /_calls/account/* /_calls/reset/* /_calls/session /_calls/sign_out
  /_calls/classes/mine /_calls/classes/summary /_calls/roster/join /_calls/roster/invitation
  /_calls/tastings/list /_calls/scoring/* /_calls/palates/profile /_calls/results/*
  /_calls/lineups/mine
  """

fn set_up_class(name: Str) -> Customer {
  (chef, _) = invited("chef-{name}", :chef)
  kitchen = Kitchen { chef, id: chef.send(Server.classes.start("{name} class")) }
  (student, leaver) = (kitchen.enroll(name), kitchen.enroll("left-{name}"))
  closed = kitchen.serve([("{name} soup", (5, 5, 5))], "{name} soups")
  for cook in [copy student, copy leaver] { score(cook.client, closed.dishes[0], (4, 5, 7)) }
  chef.send(Server.tastings.close(closed.id))
  chef.send(Server.seating.suggest(kitchen.id))
  chef.send(Server.lineups.publish(Seen.of(chef.send(Server.seating.plan(kitchen.id)))))
  _ = kitchen.serve([("{name} sauce", (5, 5, 5))], "{name} sauces")
  Customer {
    people: [copy chef, copy student.client],
    refused: [(student.client, only_for_chefs)],
    leavers: [(leaver.client, chef.new_call(Server.roster.remove(kitchen.id, leaver.id)))],
  }
}
