import calls { Edit }
import random
import test_tabs { BrowserTab, css }
import server/scenarios { becomes_true, kill, start }
import server/two_worlds
import ./apart
import ./dishes
import ./kitchen {
  class_of_four, class_of_six, class_that_tasted, headlines, keep_apart, Kitchen, publish_plan,
  rename, score, seat, seen_plan, seen_time, set_disabled, suggest_and_publish,
}
import ./main { play }
import ./seating
import ./tastings

with scenarios

test "once the chef publishes, each pair sees its own taste to double-check" with test_tabs {
  play(() => {
    (sauces, cooks) = class_of_four()
    chef = sauces.chef.open_tab("/classes/{sauces.id}/pairs")
    expect chef.is_disabled("Publish pairs")
    chef.click("Suggest pairs")
    cy = cooks[2].client.open_tab("/classes/{sauces.id}")
    expect headlines(cy).is_empty() and chef.is_visible("Nothing is published yet.")

    chef.click("Publish pairs")
    expect chef.is_visible("Students see these pairs.") and chef.is_disabled("Publish pairs")
    expect chef.texts(css(".published .badge")) == ["Check sourness", "Check sweetness"]
    expect chef.has_text(css(".published li:first-child"), "Ann & Cy")
    expect becomes_true(15s, () => {
      headlines(cy) == ["You're cooking with Ann", "Double-check the sourness together"]
    })

    expect cy.has_text(css(".advice"), "it may need a little more")
    expect cy.texts(css(".balance p > :not(.lean-bar)")).chunks(6).map(it => it.join(" ")) == [
      "Ann +2.0 You −2.0 Together 0.0",
      "Ann +1.5 You +0.5 Together +1.0",
      "Ann 0.0 You −0.5 Together −0.3",
    ]

    bo = cooks[1].client.open_tab("/classes/{sauces.id}")
    expect headlines(bo) == ["You're cooking with Di", "Double-check the sweetness together"]
    expect bo.has_text(css(".advice"), "Stop a little before") and bo.is_visible("Station 2")
    expect bo.has_text(css(".partner small"), "on the 1 dish that")

    chef.click("Take down")
    expect becomes_true(15s, () => headlines(bo).is_empty())
  })
}

test "partners who cancel are told so, however far off each is alone" with test_tabs {
  play(() => {
    (sauces, cooks) =
      class_that_tasted(["Ann", "Bo"], [("Dashi", (5, 5, 5))], [[(5, 5, 8), (5, 5, 2)]])
    suggest_and_publish(sauces)
    tab = cooks[0].client.open_tab("/classes/{sauces.id}")
    expect headlines(tab) == ["You're cooking with Bo", "Double-check the sweetness together"]
    expect tab.has_text(css(".advice"), "Your errors nearly cancel")
  })
}

test "what was published outlasts a new tasting, a new plan and a restart" with test_tabs {
  play(() => {
    (sauces, cooks) = class_of_four()
    suggest_and_publish(sauces)
    told = cooks[0].client.send(Server.lineups.mine(sauces.id))
    syrups = sauces.serve([("Gastrique", (1, 1, 1))], "Syrups")
    for cook in cooks { score(cook.client, syrups.dishes[0], (1, 1, 9)) }
    sauces.chef.send(Server.tastings.close(syrups.id))
    chef = sauces.chef.open_tab("/classes/{sauces.id}/pairs")
    expect chef.is_visible("This has changed since you published.")

    sauces.chef.send(Server.seating.move(sauces.id, cooks[0].id, :sitting_out))
    kill()
    start([])
    expect cooks[0].client.send(Server.lineups.mine(sauces.id)) == told
  })
}

test "a student is told if they're left out, or can't be compared with their trio" with test_tabs {
  play(() => {
    (sauces, _) = class_of_four()
    ed = sauces.enroll("Ed")
    chef = sauces.chef.open_tab("/classes/{sauces.id}/pairs")
    for target in ["Suggest pairs", "Publish pairs"] { chef.click(target) }
    expect chef.is_visible("Publish without Ed?")
    chef.click("Publish anyway")
    tab = ed.client.open_tab("/classes/{sauces.id}")
    expect tab.has_text(css(".alert"), "you aren't in one this time")

    sauces.chef.send(Server.seating.move(sauces.id, ed.id, :station(2)))
    publish_plan(sauces)
    tab.reload()
    expect headlines(tab)
      == ["You're cooking with Bo and Di", "Double-check all three tastes together"]
  })
}

test "nobody is published alone, or in a crowd" {
  play(() => {
    (sauces, cooks) = class_of_four()
    expect publish_plan(sauces) fails e and e.kind is :invalid
    for i, cook in cooks {
      sauces.chef.send(Server.seating.move(sauces.id, cook.id, :station(3)))
      reply = sauces.chef.post_call(Server.lineups.publish(seen_plan(sauces)))
      expect reply.contains("Station 3 needs two or three cooks.") == (i == 0 or i == 3)
    }
  })
}

test "publishing is refused for a disabled student, then for two kept apart, then for one alone"
    with test_tabs {
  play(() => {
    (sauces, cooks) = class_of_six()
    seat(sauces, "E", :station(3))
    keep_apart(sauces, cooks[2], cooks[3])
    set_disabled(cooks[1], true)
    expect publish_plan(sauces) fails e
      and e.message == "B is disabled. Take them off their station, and then publish."

    set_disabled(cooks[1], false)
    expect publish_plan(sauces) fails e
      and e.message == "C and D are kept apart. Put them at different stations, and then publish."

    sauces.chef.send(Server.apart.undo(sauces.id, cooks[2].id, cooks[3].id))
    expect publish_plan(sauces) fails e and e.message == "Station 3 needs two or three cooks."
    a = cooks[0].client.open_tab("/classes/{sauces.id}")
    expect headlines(a)[0] == "You're cooking with B"
  })
}

test "a screen that's out of date can't publish, or take down newer pairs" {
  play(() => {
    (sauces, cooks) = class_of_four()
    suggest_and_publish(sauces)
    old_plan = seen_plan(sauces)
    old_time = seen_time(sauces)
    sauces.chef.send(Server.seating.move(sauces.id, cooks[0].id, :station(2)))
    sauces.chef.send(Server.seating.move(sauces.id, cooks[1].id, :station(1)))
    expect sauces.chef.send(Server.lineups.publish(old_plan)) fails e
      and e.message.contains("Look again")
    publish_plan(sauces)
    expect sauces.chef.send(Server.lineups.take_down(sauces.id, old_time)) fails e
      and e.code == "changed_elsewhere"
  })
}

test "a student can't publish the pairs, list them or take them down" {
  play(() => {
    (sauces, cooks) = class_of_four()
    suggest_and_publish(sauces)
    (ann, time) = (cooks[0].client, Seen.of(Moment.epoch()))
    expect ann.send(Server.lineups.publish(seen_plan(sauces))) fails e and e.kind is :forbidden
    expect ann.send(Server.lineups.published(sauces.id)) fails e and e.kind is :forbidden
    expect ann.send(Server.lineups.take_down(sauces.id, time)) fails e and e.kind is :forbidden
  })
}

test "a student can't tell where the chef has put them until it's published" {
  set_time_limit(5m)
  two_worlds.run(play, worlds => {
    (sauces, cooks) = class_of_four()
    suggest_and_publish(sauces)
    syrups = sauces.serve([("Gastrique", (5, 5, 5))], "Syrups")
    _ = worlds.secretly(owner: sauces.chef, outsiders: [copy cooks[0].client], () => {
      sauces.chef.post_call(Server.seating.move(sauces.id, cooks[0].id, :station(2)))
    })

    sauces.try_the_rest(cooks[0].client, syrups)
  })
}

fn is_up_to_date(sauces: Kitchen) -> Bool {
  (sauces.chef.send(Server.lineups.published(sauces.id)) else panic("unpublished")).matches_plan
}

test "a student's new name doesn't put the published pairs out of date" {
  play(() => {
    (sauces, cooks) = class_of_four()
    suggest_and_publish(sauces)
    rename(cooks[0].client, "Zoe")
    expect is_up_to_date(sauces)
  })
}

type RealChange = other_partners | other_station | other_figures | partner_removed

test "the pairs are out of date just when a partner, a station or a figure has changed" {
  set_time_limit(2m)
  (has_trio, change) = (
    each(false, true),
    each(RealChange.other_partners, :other_station, :other_figures, :partner_removed),
  )
  var rng = random.new(u64(Int(change)))
  play(() => {
    (sauces, cooks) = class_of_four()
    (chef, id) = (sauces.chef, sauces.id)
    if has_trio {
      chef.send(Server.seating.move(id, cooks[3].id, :sitting_out))
    }

    suggest_and_publish(sauces)

    // None of this changes what any pair has been told.
    _ = sauces.enroll("Ed")
    chef.send(Server.roster.change_code(id))
    score(cooks[0].client, sauces.serve([("Gastrique", (1, 1, 1))], "Syrups").dishes[0], (9, 9, 9))
    for _ in 0..12 {
      student = cooks[rng.below(cooks.size)].client
      rename(student, ["Al", "bea", "Cy", "Émile", "Zoe"][rng.below(5)])
      expect is_up_to_date(sauces)
    }

    match change {
      :other_partners => chef.send(Server.seating.move(id, cooks[0].id, :station(2)))
      :other_station => for cook in chef.send(Server.seating.plan(id)).cooks {
        if cook.place == :station(1) { chef.send(Server.seating.move(id, cook.id, :station(3))) }
      }
      :other_figures => chef.send(Server.dishes.set_counted(sauces.broths().dishes[0], false))
      :partner_removed => chef.send(Server.roster.remove(id, cooks[0].id))
    }

    expect not is_up_to_date(sauces)
  })
}
