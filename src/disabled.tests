// What a class does while one of its students is disabled.
import random
import tasks
import test_tabs { BrowserTab, css }
import server/scenarios { becomes_true }
import ./kitchen {
  class_that_tasted, drawn_scores, headlines, names_at, not_placed, published_names, score,
  seen_plan, set_disabled, signed_in, statuses, suggested, two_published_pairs,
}
import ./lineups
import ./main { play }
import ./palates
import ./people
import ./seating { Place }

with scenarios

const warning = "A published pair has a disabled student."

test "the chef is warned of a disabled student, whose partner sees no change" with test_tabs {
  play(() => {
    (sauces, cooks) = two_published_pairs()
    a = cooks[0].client.open_tab("/classes/{sauces.id}")
    told = a.screen()
    expect told.contains("You're cooking with B")
    set_disabled(cooks[1], true)
    a.reload()
    expect a.screen() == told

    chef = sauces.chef.open_tab("/classes/{sauces.id}/pairs")
    expect statuses(chef) == [warning]
    expect names_at(chef, 1) == ["A", "B Disabled"] and names_at(chef, 2) == ["C", "D"]
    expect published_names(chef) == ["A & B Disabled", "C & D"]

    set_disabled(cooks[1], false)
    expect becomes_true(15s, () => statuses(chef) == ["Students see these pairs."])
    expect names_at(chef, 1) == ["A", "B"] and published_names(chef) == ["A & B", "C & D"]
  })
}

test "a disabled student is marked in the list of students, and on their screen" with test_tabs {
  play(() => {
    (sauces, cooks) = two_published_pairs()
    set_disabled(cooks[1], true)
    chef = sauces.chef.open_tab("/classes/{sauces.id}/students")
    expect chef.texts(css(".readings tr:has(.badge) :is(a, .badge)")) == ["B", "Disabled"]
    chef.click("B")
    expect chef.is_visible("Disabled")
    set_disabled(cooks[1], false)
    expect becomes_true(15s, () => not chef.is_visible("Disabled"))
  })
}

test "Suggest treats a disabled student as absent, until they're enabled" with test_tabs {
  play(() => {
    (sauces, cooks) = two_published_pairs()
    set_disabled(cooks[1], true)
    chef = sauces.chef.open_tab("/classes/{sauces.id}/pairs")
    for target in ["Suggest pairs", "Start over"] { chef.click(target) }
    expect names_at(chef, 1) == ["A", "C", "D"] and not_placed(chef) == ["B Disabled"]
    expect statuses(chef) == [warning, "This has changed since you published."]

    chef.click("Publish pairs")
    expect statuses(chef) == ["Students see these pairs."]
    expect chef.texts(css(".together .cook > span")) == ["Together", "+0.7", "0.0", "0.0"]
    a = cooks[0].client.open_tab("/classes/{sauces.id}")
    expect headlines(a) == ["You're cooking with C and D", "Double-check the salt together"]

    set_disabled(cooks[1], false)
    expect becomes_true(15s, () => not_placed(chef) == ["B"])
    for target in ["Suggest pairs", "Start over"] { chef.click(target) }
    expect [names_at(chef, 1), names_at(chef, 2)].sorted() == [["A", "B"], ["C", "D"]]
  })
}

test "a disabled student can't be published, from an old board or a new one" with test_tabs {
  play(() => {
    (sauces, cooks) = two_published_pairs()
    chef = sauces.chef.open_tab("/classes/{sauces.id}/pairs")
    chef.click("Take down")
    old_board = seen_plan(sauces)
    set_disabled(cooks[1], true)
    refusal = "B is disabled. Take them off their station, and then publish."
    expect sauces.chef.send(Server.lineups.publish(old_board)) fails e and e.message == refusal
    chef.click("Publish pairs")
    expect chef.has_text(css("body"), refusal)

    chef.reload()
    chef.click("Publish pairs")
    expect chef.has_text(css("body"), refusal)
    expect cooks[0].client.send(Server.lineups.mine(sauces.id)) is :unpublished
  })
}

test "an open tasting doesn't wait for a disabled student, who keeps their scores" with test_tabs {
  play(() => {
    (sauces, cooks) = two_published_pairs()
    syrups = sauces.serve([("Gastrique", (5, 5, 5))], "Syrups")
    for i in [0, 2, 3] { score(cooks[i].client, syrups.dishes[0], (4, 4, 4)) }
    chef = sauces.chef.open_tab("/tastings/{syrups.id}")
    expect chef.is_visible("3 of 4 finished")

    set_disabled(cooks[1], true)
    expect becomes_true(15s, () => chef.is_visible("3 of 3 finished"))
    expect chef.texts(css(".progress li > div")) == ["A", "C", "D"]
    chef.click("Close tasting")
    expect chef.has_text(css("dialog"), "3 of 3 students have scored every dish.")
    chef.click("Close and reveal")
    expect chef.is_visible("Closed")
    profile = sauces.chef.send(Server.palates.profile(sauces.id, cooks[1].id))
    expect profile.overall.leans?.salt == -20
  })
}

// Sitting out is the model, since that's what it already means for a student to be absent.
test "whoever is disabled and wherever they are, the class goes on as if they sat out" {
  set_time_limit(2m)
  var rng = random.new(u64(each(1..=16)))
  play(() => {
    scores = List.filled_by(7, _ => drawn_scores(edit rng))
    (sauces, cooks) =
      class_that_tasted(["A", "B", "C", "D", "E", "F", "G"], [("Dashi", (5, 5, 5))], [scores])
    (chef, id) = (sauces.chef, sauces.id)
    var places: List<Place> = [
      :station(1), :station(1), :station(2), :station(2), :unplaced, :sitting_out, :sitting_out,
    ]
    rng.shuffle(edit places)
    for i, cook in cooks { chef.send(Server.seating.move(id, cook.id, places[i])) }
    var disabled = List.filled_by(cooks.size, i => Int(i))
    rng.shuffle(edit disabled)
    disabled.truncate(1 + rng.below(3))
    for i in disabled { set_disabled(cooks[i], true) }
    board = seen_plan(sauces)
    expect board.value.cooks.map(cook => cook.place) == places

    reply = chef.post_call(Server.lineups.publish(board))
    is_blocked = disabled.any(i => places[i] is :station(_))
    expect reply.contains(" disabled. Take them off") == is_blocked
    expect (chef.send(Server.lineups.published(id)) is none) == is_blocked

    chef.send(Server.seating.suggest(id))
    suggested = seen_plan(sauces)
    chef.send(Server.lineups.publish(suggested))
    for i in disabled {
      expect suggested.value.cooks[i].place
        == if places[i] is :sitting_out { :sitting_out } else { :unplaced }
      set_disabled(cooks[i], false)
      chef.send(Server.seating.move(id, cooks[i].id, :sitting_out))
    }

    chef.send(Server.seating.suggest(id))
    expect seen_plan(sauces).value.stations == suggested.value.stations
  })
}

test "a publish that races a disabling is saved first, or else refused" {
  first = each(0, 1)
  play(() => {
    (sauces, cooks) = two_published_pairs()
    sauces.chef.send(Server.seating.move(sauces.id, cooks[2].id, :station(3)))
    sauces.chef.send(Server.seating.move(sauces.id, cooks[3].id, :station(3)))
    (admin, board) = (signed_in("admin"), seen_plan(sauces))
    replies = tasks.map_index(2, i => if i == first {
      sauces.chef.post_call(Server.lineups.publish(board))
    } else {
      admin.post_call(Server.people.set_disabled(cooks[1].id, true))
    })

    is_saved = sauces.chef.send(Server.lineups.published(sauces.id))?.matches_plan == true
    expect replies[1 - first].status() == 200
    expect (replies[first].status() == 200) == is_saved
    expect replies[first].contains("B is disabled.") == not is_saved
  })
}

test "a close is refused if a student who wasn't counted is enabled while the chef confirms"
    with test_tabs {
  play(() => {
    (sauces, cooks) = two_published_pairs()
    syrups = sauces.serve([("Gastrique", (5, 5, 5))], "Syrups")
    for i in [0, 2] { score(cooks[i].client, syrups.dishes[0], (4, 4, 4)) }
    for i in [0, 1] { set_disabled(cooks[i], true) }
    chef = sauces.chef.open_tab("/tastings/{syrups.id}")
    expect chef.is_visible("1 of 2 finished")
    chef.click("Close tasting")
    expect chef.has_text(css("dialog"), "1 of 2 students have scored every dish.")
    set_disabled(cooks[1], false)
    chef.click("Close and reveal")
    expect chef.has_text(css("body"), "More students have dishes left")
  })
}
