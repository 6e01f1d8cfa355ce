// What Suggest makes of a class's rounds, and of who is kept apart.
import calls { Seen }
import test_tabs { css }
import server/scenarios { kill, start }
import ./apart { keep_apart }
import ./board { reunions }
import ./classes
import ./kitchen { Kitchen }
import ./lineups { publish_plan, seen_plan }
import ./main { play }
import ./roster
import ./rounds { class_of_six, cook_round, finish_round, listed, outsiders, seat }
import ./seating { names_at }

with scenarios

// Gives the stations and who isn't placed, as in "1:AB 2:CD -E".
pub fn board_of(sauces: Kitchen) -> Text {
  plan = seen_plan(sauces).value
  stations = plan.stations.map(station => {
    here = plan.cooks.filter(cook => station.cook_ids.has(cook.id))
    "{station.number}:{here.map(cook => cook.name).join("")}"
  })

  unplaced = plan.cooks.filter(cook => cook.place is :unplaced).map(cook => "-{cook.name}")
  (stations + unplaced).join(" ")
}

pub fn suggested(sauces: Kitchen) -> Text {
  sauces.chef.send(Server.seating.suggest(sauces.id))
  board_of(sauces)
}

test "Suggest goes through the fresh partners, and then the repeats can be published" {
  play(() => {
    (sauces, _) = class_of_six()
    for expected in ["1:AD 2:BC", "1:AC 2:BD", "1:AB 2:CD"] {
      finish_round(sauces)
      expect suggested(sauces) == expected
      publish_plan(sauces)
    }
  })
}

test "Suggest avoids just as many rounds as the chef chooses, and forgets a deleted one"
    with test_tabs {
  play(() => {
    (sauces, _) = class_of_six()
    finish_round(sauces)
    cook_round(sauces, ["AD", "BC"])
    chef = sauces.chef.open_tab("/classes/{sauces.id}/pairs")
    expect chef.value(css(".avoided select")) == "3"
    for (count, expected) in [
      (2, "1:AC 2:BD"), (1, "1:AB 2:CD"), (10, "1:AC 2:BD"), (0, "1:AB 2:CD"),
    ] {
      chef.type(css(".avoided select"), "{count}")
      for target in ["Suggest pairs", "Start over"] { chef.click(target) }
      expect board_of(sauces) == expected
    }

    expect reunions(chef)
      == ["A and B were together in round 1.", "C and D were together in round 1."]

    chef.type(css(".avoided select"), "2")
    sauces.chef.send(Server.rounds.delete(sauces.id, Seen.of(listed(sauces)[0].id)))
    expect suggested(sauces) == "1:AD 2:BC"
  })
}

test "the setting is from 0 to 10, is saved for one class, and is only for its chef" {
  play(() => {
    (sauces, cooks) = class_of_six()
    (chef, soups) = (sauces.chef, sauces.chef.send(Server.classes.start("Soups")))
    for count in [10, 11, -1] {
      reply = chef.post(
        "/_calls/seating/avoid_rounds",
        `{"class_id": "` + sauces.id + `", "count": ` + "{count}}",
      )
      expect reply.status() == if count == 10 { 200 } else { 400 }
    }

    for (client, refusal) in outsiders(cooks[0]) {
      expect client.send(Server.seating.avoid_rounds(sauces.id, 0)) fails e and e.kind == refusal
    }

    chef.send(Server.roster.change_code(sauces.id))
    kill()
    start([])
    expect [sauces.id, soups].map(id => chef.send(Server.board.notes(id)).avoided_rounds) == [10, 3]
  })
}

test "Suggest parts two who are kept apart" {
  play(() => {
    (sauces, cooks) = class_of_six()
    keep_apart(sauces, cooks[0], cooks[1])
    expect suggested(sauces) == "1:AD 2:BC"
  })
}

test "Suggest repeats partners before it leaves anyone out, and then makes a trio" with test_tabs {
  play(() => {
    (sauces, cooks) = class_of_six()
    finish_round(sauces)
    for i in [2, 3] { keep_apart(sauces, cooks[0], cooks[i]) }
    expect suggested(sauces) == "1:AB 2:CD"

    keep_apart(sauces, cooks[0], cooks[1])
    expect suggested(sauces) == "1:BCD -A"
    chef = sauces.chef.open_tab("/classes/{sauces.id}/pairs")
    expect names_at(chef, 1) == ["B", "C", "D"]
    expect chef.texts(css(".together .cook > span")) == ["Together", "−0.7", "0.0", "0.0"]
  })
}

test "Suggest is refused, changing nothing, if the only two who are present are kept apart" {
  play(() => {
    (sauces, cooks) = class_of_six()
    seat(sauces, "CD", :sitting_out)
    keep_apart(sauces, cooks[0], cooks[1])
    expect suggested(sauces) fails e and e.message.contains("not be kept apart")
    expect board_of(sauces) == "1:AB"
  })
}

test "a student who is removed and joins again still has their past, and is still kept apart" {
  play(() => {
    (sauces, cooks) = class_of_six()
    finish_round(sauces)
    keep_apart(sauces, cooks[0], cooks[3])
    sauces.chef.send(Server.roster.remove(sauces.id, cooks[0].id))
    _ = cooks[0].client.send(Server.roster.join(sauces.code()))
    expect suggested(sauces) == "1:AC 2:BD"
  })
}
