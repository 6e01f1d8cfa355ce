// Stations that the chef has locked against Suggest.
import test_tabs { css }
import server/scenarios
import ./kitchen {
  arrange, board_of, class_of_six, Cook, drag, keep_apart, Kitchen, lock, locked, outsiders, seat,
  seen_plan, set_disabled, statuses, suggested,
}
import ./lineups
import ./main { play }
import ./roster
import ./seating

with scenarios

// A and C are locked at station 2, and Suggest has arranged the other four.
fn around_a_lock() -> (Kitchen, List<Cook>) {
  (sauces, cooks) = class_of_six()
  seat(sauces, "BDEF", :unplaced)
  seat(sauces, "AC", :station(2))
  lock(sauces, 2)
  expect suggested(sauces) == "1:EF 2:AC 3:BD" and locked(sauces) == [2]
  (sauces, cooks)
}

test "Suggest works around a lock, until its cooks are kept apart" {
  play(() => {
    (sauces, cooks) = around_a_lock()
    keep_apart(sauces, cooks[0], cooks[2])
    expect locked(sauces) == [2]
    expect suggested(sauces) == "1:AB 2:CD 3:EF" and locked(sauces).is_empty()
  })
}

test "Suggest unlocks a station that has a disabled student, and no other" {
  play(() => {
    (sauces, cooks) = around_a_lock()
    lock(sauces, 1)
    set_disabled(cooks[2], true)
    expect suggested(sauces) == "1:EF 2:ABD -C" and locked(sauces) == [1]
  })
}

test "a refused Suggest unlocks nothing" {
  play(() => {
    (sauces, cooks) = class_of_six()
    seat(sauces, "CD", :sitting_out)
    lock(sauces, 1)
    set_disabled(cooks[0], true)
    expect suggested(sauces) fails e and e.kind is :invalid
    expect board_of(sauces) == "1:AB" and locked(sauces) == [1]
  })
}

test "Suggest goes ahead with only a locked station, and later makes a trio beside it"
    with test_tabs {
  play(() => {
    (sauces, _) = class_of_six()
    lock(sauces, 1)
    seat(sauces, "CD", :sitting_out)
    before = seen_plan(sauces).value
    expect suggested(sauces) == "1:AB" and seen_plan(sauces).value == before

    seat(sauces, "CDE", :unplaced)
    expect suggested(sauces) == "1:AB 2:CDE" and locked(sauces) == [1]
    chef = sauces.chef.open_tab("/classes/{sauces.id}/pairs")
    expect chef.texts(css("ul[aria-label='Sitting out'] .cook")) == ["F"]
    expect chef.texts(css("#station-2 .together .cook > span"))
      == ["Together", "0.0", "0.0", "+0.7"]
    expect chef.texts(css("#station-2 :is(.badge, small)"))
      == ["Check sweetness", "0.2 off together, 0.7 apart · 1 shared dish"]
  })
}

test "a locked station stays even if its cooks share no dish" {
  play(() => {
    (sauces, _) = class_of_six()
    _ = sauces.enroll("G")
    seat(sauces, "AG", :station(5))
    lock(sauces, 5)
    expect suggested(sauces) == "1:BCD 5:AG"
  })
}

test "a lock holds through Suggest, until someone is dragged in or the round is finished"
    with test_tabs {
  set_time_limit(2m)
  play(() => {
    (sauces, cooks) = class_of_six()
    told = cooks[0].client.send(Server.lineups.mine(sauces.id))
    chef = sauces.chef.open_tab("/classes/{sauces.id}/pairs")
    chef.resize(1280, 1000)
    chef.click("Lock station 1")
    expect chef.texts(css(".station.locked :is(h3, .lock)")) == ["Station 1", "Locked"]
    expect statuses(chef) == ["Students see these pairs."] and chef.is_disabled("Publish pairs")
    expect cooks[0].client.send(Server.lineups.mine(sauces.id)) == told

    drag(chef, "D", "Sitting out")
    expect chef.count(css("#station-2 .lock")) == 0
    expect lock(sauces, 2) fails e and e.message.contains("needs two or three cooks")
    chef.click("Suggest pairs")
    expect chef.has_text(css("dialog"), "Locked stations stay")
    chef.click("Start over")
    expect board_of(sauces) == "1:AB -C" and locked(sauces) == [1]

    drag(chef, "C", "Station 1")
    expect board_of(sauces) == "1:ABC" and locked(sauces).is_empty()
    for target in ["Lock station 1", "Unlock station 1", "Lock station 1", "Publish pairs"] {
      chef.click(target)
    }

    expect locked(sauces) == [1]
    for target in ["Finish round", "Finish"] { chef.click(target) }
    expect chef.count(css(".locked")) == 0 and suggested(sauces) == "1:ABC"
  })
}

test "moving or removing a cook unlocks just the stations that it changes" {
  play(() => {
    (sauces, cooks) = class_of_six()
    arrange(sauces, ["AB", "CD", "EF"])
    for number in 1..=3 { lock(sauces, number) }
    seat(sauces, "A", :station(1))
    expect locked(sauces) == [1, 2, 3]
    seat(sauces, "A", :station(2))
    expect locked(sauces) == [3]
    lock(sauces, 2)
    sauces.chef.send(Server.roster.remove(sauces.id, cooks[0].id))
    expect locked(sauces) == [3]
  })
}

test "only the class's chef locks a station, and never an empty or a crowded one" {
  play(() => {
    (sauces, cooks) = class_of_six()
    for (client, refusal) in outsiders(cooks[0]) {
      for is_locked in [true, false] {
        expect client.send(Server.seating.set_locked(sauces.id, 1, is_locked)) fails e
          and e.kind == refusal
      }
    }

    arrange(sauces, ["ABCD"])
    for number in 1..=2 { expect lock(sauces, number) fails e and e.kind is :invalid }
  })
}
