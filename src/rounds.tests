import tasks
import test_tabs { css, wait }
import server/scenarios { becomes_true, kill, start }
import ../share/tastes { PerTaste }
import ./dishes
import ./kitchen {
  arrange, class_of_six, Cook, cook_round, delete_latest_round, finish_round, Kitchen,
  listed_rounds, names_at, outsiders, publish_plan, rename, rounds_in, seen_plan, seen_time,
  set_disabled, take_down,
}
import ./lineups
import ./main { play }
import ./roster

with scenarios

// Gives a student's list, as in "1: B salt".
fn past_of(sauces: Kitchen, cook: Cook) -> List<Text> {
  cook.client.send(Server.rounds.mine(sauces.id)).map(past => {
    "{past.round}: {past.partners.join("")} {past.double_check?.name else "all"}"
  })
}

test "finishing records the pairs and takes them down, but moves nobody" {
  play(() => {
    (sauces, cooks) = class_of_six()
    board = seen_plan(sauces).value
    finish_round(sauces)
    expect rounds_in(sauces) == ["1: AB CD"] and seen_plan(sauces).value == board
    expect cooks[0].client.send(Server.lineups.mine(sauces.id)) is :unpublished
    expect past_of(sauces, cooks[0]) == ["1: B salt"] and past_of(sauces, cooks[4]).is_empty()
  })
}

test "publishing again, or taking down, records nothing" {
  play(() => {
    (sauces, _) = class_of_six()
    arrange(sauces, ["AC", "BD"])
    publish_plan(sauces)
    take_down(sauces)
    expect listed_rounds(sauces).is_empty()
  })
}

test "a round is the pairs that were published and seen, and stays as it was" {
  play(() => {
    (sauces, cooks) = class_of_six()
    (chef, earlier) = (sauces.chef, seen_time(sauces))
    arrange(sauces, ["AC", "BD"])
    publish_plan(sauces)
    expect chef.send(Server.rounds.finish(sauces.id, earlier)) fails e
      and e.code == "changed_elsewhere"

    arrange(sauces, ["AB", "CD"])
    finishing = Server.rounds.finish(sauces.id, seen_time(sauces))
    chef.send(finishing)
    recorded = listed_rounds(sauces)
    expect rounds_in(sauces) == ["1: AC BD"]
    expect recorded[0].stations[0].comparison?.together == PerTaste { salt: 15, sour: 5, sweet: 0 }
    expect chef.send(finishing) fails e and e.message.contains("Nothing is published")

    chef.send(Server.dishes.set_counted(sauces.broths().dishes[0], false))
    kill()
    start([])
    expect listed_rounds(sauces) == recorded and past_of(sauces, cooks[0]) == ["1: C salt"]
  })
}

test "only the latest round is deleted, and only the one that the chef saw" {
  play(() => {
    (sauces, cooks) = class_of_six()
    finish_round(sauces)
    cook_round(sauces, ["AD", "BC"])
    expect past_of(sauces, cooks[0]) == ["2: D salt", "1: B salt"]
    deleting =
      listed_rounds(sauces).map(round => Server.rounds.delete(sauces.id, Seen.of(round.id)))
    expect sauces.chef.send(deleting[1]) fails e and e.code == "changed_elsewhere"

    sauces.chef.send(deleting[0])
    expect sauces.chef.send(deleting[0]) fails e and e.code == "changed_elsewhere"
    expect rounds_in(sauces) == ["1: AB CD"] and past_of(sauces, cooks[0]) == ["1: B salt"]
    expect sauces.chef.send(Server.lineups.published(sauces.id)) is none

    cook_round(sauces, ["AD", "BC"])
    expect sauces.chef.send(deleting[0]) fails e and e.code == "changed_elsewhere"
    expect rounds_in(sauces) == ["2: AD BC", "1: AB CD"]
  })
}

test "several screens that finish or delete at once do it once" {
  play(() => {
    (sauces, _) = class_of_six()
    finish_round(sauces)
    publish_plan(sauces)
    time = seen_time(sauces)
    finishes = tasks.map_index(3, _ => sauces.chef.post_call(Server.rounds.finish(sauces.id, time)))
    expect finishes.count(reply => reply.status() == 200) == 1 and listed_rounds(sauces).size == 2

    id = Seen.of(listed_rounds(sauces)[0].id)
    deletes = tasks.map_index(3, _ => sauces.chef.post_call(Server.rounds.delete(sauces.id, id)))
    expect deletes.count(reply => reply.status() == 200) == 1 and listed_rounds(sauces).size == 1
  })
}

test "a removed student stays in their rounds, and sees them once they've joined again" {
  play(() => {
    (sauces, cooks) = class_of_six()
    finish_round(sauces)
    sauces.chef.send(Server.roster.remove(sauces.id, cooks[0].id))
    expect past_of(sauces, cooks[1]) == ["1: A salt"] and rounds_in(sauces) == ["1: AB CD"]
    expect cooks[0].client.send(Server.rounds.mine(sauces.id)) fails e and e.kind is :not_found
    sauces.admit(cooks[0].client)
    expect past_of(sauces, cooks[0]) == ["1: B salt"]
  })
}

test "only the class's chef can finish, delete or list its rounds" {
  play(() => {
    (sauces, cooks) = class_of_six()
    finish_round(sauces)
    publish_plan(sauces)
    (time, id) = (seen_time(sauces), Seen.of(listed_rounds(sauces)[0].id))
    for (client, refusal) in outsiders(cooks[0]) {
      expect client.send(Server.rounds.finish(sauces.id, time)) fails e and e.kind == refusal
      expect client.send(Server.rounds.delete(sauces.id, id)) fails e and e.kind == refusal
      expect client.send(Server.rounds.of_class(sauces.id)) fails e and e.kind == refusal
    }
  })
}

test "the chef finishes a round, and each student sees only their own part of it" with test_tabs {
  play(() => {
    (sauces, cooks) = class_of_six()
    wait(24h)  // A round is dated when it's finished, and not when it was published.
    a = cooks[0].client.open_tab("/classes/{sauces.id}")
    chef = sauces.chef.open_tab("/classes/{sauces.id}/rounds")
    expect chef.has_text(css(".empty"), "No rounds yet.")
    for target in ["Pairs", "Finish round", "Cancel"] { chef.click(target) }
    expect listed_rounds(sauces).is_empty()

    for target in ["Finish round", "Finish"] { chef.click(target) }
    expect chef.is_visible("Nothing is published yet.") and not chef.is_visible("Finish round")
    expect chef.is_visible("The round is recorded, under Rounds.")
    expect names_at(chef, 1) == ["A", "B"] and names_at(chef, 2) == ["C", "D"]
    expect becomes_true(15s, () => a.count(css(".partner")) == 0)
    expect a.texts(css(".past li :is(span, small)"))
      == ["With B", "Round 1 · Mar 2, 2027", "Check salt"]
    expect cooks[4].client.open_tab("/classes/{sauces.id}").count(css(".past")) == 0

    cook_round(sauces, ["AC", "BD"])
    chef.click("Rounds")
    expect chef.texts(css(".round hgroup > *"))
      == ["Round 2", "Mar 2, 2027", "Round 1", "Mar 2, 2027"]
    expect chef.texts(css(".round .names")) == ["A & C", "B & D", "A & B", "C & D"]
    expect chef.texts(css(".round .figures"))[0]
      == "Together: salt +1.5, sourness +0.5, sweetness 0.0"

    for target in ["Delete round", "Cancel", "Delete round"] { chef.click(target) }
    expect chef.is_visible("Delete round 2?")
    chef.click("Delete")
    expect chef.texts(css(".round h2")) == ["Round 1"]
  })
}

test "nothing is finished or deleted that changed while the chef was being asked" with test_tabs {
  is_taken_down_first = each(false, true)
  play(() => {
    (sauces, _) = class_of_six()
    chef = sauces.chef.open_tab("/classes/{sauces.id}/pairs")
    chef.click("Finish round")
    if is_taken_down_first {
      take_down(sauces)
      wait(15s)
    }

    arrange(sauces, ["AC", "BD"])
    publish_plan(sauces)
    wait(15s)

    // The question goes when the pairs that it was about are taken down.
    expect (chef.count(css("dialog")) == 0) == is_taken_down_first
    if not is_taken_down_first {
      chef.click("Finish")
      expect chef.has_text(css("#notices"), "this has changed since you opened it")
    }

    expect listed_rounds(sauces).is_empty()

    finish_round(sauces)
    for target in ["Rounds", "Delete round"] { chef.click(target) }
    delete_latest_round(sauces)
    cook_round(sauces, ["AD", "BC"])
    wait(15s)
    expect chef.count(css("dialog")) == 0 and rounds_in(sauces) == ["1: AD BC"]
    expect chef.has_text(css("#notices"), "This page changed before you could answer")
  })
}

test "a round marks who is disabled and tells namesakes apart, even once they're removed"
    with test_tabs {
  play(() => {
    (sauces, cooks) = class_of_six()
    finish_round(sauces)
    for i in [0, 2] { rename(cooks[i].client, "Sam") }
    set_disabled(cooks[2], true)
    chef = sauces.chef.open_tab("/classes/{sauces.id}/rounds")
    expect chef.texts(css(".names")) == ["Sam A@example.com & B", "Sam Disabled C@example.com & D"]
    sauces.chef.send(Server.roster.remove(sauces.id, cooks[2].id))
    chef.reload()
    expect chef.texts(css(".names")) == ["Sam & B", "Sam Disabled C@example.com & D"]
  })
}
