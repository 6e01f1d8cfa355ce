import random
import tasks
import test_tabs { BrowserTab, css, role }
import server/scenarios { becomes_true, kill, start }
import ./kitchen {
  arrange, class_of_six, Cook, keep_apart, Kitchen, outsiders, publish_plan, rename, seen_plan,
  start_class, statuses, take_down,
}
import ./lineups
import ./main { play }
import ./roster

with scenarios

fn kept_from(sauces: Kitchen, cook: Cook) -> List<Text> {
  others = sauces.chef.send(Server.apart.classmates(sauces.id, cook.id))
  others.filter(it => it.is_kept_apart).map(it => it.name)
}

test "keeping apart works both ways, moves nobody, and can be undone from either side" {
  (one, other) = each((0, 1), (1, 0))
  play(() => {
    (sauces, cooks) = class_of_six()
    (board, told) = (seen_plan(sauces).value, cooks[0].client.send(Server.lineups.mine(sauces.id)))
    for i in [1, 2, 1] { keep_apart(sauces, cooks[0], cooks[i]) }
    kill()
    start([])
    expect cooks[..4].map(cook => kept_from(sauces, cook)) == [["B", "C"], ["A"], ["A"], []]
    expect seen_plan(sauces).value == board
    expect cooks[0].client.send(Server.lineups.mine(sauces.id)) == told

    sauces.chef.send(Server.apart.undo(sauces.id, cooks[one].id, cooks[other].id))
    expect cooks[..4].map(cook => kept_from(sauces, cook)) == [["C"], [], ["A"], []]
  })
}

test "it's for one class only, and survives removal and rejoining" {
  play(() => {
    (sauces, cooks) = class_of_six()
    soups = start_class(sauces.chef, "Soups")
    for i in [0, 3] { soups.admit(cooks[i].client) }
    keep_apart(sauces, cooks[0], cooks[3])
    expect kept_from(soups, cooks[0]).is_empty()

    sauces.chef.send(Server.roster.remove(sauces.id, cooks[0].id))
    expect kept_from(sauces, cooks[3]) == ["A"]
    sauces.admit(cooks[0].client)
    expect kept_from(sauces, cooks[0]) == ["D"]
  })
}

test "nobody is kept apart from themselves, or from someone outside the class" {
  play(() => {
    (sauces, cooks) = class_of_six()
    soups = start_class(sauces.chef, "Soups")
    (a, stranger) = (cooks[0].id, soups.enroll("Ann").id)
    expect sauces.chef.send(Server.apart.keep(sauces.id, a, a)) fails e and e.kind is :invalid
    for (one, other) in [(copy a, copy stranger), (copy stranger, copy a)] {
      expect sauces.chef.send(Server.apart.keep(sauces.id, one, other)) fails e
        and e.kind is :not_found
    }

    expect kept_from(sauces, cooks[0]).is_empty()
  })
}

test "two who are kept apart can't be published together, even from an older screen" {
  play(() => {
    (sauces, cooks) = class_of_six()
    old_board = seen_plan(sauces)
    keep_apart(sauces, cooks[1], cooks[0])
    take_down(sauces)
    expect sauces.chef.send(Server.lineups.publish(old_board)) fails e
      and e.message == "A and B are kept apart. Put them at different stations, and then publish."

    arrange(sauces, ["CD", "ABE"])
    rename(cooks[2].client, "b")
    expect publish_plan(sauces) fails e
      and e.message.starts_with("A and B (B@example.com) are kept apart.")
    expect cooks[0].client.send(Server.lineups.mine(sauces.id)) is :unpublished
  })
}

test "a publish that races a keeping apart is saved first, or else refused" {
  first = each(0, 1)
  play(() => {
    (sauces, cooks) = class_of_six()
    arrange(sauces, ["AC", "BD"])
    board = seen_plan(sauces)
    replies = tasks.map_index(3, i => if i == first {
      sauces.chef.post_call(Server.lineups.publish(board))
    } else {
      sauces.chef.post_call(
        Server.apart.keep(sauces.id, cooks[0].id, cooks[if i == 2 { 3 } else { 2 }].id)
      )
    })

    is_saved = sauces.chef.send(Server.lineups.published(sauces.id))?.matches_plan == true
    expect (replies[first].status() == 200) == is_saved
    expect replies[first].contains("A and C are kept apart.") == not is_saved
    expect kept_from(sauces, cooks[0]) == ["C", "D"]
  })
}

test "only the class's chef can keep two apart, undo that, or see it" {
  play(() => {
    (sauces, cooks) = class_of_six()
    (a, b) = (cooks[0].id, cooks[1].id)
    for (client, refusal) in outsiders(cooks[0]) {
      expect client.send(Server.apart.keep(sauces.id, a, b)) fails e and e.kind == refusal
      expect client.send(Server.apart.undo(sauces.id, a, b)) fails e and e.kind == refusal
      expect client.send(Server.apart.classmates(sauces.id, a)) fails e and e.kind == refusal
    }
  })
}

test "the chef keeps two apart on one's screen, is warned, and undoes it on the other's"
    with test_tabs {
  play(() => {
    (sauces, cooks) = class_of_six()
    a = cooks[0].client.open_tab("/classes/{sauces.id}")
    told = a.screen()
    chef = sauces.chef.open_tab("/classes/{sauces.id}/students/{cooks[0].id}")
    for name in ["B", "E"] {
      chef.type("Keep apart from", name)
      chef.click(role(:option, name))
    }

    expect kept_from(sauces, cooks[0]) == ["B", "E"]
    a.reload()
    expect a.screen() == told

    pairs = sauces.chef.open_tab("/classes/{sauces.id}/pairs")
    expect statuses(pairs) == ["A published pair has students who are kept apart."]
    expect pairs.texts(css(".station .alert")) == ["A and B are kept apart."]
    expect pairs.count(css("#station-1 .alert")) == 1
    expect pairs.texts(css(".published li:has(.warning) .names")) == ["A & B"]

    chef.visit("/classes/{sauces.id}/students/{cooks[1].id}")
    expect chef.texts(css(".chip")) == ["A ×"]
    chef.click(css(".chip-remove"))
    expect kept_from(sauces, cooks[0]) == ["E"]
    expect becomes_true(15s, () => statuses(pairs) == ["Students see these pairs."])
    expect pairs.count(css(".station .alert")) == 0
  })
}

test "a removed student is still warned of, and can still be let back together" with test_tabs {
  play(() => {
    (sauces, cooks) = class_of_six()
    keep_apart(sauces, cooks[0], cooks[1])
    rename(cooks[2].client, "a")
    sauces.chef.send(Server.roster.remove(sauces.id, cooks[0].id))
    chef = sauces.chef.open_tab("/classes/{sauces.id}/pairs")
    expect statuses(chef) == [
      "A published pair has students who are kept apart.",
      "This has changed since you published.",
    ]

    chef.click("Take down")
    chef.visit("/classes/{sauces.id}/students/{cooks[1].id}")
    expect chef.texts(css(".chip")) == ["A (A@example.com) · Removed ×"]
    chef.click(css(".chip-remove"))
    expect kept_from(sauces, cooks[1]).is_empty()
  })
}

// Keeps A apart from B and E, and opens A's screen as the chef.
fn apart_from_two() -> (Kitchen, List<Cook>, BrowserTab) {
  (sauces, cooks) = class_of_six()
  for i in [1, 4] { keep_apart(sauces, cooks[0], cooks[i]) }
  chef = sauces.chef.open_tab("/classes/{sauces.id}/students/{cooks[0].id}")
  (sauces, cooks, chef)
}

test "mending a typo in the field undoes nothing, and a remove button works by keyboard"
    with test_tabs {
  play(() => {
    (sauces, cooks, chef) = apart_from_two()
    chef.type("Keep apart from", "x")
    for key in ["backspace", "backspace", "backspace", "delete"] { chef.press(key) }
    expect chef.value("Keep apart from") == ""
    chef.reload()
    expect chef.texts(css(".chip")) == ["B ×", "E ×"]
    expect publish_plan(sauces) fails e and e.message.starts_with("A and B are kept apart.")

    chef.press_in("Keep apart from", "shift+tab")
    expect chef.is_focused("Remove: E")
    chef.press("enter")
    expect chef.texts(css(".chip")) == ["B ×"] and kept_from(sauces, cooks[0]) == ["B"]
  })
}

// These are all that edit a field or work its list. Tab leaves the field, so it isn't one.
const editing_keys: List<Text> = [
  "backspace", "delete", "ctrl+backspace", "ctrl+delete", "left", "right", "home", "end",
  "shift+left", "up", "down", "enter", "space", "escape", "ctrl+a", "ctrl+x", "ctrl+z", "x", "b",
]

test "whatever is done in the field, everyone who was kept apart still is" with test_tabs {
  set_time_limit(2m)
  var rng = random.new(u64(each(1..=8)))
  play(() => {
    (sauces, cooks, chef) = apart_from_two()
    var kept: List<Text> = ["B", "E"]
    for _ in 0..12 {
      chef.type("Keep apart from", ["", "x", "B", "E"][rng.below(4)])
      for _ in 0..4 { chef.press(editing_keys[rng.below(editing_keys.size)]) }
      now = kept_from(sauces, cooks[0])
      expect kept.filter(name => not now.has(name)) == []
      kept = now
    }
  })
}

type Press = click | double_click | tap | enter | space

test "a remove button undoes just its own classmate, however it's pressed" with test_tabs {
  set_time_limit(2m)
  (press, (removed, left)) = (Press.all[each(0..5)], each(("B", "E"), ("E", "B")))
  play(() => {
    (sauces, cooks, chef) = apart_from_two()
    button = "Remove: {removed}"
    match press {
      :click => chef.click(button)
      :double_click => chef.double_click(button)
      :tap => chef.tap(button)
      :enter | :space => {
        // A second press mustn't land on the other's button.
        chef.press_in(button, press.name)
        chef.press(press.name)
      }
    }

    expect kept_from(sauces, cooks[0]) == [left]
    expect chef.is_focused("Keep apart from")
  })
}
