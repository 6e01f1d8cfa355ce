// How a chef tells apart students who have the same name.
import calls { Edit }
import random
import test_tabs { css }
import server/scenarios { becomes_true }
import ./account
import ./kitchen {
  class_of_six, Cook, finish_round, keep_apart, Kitchen, lock, names_at, new_kitchen, publish_plan,
  published_names, rename, score, set_disabled, start_class, suggest_and_publish,
  two_published_pairs,
}
import ./main { play }
import ./roster
import ./seating
import ./tastings

with scenarios

// A is now "Sam Lee", and C is "sam lee".
fn two_sams() -> (Kitchen, List<Cook>) {
  (sauces, cooks) = two_published_pairs()
  rename(cooks[0].client, "Sam Lee")
  rename(cooks[2].client, "sam lee")
  (sauces, cooks)
}

const sam_a = "Sam Lee A@example.com"
const sam_c = "sam lee C@example.com"

test "the pairs show the addresses of just those who share a name" with test_tabs {
  play(() => {
    (sauces, cooks) = two_sams()
    chef = sauces.chef.open_tab("/classes/{sauces.id}/pairs")
    expect names_at(chef, 1) == ["B", sam_a] and names_at(chef, 2) == ["D", sam_c]
    expect published_names(chef) == ["{sam_a} & B", "{sam_c} & D"]

    rename(cooks[2].client, "Sam Li")
    expect becomes_true(15s, () => not chef.screen().contains("@"))
    expect names_at(chef, 1) == ["B", "Sam Lee"] and names_at(chef, 2) == ["D", "Sam Li"]
  })
}

test "a tasting's progress and results show those addresses too" with test_tabs {
  play(() => {
    (sauces, _) = two_sams()
    chef = sauces.chef.open_tab("/tastings/{sauces.broths().id}")
    expect chef.texts(css(".readings td:first-child")).sorted() == ["B", "D", sam_a, sam_c]
    expect chef.attribute(css(".taste-sweet .stop-5"), "title")
      == "Sam Lee (A@example.com), B, sam lee (C@example.com), D"

    chef.visit("/tastings/{sauces.serve([("Gastrique", (5, 5, 5))], "Syrups").id}")
    expect chef.texts(css(".progress li > div")) == [sam_a, "B", sam_c, "D"]
  })
}

test "the list of students, a student's screen and their removal always give the address"
    with test_tabs {
  play(() => {
    (sauces, _) = two_sams()
    chef = sauces.chef.open_tab("/classes/{sauces.id}/students")
    expect chef.texts(css(".readings td:first-child")).sorted()
      == ["B B@example.com", "D D@example.com", sam_a, sam_c]
    for (name, email) in [("sam lee", "C@example.com"), ("B", "B@example.com")] {
      chef.click(name)
      expect chef.is_visible(email)
      chef.click("Remove from class")
      expect chef.is_visible("Remove {name} ({email})?")
      chef.click("Remove")
    }

    expect chef.texts(css(".readings td:first-child")) == ["D D@example.com", sam_a]
  })
}

test "Students has every address and mark, and a tasting's table has just namesakes' addresses"
    with test_tabs {
  play(() => {
    (sauces, cooks) = class_of_six()
    set_disabled(cooks[1], true)
    rename(cooks[2].client, "b")
    chef = sauces.chef.open_tab("/classes/{sauces.id}/students")
    expect chef.texts(css(".readings td:first-child")) == [
      "A A@example.com",
      "b C@example.com",
      "B Disabled B@example.com",
      "D D@example.com",
      "E E@example.com",
      "F F@example.com",
    ]

    chef.visit("/tastings/{sauces.broths().id}")
    expect chef.texts(css(".readings td:first-child"))
      == ["A", "b C@example.com", "B B@example.com", "D", "E", "F"]
  })
}

test "a question or a refusal says which of them it means" with test_tabs {
  play(() => {
    (sauces, cooks) = two_sams()
    for i in [2, 3] {
      sauces.chef.send(Server.seating.move(sauces.id, cooks[i].id, :unplaced))
    }

    for i in [0, 1] { set_disabled(cooks[i], true) }
    chef = sauces.chef.open_tab("/classes/{sauces.id}/pairs")
    chef.click("Publish pairs")
    expect chef.is_visible("Publish without D, sam lee (C@example.com)?")
    chef.click("Publish anyway")
    expect chef.has_text(css("body"), "B, Sam Lee (A@example.com) are disabled.")
  })
}

// Publishes these students, and gives the paths of the pairs, a closed tasting and an open one.
fn screens_that_name(sauces: Kitchen, cooks: [Cook]) -> List<Text> {
  broths = sauces.serve([("Dashi", (5, 5, 5))])
  for cook in cooks { score(cook.client, broths.dishes[0], (4, 5, 6)) }
  sauces.chef.send(Server.tastings.close(broths.id))
  suggest_and_publish(sauces)
  syrups = sauces.serve([("Gastrique", (5, 5, 5))], "Syrups")
  ["/classes/{sauces.id}/pairs", "/tastings/{broths.id}", "/tastings/{syrups.id}"]
}

// Two spellings are the same name just if they have the same number. The last four only look alike.
const spellings: List<(account.UserName, Int)> = [
  ("Sam Lee", 1),
  ("  SAM LEE ", 1),
  ("\u{a0}sam lee\u{3000}", 1),
  ("Émile", 2),
  ("éMILE", 2),
  ("Νίκος", 3),
  ("ΝΊΚΟΣ", 3),
  ("Emile", 4),
  ("Sam  Lee", 5),
  ("SamLee", 6),
  ("S\u{430}m Lee", 7),
]

test "every screen gives a student's address just if a classmate has their name" with test_tabs {
  set_time_limit(2m)
  var rng = random.new(u64(each(1..=8)))
  play(() => {
    sauces = new_kitchen()
    cooks = List.filled_by(7, i => sauces.enroll("cook{i}"))
    drawn = List.filled_by(cooks.size, _ => copy spellings[rng.below(spellings.size)])
    for i, cook in cooks { rename(cook.client, drawn[i].0) }

    // Her name counts for nothing, since she's in another class.
    soups = start_class(sauces.chef, "Soups")
    rename(soups.enroll("Ann").client, drawn[0].0)

    chef = sauces.chef.open_tab("/")
    for at, path in screens_that_name(sauces, cooks) {
      chef.visit(path)
      for i, (_, number) in drawn {
        places = if at == 0 { 2 } else { 1 }  // The board and the published pairs share a screen.
        expected = if drawn.count(it => it.1 == number) > 1 { places } else { 0 }
        expect chef.texts(css(".email")).count(it => it == "cook{i}@example.com") == expected
      }
    }
  })
}

test "a removed student's address tells them from a namesake in the published pairs"
    with test_tabs {
  play(() => {
    (sauces, cooks) = two_sams()
    set_disabled(cooks[2], true)
    sauces.chef.send(Server.roster.remove(sauces.id, cooks[2].id))
    chef = sauces.chef.open_tab("/classes/{sauces.id}/pairs")
    expect names_at(chef, 1) == ["B", "Sam Lee"]
    expect published_names(chef) == ["Sam Lee & B", "sam lee Disabled C@example.com & D"]
    expect chef.is_visible("A published pair has a disabled student.")
  })
}

test "a long address wraps to fit a phone, on every screen that gives it" with test_tabs {
  set_time_limit(2m)
  play(() => {
    sauces = new_kitchen()
    cooks = ["w", "m"].map(letter => sauces.enroll(letter.repeat(64)))
    for cook in cooks { rename(cook.client, "Sam Lee") }
    students: Text = "/classes/{sauces.id}/students"
    chef = sauces.chef.open_tab("/")
    chef.resize(390, 800)
    for path in screens_that_name(sauces, cooks) + [copy students, "{students}/{cooks[0].id}"] {
      chef.visit(path)
      boxes = chef.bounding_boxes(css(".email"))
      expect not boxes.is_empty()
      for box in boxes {
        expect box.x >= 0.0 and box.x + box.width <= 390.0 and box.height > 24.0
      }
    }

    chef.click("Remove from class")
    question = chef.bounding_box(css("dialog h2"))
    expect question.x >= 0.0 and question.x + question.width <= 390.0 and question.height > 48.0
    chef.click("Cancel")

    set_disabled(cooks[0], true)
    chef.visit("/classes/{sauces.id}/pairs")
    for target in ["Take down", "Publish pairs"] { chef.click(target) }
    expect chef.has_text(css("#notices"), "@example.com) is disabled.")
    for box in chef.bounding_boxes(css("#notices *")) { expect box.x + box.width <= 390.0 }
  })
}

test "rounds, locks and keeping apart fit a phone, with the longest names and addresses"
    with test_tabs {
  set_time_limit(2m)
  play(() => {
    sauces = new_kitchen()
    cooks = ["w", "m", "n"].map(letter => sauces.enroll(letter.repeat(64)))
    for cook in cooks { rename(cook.client, "W".repeat(100)) }
    _ = screens_that_name(sauces, cooks)
    finish_round(sauces)
    sauces.chef.send(Server.seating.move(sauces.id, cooks[2].id, :unplaced))
    publish_plan(sauces)
    lock(sauces, 1)
    keep_apart(sauces, cooks[0], cooks[1])
    for (client, path, parts) in [
      (
        copy sauces.chef,
        "/pairs",
        css(".sections a, .status, select, .station > *, .lock, .reunion span, .published li *"),
      ),
      (copy sauces.chef, "/rounds", css(".round *")),
      (copy sauces.chef, "/students/{cooks[0].id}", css(".apart .chip, .apart .chip *")),
      (copy cooks[0].client, "", css(".past *")),
    ] {
      tab = client.open_tab("/classes/{sauces.id}{path}")
      tab.resize(360, 800)
      boxes = tab.bounding_boxes(parts)
      expect not boxes.is_empty()
      for box in boxes { expect box.x + box.width <= 350.0 }

      // A round's figures wrap, where the look would cut them off.
      if path == "/rounds" { expect tab.bounding_box(css(".figures")).height > 30.0 }
    }
  })
}
