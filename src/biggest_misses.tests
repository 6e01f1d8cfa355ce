import calls { Edit }
import test_tabs { css, BrowserTab }
import server/scenarios { anonymous, becomes_true, wait }
import ./dishes
import ./kitchen {
  Cook, invited, Kitchen, misses_on, new_kitchen, score, signed_in, Spread, start_class,
}
import ./main { play }
import ./palates
import ./roster
import ./scoring
import ./tastings

with scenarios

data Term { kitchen: Kitchen, broths: Spread, sauces: Spread, a: Cook, b: Cook, c: Cook, d: Cook }

// Sauces was added after Broths, and closes before it, so a tie can't go by the time of the close.
fn after_broths_and_sauces() -> Term {
  kitchen = new_kitchen()
  (a, b, c, d) =
    (kitchen.enroll("A"), kitchen.enroll("B"), kitchen.enroll("C"), kitchen.enroll("D"))
  broths = kitchen.serve([("Dashi", (5, 5, 5)), ("Consommé", (5, 5, 5))])
  sauces = kitchen.serve([("Gastrique", (3, 7, 6))], "Sauces")
  (dashi, consomme, gastrique) = (broths.dishes[0], broths.dishes[1], sauces.dishes[0])
  score(a.client, dashi, (9, 5, 4))
  score(a.client, consomme, (1, 7, 5))
  score(a.client, gastrique, (3, 3, 8))
  score(b.client, dashi, (7, 3, 7))
  score(b.client, consomme, (5, 5, 8))
  score(b.client, gastrique, (5, 9, 4))
  score(c.client, dashi, (6, 4, 5))
  c.client.send(Server.scoring.set(consomme, :salt, 8))
  score(d.client, dashi, (5, 6, 4))
  kitchen.chef.send(Server.tastings.close(sauces.id))
  wait(1h)
  kitchen.chef.send(Server.tastings.close(broths.id))
  Term { kitchen, broths, sauces, a, b, c, d }
}

// Gives a student's list, having checked that their chef gets the same.
fn misses_of(kitchen: Kitchen, cook: Cook) -> List<Text> {
  own = cook.client.send(Server.palates.profile(kitchen.id, none)).biggest_misses
  expect kitchen.chef.send(Server.palates.profile(kitchen.id, cook.id)).biggest_misses == own
  var lines = own.listed.map(miss => "{miss.dish} {miss.taste.noun} {miss.off_by}")
  if own.more != 0 { lines.push("and {own.more} more") }
  lines
}

const misses_of_a: List<Text> = [
  "Gastrique sourness -4",
  "Dashi salt 4",
  "Consommé salt -4",
  "Gastrique sweetness 2",
  "Consommé sourness 2",
]

test "the five biggest misses come first, and ties go by tasting, dish and taste" {
  play(() => {
    term = after_broths_and_sauces()
    expect misses_of(term.kitchen, term.a) == misses_of_a
    expect misses_of(term.kitchen, term.b) == [
      "Consommé sweetness 3",
      "Gastrique salt 2",
      "Gastrique sourness 2",
      "Gastrique sweetness -2",
      "Dashi salt 2",
      "and 2 more",
    ]
    expect misses_of(term.kitchen, term.c) == ["Consommé salt 3"]
    expect misses_of(term.kitchen, term.d) == []
  })
}

test "a miss is neither listed nor counted until its tasting closes" {
  play(() => {
    Term { kitchen, a, d, .. } = after_broths_and_sauces()
    preserves = kitchen.serve([("Jam", (1, 1, 1))], "Preserves")
    for cook in [copy a, copy d] {
      cook.client.send(Server.scoring.set(preserves.dishes[0], :sweet, 9))
    }

    expect misses_of(kitchen, a) == misses_of_a
    expect misses_of(kitchen, d) == []

    kitchen.chef.send(Server.tastings.close(preserves.id))
    expect misses_of(kitchen, a) == ["Jam sweetness 8"] + misses_of_a[..4] + ["and 1 more"]
    expect misses_of(kitchen, d) == ["Jam sweetness 8"]
  })
}

test "each class lists only its own misses" {
  play(() => {
    Term { kitchen, a, .. } = after_broths_and_sauces()
    (chef, _) = invited("Olu", :chef)
    pastry = start_class(chef, "Pastry")
    pastry.admit(a.client)
    custards = pastry.serve([("Flan", (1, 1, 1))], "Custards")
    score(a.client, custards.dishes[0], (9, 9, 9))
    chef.send(Server.tastings.close(custards.id))
    expect misses_of(pastry, a) == ["Flan salt 8", "Flan sourness 8", "Flan sweetness 8"]
    expect misses_of(kitchen, a) == misses_of_a
    expect chef.post_call(Server.palates.profile(kitchen.id, a.id)).status() == 404
  })
}

test "misses are only for their student and the chef, while the student is in the class" {
  play(() => {
    Term { kitchen, a, b, .. } = after_broths_and_sauces()
    asking = Server.palates.profile(kitchen.id, a.id)
    for (client, status) in [
      (copy b.client, 403),
      (invited("Olu", :chef).0, 404),
      (signed_in("admin"), 404),
      (anonymous(), 401),
    ] {
      expect client.post_call(asking).status() == status
    }

    kitchen.chef.send(Server.roster.remove(kitchen.id, a.id))
    expect a.client.post_call(Server.palates.profile(kitchen.id, none)).status() == 404
    expect a.client.post_call(asking).status() == 404
    expect kitchen.chef.post_call(asking).status() == 404

    kitchen.admit(a.client)
    expect misses_of(kitchen, a) == misses_of_a
  })
}

// ## The page

fn Term.own_screen(self, cook: Cook) -> BrowserTab {
  cook.client.open_tab("/classes/{@kitchen.id}")
}

fn Term.chefs_screen(self, cook: Cook) -> BrowserTab {
  @kitchen.chef.open_tab("/classes/{@kitchen.id}/students/{cook.id}")
}

const lines_of_a: List<Text> = [
  "Gastrique Sauces Sourness 3 7 −4",
  "Dashi Broths Salt 9 5 +4",
  "Consommé Broths Salt 1 5 −4",
  "Gastrique Sauces Sweetness 8 6 +2",
  "Consommé Broths Sourness 7 5 +2",
]

const lines_of_b: List<Text> = [
  "Consommé Broths Sweetness 8 5 +3",
  "Gastrique Sauces Salt 5 3 +2",
  "Gastrique Sauces Sourness 9 7 +2",
  "Gastrique Sauces Sweetness 4 6 −2",
  "Dashi Broths Salt 7 5 +2",
  "and 2 more",
]

test "a student and their chef see the misses that a lean hides, and can open a tasting"
    with test_tabs {
  play(() => {
    term = after_broths_and_sauces()
    for tab in [term.own_screen(term.a), term.chefs_screen(term.a)] {
      expect tab.texts(css(".gauge strong"))[0] == "0.0"
      expect tab.is_visible(css("h3", text: "Biggest misses"))
      expect tab.texts(css(".misses th"))
        == ["Dish", "Tasting", "Taste", "Student", "Chef", "Off by"]
      expect misses_on(tab) == lines_of_a
      expect tab.texts(css(".misses a[href='/tastings/{term.broths.id}']"))
        == ["Broths", "Broths", "Broths"]
      tab.click(css(".misses tr:has(.taste-sour) a", text: "Sauces"))
      expect tab.address() == "/tastings/{term.sauces.id}"
    }
  })
}

test "an unfinished dish has misses but gives no lean, and no misses means no section"
    with test_tabs {
  play(() => {
    term = after_broths_and_sauces()
    for tab in [term.own_screen(term.c), term.chefs_screen(term.c)] {
      expect misses_on(tab) == ["Consommé Broths Salt 8 5 +3"]
      expect tab.is_visible("How far above or below the chef, on average, over 1 dish.")
      expect tab.texts(css(".gauge strong"))[0] == "+1.0"
    }

    for tab in [term.own_screen(term.d), term.chefs_screen(term.d)] {
      expect tab.count(css(".gauge")) == 3
      expect not tab.screen().contains("Biggest misses") and tab.count(css(".misses")) == 0
    }
  })
}

test "a student with no palate yet sees a miss as soon as its tasting closes" with test_tabs {
  play(() => {
    term = after_broths_and_sauces()
    (e, preserves) = (term.kitchen.enroll("E"), term.kitchen.serve([("Jam", (1, 2, 9))], "Jams"))
    tabs = [term.own_screen(e), term.chefs_screen(e)]
    e.client.send(Server.scoring.set(preserves.dishes[0], :sweet, 1))
    wait(5s)
    for tab in tabs { expect not tab.screen().contains("Biggest misses") }

    term.kitchen.chef.send(Server.tastings.close(preserves.id))
    for tab in tabs {
      expect becomes_true(5s, () => misses_on(tab) == ["Jam Jams Sweetness 1 9 −8"])
      expect tab.count(css(".gauge")) == 0
    }
  })
}

test "an open list follows whether a dish is counted" with test_tabs {
  play(() => {
    term = after_broths_and_sauces()
    tabs = [term.own_screen(term.b), term.chefs_screen(term.b)]
    for tab in tabs { expect misses_on(tab) == lines_of_b }

    term.kitchen.chef.send(Server.dishes.set_counted(term.sauces.dishes[0], false))
    without_gastrique: List<Text> = [
      "Consommé Broths Sweetness 8 5 +3",
      "Dashi Broths Salt 7 5 +2",
      "Dashi Broths Sourness 3 5 −2",
      "Dashi Broths Sweetness 7 5 +2",
    ]
    for tab in tabs {
      expect becomes_true(5s, () => misses_on(tab) == without_gastrique)
    }

    term.kitchen.chef.send(Server.dishes.set_counted(term.sauces.dishes[0], true))
    for tab in tabs { expect becomes_true(5s, () => misses_on(tab) == lines_of_b) }
  })
}

test "an open list follows new names, and goes when its student is removed" with test_tabs {
  play(() => {
    term = after_broths_and_sauces()
    (chef, tabs) = (term.kitchen.chef, [term.own_screen(term.a), term.chefs_screen(term.a)])
    _ = chef.send(Server.dishes.rename(term.broths.dishes[0], Edit.of("Dashi", "Kombu stock")))
    _ = chef.send(Server.tastings.rename(term.broths.id, Edit.of("Broths", "Stocks")))
    for tab in tabs {
      expect becomes_true(5s, () => misses_on(tab)[1] == "Kombu stock Stocks Salt 9 5 +4")
    }

    chef.send(Server.roster.remove(term.kitchen.id, term.a.id))
    for tab in tabs { expect becomes_true(5s, () => misses_on(tab).is_empty()) }
  })
}

test "the list fits a phone, upright or on its side, with the longest names" with test_tabs {
  set_time_limit(2m)
  width = each(360, 800)
  play(() => {
    term = after_broths_and_sauces()
    (chef, longest) = (term.kitchen.chef, "W".repeat(80))
    _ = chef.send(Server.dishes.rename(term.broths.dishes[0], Edit.of("Dashi", longest)))
    _ = chef.send(Server.tastings.rename(term.broths.id, Edit.of("Broths", longest)))
    for tab in [term.own_screen(term.b), term.chefs_screen(term.b)] {
      tab.resize(width, 800)
      boxes = tab.bounding_boxes(css(".misses td, .misses td *, .more-misses"))
      expect boxes.size > 30
      for box in boxes { expect box.x >= 0.0 and box.x + box.width <= F64(width - 10) }
    }
  })
}
