import server/scenarios { anonymous, wait }
import ./account { signed_in }
import ./classes
import ./kitchen { Cook, Kitchen, new_kitchen, score, Spread }
import ./main { play }
import ./palates
import ./people { invited }
import ./roster
import ./scoring
import ./tastings

with scenarios

data Term { kitchen: Kitchen, broths: Spread, sauces: Spread, a: Cook, b: Cook, c: Cook, d: Cook }

// Sauces was added after Broths, and closes before it, so a tie can't go by the time of the close.
fn after_broths_and_sauces() -> Term {
  kitchen = new_kitchen()
  (a, b, c, d) =
    (kitchen.enroll("A"), kitchen.enroll("B"), kitchen.enroll("C"), kitchen.enroll("D"))
  broths = kitchen.serve([("Dashi", (5, 5, 5)), ("Consommé", (5, 5, 5))])
  sauces = kitchen.serve([("Gastrique", (3, 7, 6))], "Sauces")
  (dashi, consomme, gastrique) = (broths.dishes[0], broths.dishes[1], sauces.dishes[0])
  score(a.client, dashi, (9, 5, 4))
  score(a.client, consomme, (1, 7, 5))
  score(a.client, gastrique, (3, 3, 8))
  score(b.client, dashi, (7, 3, 7))
  score(b.client, consomme, (5, 5, 8))
  score(b.client, gastrique, (5, 9, 4))
  score(c.client, dashi, (6, 4, 5))
  c.client.send(Server.scoring.set(consomme, :salt, 8))
  score(d.client, dashi, (5, 6, 4))
  kitchen.chef.send(Server.tastings.close(sauces.id))
  wait(1h)
  kitchen.chef.send(Server.tastings.close(broths.id))
  Term { kitchen, broths, sauces, a, b, c, d }
}

// Gives a student's list, having checked that their chef gets the same.
fn misses_of(kitchen: Kitchen, cook: Cook) -> List<Text> {
  own = cook.client.send(Server.palates.profile(kitchen.id, none)).biggest_misses
  expect kitchen.chef.send(Server.palates.profile(kitchen.id, cook.id)).biggest_misses == own
  var lines = own.listed.map(miss => "{miss.dish} {miss.taste.noun} {miss.off_by}")
  if own.more != 0 { lines.push("and {own.more} more") }
  lines
}

const misses_of_a: List<Text> = [
  "Gastrique sourness -4",
  "Dashi salt 4",
  "Consommé salt -4",
  "Gastrique sweetness 2",
  "Consommé sourness 2",
]

test "the five biggest misses come first, and ties go by tasting, dish and taste" {
  play(() => {
    term = after_broths_and_sauces()
    expect misses_of(term.kitchen, term.a) == misses_of_a
    expect misses_of(term.kitchen, term.b) == [
      "Consommé sweetness 3",
      "Gastrique salt 2",
      "Gastrique sourness 2",
      "Gastrique sweetness -2",
      "Dashi salt 2",
      "and 2 more",
    ]
    expect misses_of(term.kitchen, term.c) == ["Consommé salt 3"]
    expect misses_of(term.kitchen, term.d) == []
  })
}

test "a miss is neither listed nor counted until its tasting closes" {
  play(() => {
    Term { kitchen, a, d, .. } = after_broths_and_sauces()
    preserves = kitchen.serve([("Jam", (1, 1, 1))], "Preserves")
    for cook in [copy a, copy d] {
      cook.client.send(Server.scoring.set(preserves.dishes[0], :sweet, 9))
    }

    expect misses_of(kitchen, a) == misses_of_a
    expect misses_of(kitchen, d) == []

    kitchen.chef.send(Server.tastings.close(preserves.id))
    expect misses_of(kitchen, a) == ["Jam sweetness 8"] + misses_of_a[..4] + ["and 1 more"]
    expect misses_of(kitchen, d) == ["Jam sweetness 8"]
  })
}

test "each class lists only its own misses" {
  play(() => {
    Term { kitchen, a, .. } = after_broths_and_sauces()
    (chef, _) = invited("Olu", :chef)
    pastry = Kitchen { chef, id: chef.send(Server.classes.start("Pastry")) }
    _ = a.client.send(Server.roster.join(pastry.code()))
    custards = pastry.serve([("Flan", (1, 1, 1))], "Custards")
    score(a.client, custards.dishes[0], (9, 9, 9))
    chef.send(Server.tastings.close(custards.id))
    expect misses_of(pastry, a) == ["Flan salt 8", "Flan sourness 8", "Flan sweetness 8"]
    expect misses_of(kitchen, a) == misses_of_a
    expect chef.post_call(Server.palates.profile(kitchen.id, a.id)).status() == 404
  })
}

test "misses are only for their student and the chef, while the student is in the class" {
  play(() => {
    Term { kitchen, a, b, .. } = after_broths_and_sauces()
    asking = Server.palates.profile(kitchen.id, a.id)
    for (client, status) in [
      (copy b.client, 403),
      (invited("Olu", :chef).0, 404),
      (signed_in("admin"), 404),
      (anonymous(), 401),
    ] {
      expect client.post_call(asking).status() == status
    }

    kitchen.chef.send(Server.roster.remove(kitchen.id, a.id))
    expect a.client.post_call(Server.palates.profile(kitchen.id, none)).status() == 404
    expect a.client.post_call(asking).status() == 404
    expect kitchen.chef.post_call(asking).status() == 404

    _ = a.client.send(Server.roster.join(kitchen.code()))
    expect misses_of(kitchen, a) == misses_of_a
  })
}
