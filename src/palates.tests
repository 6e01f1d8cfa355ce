import test_tabs { css }
import server/scenarios
import ./dishes
import ./kitchen {
  class_of_six, Cook, Kitchen, misses_on, new_kitchen, score, Scores, signed_in, statuses, tasted,
}
import ./main { play }
import ./scoring
import ./tastings

with scenarios

expect tasted([none]).leans() is none
expect tasted([(2, -8, 1), none, (1, -8, -1)]).leans() == PerTaste { salt: 15, sour: -80, sweet: 0 }

// Ann's errors are (+2, -1, 0) and (+3, -2, +1) in Broths, and (-1, -2, 0) in Dressings. Her other
// scores mustn't count, since one dish is partly scored and the other's tasting is still open.
fn after_two_tastings() -> (Kitchen, Cook, Cook) {
  kitchen = new_kitchen()
  (ann, bo) = (kitchen.enroll("Ann"), kitchen.enroll("Bo"))
  broths = kitchen.serve([("Dashi", (5, 2, 3)), ("Pho", (6, 4, 4))])
  score(ann.client, broths.dishes[0], (7, 1, 3))
  score(ann.client, broths.dishes[1], (9, 2, 5))
  dressings = kitchen.serve([("Ponzu", (7, 8, 2)), ("Ranch", (4, 3, 2))], "Dressings")
  score(ann.client, dressings.dishes[0], (6, 6, 2))
  ann.client.send(Server.scoring.set(dressings.dishes[1], :salt, 9))
  score(bo.client, dressings.dishes[1], (1, 3, 9))
  for spread in [broths, dressings] { kitchen.chef.send(Server.tastings.close(spread.id)) }
  score(ann.client, kitchen.serve([("Jam", (1, 1, 1))], "Preserves").dishes[0], (9, 9, 9))
  (kitchen, ann, bo)
}

test "a student sees their leans over the finished dishes of closed tastings" with test_tabs {
  play(() => {
    (kitchen, ann, _) = after_two_tastings()
    tab = ann.client.open_tab("/classes/{kitchen.id}")
    expect tab.is_visible("How far above or below the chef, on average, over 3 dishes.")
    expect tab.texts(css(".gauge strong")) == ["+1.3", "−1.7", "+0.3"]
    expect tab.texts(css(".gauge b"))
      == ["Tends to underseason.", "Tends to overseason.", "In tune."]
    expect tab.texts(css(".readings td"))
      == ["Broths", "2", "+2.5", "−1.5", "+0.5", "Dressings", "1", "−1.0", "−2.0", "0.0"]

    salt_bar = tab.attribute(css(".gauge .lean-bar.taste-salt > span"), "style") else ""
    sour_bar = tab.attribute(css(".gauge .lean-bar.taste-sour > span"), "style") else ""
    expect salt_bar.contains("left: 50%") and salt_bar.contains("width: 16%")
    expect sour_bar.contains("left: 29%") and sour_bar.contains("width: 21%")
  })
}

test "the chef sees every student's leans, and can sort them and open one" with test_tabs {
  play(() => {
    (kitchen, _, _) = after_two_tastings()
    cy = kitchen.enroll("Cy")
    tab = kitchen.chef.open_tab("/classes/{kitchen.id}/students")
    expect tab.texts(css(".readings td")).chunks(5).map(row => row.join(" ")) == [
      "Ann Ann@example.com 3 +1.3 −1.7 +0.3",
      "Bo Bo@example.com 1 −3.0 0.0 +7.0",
      "Cy Cy@example.com 0 – – –",
    ]
    tab.click(css("th button", text: "Salt"))
    expect tab.texts(css(".readings td a")) == ["Bo", "Ann", "Cy"]
    tab.click("Bo")
    expect tab.texts(css(".gauge strong")) == ["−3.0", "0.0", "+7.0"]
    expect tab.texts(css(".readings td a")) == ["Dressings"]
    expect cy.client.open_tab("/classes/{kitchen.id}").count(css(".gauge")) == 0
  })
}

test "tastings are listed as they were added, and one with no counted dish drops out"
    with test_tabs {
  play(() => {
    (sauces, cooks) = class_of_six()
    soups = sauces.serve([("Pho", (5, 5, 5))], "Soups")
    jams = sauces.serve([("Jam", (5, 5, 5))], "Jams")
    score(cooks[0].client, soups.dishes[0], (3, 5, 5))
    score(cooks[0].client, jams.dishes[0], (5, 7, 5))
    for id in [jams.id, soups.id] { sauces.chef.send(Server.tastings.close(id)) }
    a = cooks[0].client.open_tab("/classes/{sauces.id}")
    expect a.texts(css(".gauge strong")) == ["0.0", "+0.7", "0.0"]
    expect a.texts(css(".readings td a")) == ["Broths", "Soups", "Jams"]
    expect misses_on(a)
      == ["Jam Jams Sourness 7 5 +2", "Pho Soups Salt 3 5 −2", "Dashi Broths Salt 7 5 +2"]

    sauces.chef.send(Server.dishes.set_counted(soups.dishes[0], false))
    a.reload()
    expect a.texts(css(".gauge strong")) == ["+1.0", "+1.0", "0.0"]
    expect a.texts(css(".readings td a")) == ["Broths", "Jams"]
    expect misses_on(a) == ["Jam Jams Sourness 7 5 +2", "Dashi Broths Salt 7 5 +2"]

    a.visit("/tastings/{soups.id}")
    expect a.texts(css(".results :is(h2, .badge, .taste-salt .verdict)"))
      == ["Pho", "Not counted", "Chef 5, you 3: 2 below"]
  })
}

test "errors of one point move a lean, but aren't misses and don't change a pair's figures"
    with test_tabs {
  play(() => {
    (sauces, cooks) = class_of_six()
    soups = sauces.serve([("Pho", (5, 5, 5)), ("Miso", (5, 5, 5)), ("Dal", (5, 5, 5))], "Soups")
    given: [Scores] = [(5, 6, 4), (5, 5, 4), (4, 5, 5)]
    for i, scores in given { score(cooks[0].client, soups.dishes[i], scores) }
    sauces.chef.send(Server.tastings.close(soups.id))
    a = cooks[0].client.open_tab("/classes/{sauces.id}")
    expect a.texts(css(".gauge strong")) == ["+0.3", "+0.3", "−0.5"]
    expect a.texts(css(".gauge b")) == ["In tune.", "In tune.", "Tends to overseason."]
    expect misses_on(a) == ["Dashi Broths Salt 7 5 +2"]
    expect statuses(sauces.chef.open_tab("/classes/{sauces.id}/pairs"))
      == ["Students see these pairs."]
  })
}

test "a palate is only for its student and their chef" {
  play(() => {
    (kitchen, ann, bo) = after_two_tastings()
    for (client, status) in [(copy bo.client, 403), (signed_in("admin"), 404)] {
      expect client.post_call(Server.palates.profile(kitchen.id, ann.id)).status() == status
      expect client.post_call(Server.palates.of_class(kitchen.id)).status() == status
    }

    expect kitchen.chef.post_call(Server.palates.profile(kitchen.id, "nobody")).status() == 404
  })
}
