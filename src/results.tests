import test_tabs { BrowserTab, css }
import server/scenarios { becomes_true }
import ./dishes
import ./kitchen {
  class_of_six, class_that_tasted, headlines, misses_on, new_kitchen, not_placed, rename_on, score,
  statuses,
}
import ./main { play }
import ./roster
import ./tastings

with scenarios

test "the close reveals the chef's scores beside a student's own" with test_tabs {
  play(() => {
    kitchen = new_kitchen()
    (ann, bo) = (kitchen.enroll("Ann").client, kitchen.enroll("Bo").client)
    broths = kitchen.serve([("Dashi", (5, 2, 3)), ("Pho", (6, 4, 8))])
    score(ann, broths.dishes[0], (7, 1, 3))
    for dish in broths.dishes { score(bo, dish, (9, 9, 9)) }
    tab = ann.open_tab("/tastings/{broths.id}")
    for client in [copy ann, copy kitchen.chef] {
      expect client.send(Server.results.of_tasting(broths.id)) fails e and e.kind is :forbidden
    }

    kitchen.chef.send(Server.tastings.close(broths.id))
    expect becomes_true(15s, () => tab.is_visible("You didn't finish scoring this"))
    expect tab.texts(css(".verdict")) == [
      "Chef 5, you 7: 2 above", "Chef 2, you 1: 1 below", "Chef 3, you 3: spot on",
      "Chef 6", "Chef 4", "Chef 8",
    ]
    expect tab.texts(css(".mark.chef")) == ["5", "2", "3", "6", "4", "8"]
    expect tab.count(css(".plot .dot")) == 3 and tab.count(css(".taste-salt .stop-7 .dot")) == 1
    expect tab.count(css("input")) == 0
  })
}

test "the chef sees how the class spread around their scores" with test_tabs {
  play(() => {
    (sauces, _) = class_that_tasted(
      ["Ann", "Bo", "Cy", "Di"],
      [("Dashi", (5, 2, 3))],
      [[(7, 1, 3), (7, 2, 1), (2, 1, 5)]],
    )
    tab = sauces.chef.open_tab("/tastings/{sauces.broths().id}")
    expect tab.is_visible("Tasted by 3")
    expect tab.texts(css(".verdict"))
      == ["Chef 5, class +0.3", "Chef 2, class −0.7", "Chef 3, class 0.0"]
    expect tab.count(css(".taste-salt .stop-7 .dot")) == 2
    expect tab.attribute(css(".taste-sour .stop-1"), "title") == "Ann, Cy"
    expect tab.texts(css(".readings td")).chunks(5).map(row => row.join(" "))
      == ["Ann 1 +2.0 −1.0 0.0", "Bo 1 +2.0 0.0 −2.0", "Cy 1 −3.0 −1.0 +2.0", "Di 0 – – –"]
  })
}

test "a removed student drops out of the results, and is back in them on joining again"
    with test_tabs {
  play(() => {
    (sauces, cooks) = class_of_six()
    sauces.chef.send(Server.roster.remove(sauces.id, cooks[0].id))
    chef = sauces.chef.open_tab("/tastings/{sauces.broths().id}")
    expect chef.is_visible("Tasted by 5")
    expect chef.texts(css(".taste-salt .verdict")) == ["Chef 5, class −0.4"]
    expect chef.texts(css(".readings td:first-child")) == ["B", "C", "D", "E", "F"]

    sauces.admit(cooks[0].client)
    chef.reload()
    expect chef.is_visible("Tasted by 6")
    expect chef.texts(css(".taste-salt .verdict")) == ["Chef 5, class 0.0"]
    chef.visit("/classes/{sauces.id}/pairs")
    expect not_placed(chef) == ["A"] and statuses(chef) == ["This has changed since you published."]
    a = cooks[0].client.open_tab("/classes/{sauces.id}")
    expect headlines(a)[0] == "You're cooking with B"
  })
}

test "a dish that the chef leaves out counts toward nothing until it's put back" with test_tabs {
  play(() => {
    kitchen = new_kitchen()
    ann = kitchen.enroll("Ann").client
    broths = kitchen.serve([("Dashi", (5, 2, 3)), ("Pho", (9, 4, 4))])
    score(ann, broths.dishes[0], (7, 1, 3))
    score(ann, broths.dishes[1], (4, 4, 4))
    leaving_out = Server.dishes.set_counted(broths.dishes[1], false)
    expect kitchen.chef.send(leaving_out) fails e and e.kind is :invalid
    kitchen.chef.send(Server.tastings.close(broths.id))
    expect ann.send(leaving_out) fails e and e.kind is :forbidden

    tab = kitchen.chef.open_tab("/tastings/{broths.id}")
    tab.click("Count Pho toward palates and pairs")
    expect tab.texts(css(".readings td")) == ["Ann", "1", "+2.0", "−1.0", "0.0"]
    expect ann.open_tab("/tastings/{broths.id}").is_visible("Not counted")
    tab.click("Count Pho toward palates and pairs")
    expect tab.texts(css(".readings td")) == ["Ann", "2", "−1.5", "−0.5", "0.0"]
  })
}

test "the chef renames a closed tasting's dish, which changes no result or pair" with test_tabs {
  play(() => {
    (sauces, cooks) = class_of_six()
    chef = sauces.chef.open_tab("/tastings/{sauces.broths().id}")
    rename_on(chef, "Dashi", "Kombu stock")
    expect chef.texts(css(".results h2")) == ["Kombu stock"]
    expect not chef.is_visible("Remove Kombu stock") and not chef.is_visible("Add dish")
    chef.visit("/classes/{sauces.id}/pairs")
    expect statuses(chef) == ["Students see these pairs."]

    a = cooks[0].client.open_tab("/tastings/{sauces.broths().id}")
    expect a.texts(css(".results h2")) == ["Kombu stock"]
    expect a.texts(css(".taste-salt .verdict")) == ["Chef 5, you 7: 2 above"]
    expect a.count(css("main button")) == 0
    a.click("Sauces")
    expect misses_on(a) == ["Kombu stock Broths Salt 7 5 +2"]
    expect a.texts(css(".gauge strong"))[0] == "+2.0"
  })
}

test "a dish that isn't counted can be renamed too, but not to a blank or too long a name"
    with test_tabs {
  play(() => {
    (sauces, _) = class_of_six()
    chef = sauces.chef.open_tab("/tastings/{sauces.broths().id}")
    chef.click("Count Dashi toward palates and pairs")
    rename_on(chef, "Dashi", "Kombu stock")
    for refused in ["", " ", "W".repeat(81)] {
      rename_on(chef, "Kombu stock", refused)
      why = if refused == "" { "This is required." } else { "Enter a name of up to 80 characters." }
      expect chef.has_text(css("dialog"), why)
      chef.click("Cancel")
    }

    chef.reload()
    expect chef.texts(css(".results :is(h2, .badge)")) == ["Kombu stock", "Not counted"]
  })
}
