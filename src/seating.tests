import test_tabs { BrowserTab, css }
import server/scenarios
import ./kitchen { class_of_four, drag, names_at, new_kitchen, score }
import ./main { play }
import ./roster

with scenarios

test "the suggested pairs show their leans on just the dishes that they share" with test_tabs {
  play(() => {
    (sauces, _) = class_of_four()
    tab = sauces.chef.open_tab("/classes/{sauces.id}/pairs")
    tab.click("Suggest pairs")
    expect tab.texts(css("#station-1 .cook:not(.headings) > span"))
        .chunks(4)
        .map(it => it.join(" "))
      == ["Ann +2.0 +1.5 0.0", "Cy −2.0 +0.5 −0.5", "Together 0.0 +1.0 −0.3"]
    expect tab.texts(css("#station-2 .cook:not(.headings) > span"))
        .chunks(4)
        .map(it => it.join(" "))
      == ["Bo 0.0 +2.0 −1.0", "Di 0.0 −2.0 −2.0", "Together 0.0 0.0 −1.5"]
    expect tab.texts(css(".station .badge")) == ["Check sourness", "Check sweetness"]
    expect tab.texts(css(".station small")) == [
      "0.4 off together, 1.1 apart · 2 shared dishes",
      "0.5 off together, 1.2 apart · 1 shared dish",
    ]
  })
}

test "the chef drags students about, and a suggestion skips whoever sits out" with test_tabs {
  play(() => {
    (sauces, _) = class_of_four()
    tab = sauces.chef.open_tab("/classes/{sauces.id}/pairs")
    tab.resize(1280, 1000)
    tab.click("Suggest pairs")
    drag(tab, "Bo", "Station 1")
    tab.reload()
    expect names_at(tab, 1) == ["Ann", "Bo", "Cy"] and names_at(tab, 2) == ["Di"]
    expect tab.is_visible("Needs a partner")

    drag(tab, "Ann", "Sitting out")
    tab.click("Suggest pairs")
    tab.click("Start over")
    expect names_at(tab, 1) == ["Bo", "Cy", "Di"] and tab.texts(css(".bench .cook")) == ["Ann"]
  })
}

test "a student who has tasted nothing isn't placed, though the chef can place them" {
  play(() => {
    (sauces, _) = class_of_four()
    ed = sauces.enroll("Ed")
    sauces.chef.send(Server.seating.suggest(sauces.id))
    expect sauces.chef.send(Server.seating.plan(sauces.id)).cooks[4].place is :unplaced
    sauces.chef.send(Server.seating.move(sauces.id, ed.id, :station(1)))
    station = copy sauces.chef.send(Server.seating.plan(sauces.id)).stations[0]
    expect station.cook_ids.size == 3 and station.comparison is none
  })
}

test "nothing is suggested from a tasting that's still open" {
  play(() => {
    sauces = new_kitchen()
    dashi = copy sauces.serve([("Dashi", (5, 4, 3))]).dishes[0]
    for name in ["Ann", "Bo"] { score(sauces.enroll(name).client, dashi, (5, 5, 5)) }
    expect sauces.chef.send(Server.seating.suggest(sauces.id)) fails e
      and e.message.contains("nobody to pair yet")
  })
}

test "a student can't see or change the plan, and leaves it when they're removed" {
  play(() => {
    (sauces, cooks) = class_of_four()
    (ann, moving) = (cooks[0].client, Server.seating.move(sauces.id, cooks[0].id, :station(1)))
    expect ann.send(Server.seating.plan(sauces.id)) fails e and e.kind is :forbidden
    expect ann.send(Server.seating.suggest(sauces.id)) fails e and e.kind is :forbidden
    expect ann.send(moving) fails e and e.kind is :forbidden

    sauces.chef.send(moving)
    sauces.chef.send(Server.roster.remove(sauces.id, cooks[0].id))
    expect sauces.chef.send(moving) fails e and e.kind is :not_found
    sauces.admit(ann)
    expect sauces.chef.send(Server.seating.plan(sauces.id)).stations.is_empty()
  })
}
