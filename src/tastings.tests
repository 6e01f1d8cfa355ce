import test_tabs { css }
import server/scenarios { becomes_true }
import ./dishes
import ./kitchen { new_kitchen, rename_on, score, signed_in }
import ./main { play }
import ./scoring

with scenarios

test "a chef sets out dishes, which students see once the tasting opens" with test_tabs {
  play(() => {
    kitchen = new_kitchen()
    student = kitchen.enroll("Ann").client.open_tab("/classes/{kitchen.id}")
    chef = kitchen.chef.open_tab("/classes/{kitchen.id}")
    chef.type("New tasting", "Broths")
    chef.click("Add tasting")
    chef.click("Open to students")
    expect chef.has_text(css("body"), "Set out at least one dish first.")

    for name in ["Dashi", "Fumet", "Pho"] {
      chef.type("New dish", name)
      chef.click("Add dish")
    }

    chef.click("Remove Fumet")
    chef.click("Remove")
    rename_on(chef, "Pho", "Beef pho")
    student.reload()
    expect student.is_visible("Your chef hasn't opened a tasting yet.")

    chef.click("Open to students")
    expect becomes_true(15s, () => student.is_visible("2 dishes · Mar 1, 2027"))
    student.click("Broths")
    expect student.texts(css(".dishes h2")) == ["Dashi", "Beef pho"]
  })
}

test "the list of classes says when a tasting is open" with test_tabs {
  play(() => {
    kitchen = new_kitchen()
    broths = kitchen.prepare(["Dashi"])
    tab = kitchen.chef.open_tab("/")
    expect not tab.is_visible("A tasting is open")
    kitchen.chef.send(Server.tastings.open(broths.id))
    expect becomes_true(15s, () => tab.is_visible("A tasting is open"))
  })
}

test "at every stage, just the chef can rename the tasting and each dish, and only the name changes"
    with test_tabs {
  set_time_limit(2m)
  stage = Stage.all[each(0..3)]
  play(() => {
    kitchen = new_kitchen()
    (chef, ann) = (kitchen.chef, kitchen.enroll("Ann").client)
    broths = kitchen.prepare(["Dashi", "Pho"])
    for dish in broths.dishes { score(chef, dish, (5, 2, 3)) }
    if stage != :preparing {
      chef.send(Server.tastings.open(broths.id))
      score(ann, broths.dishes[0], (7, 1, 3))
    }

    if stage is :closed {
      chef.send(Server.tastings.close(broths.id))
      chef.send(Server.dishes.set_counted(broths.dishes[1], false))
    }

    tabs = [chef.open_tab("/tastings/{broths.id}"), ann.open_tab("/tastings/{broths.id}")]
    expect not tabs[1].screen().contains("Rename")
    for (name, new_name) in [("Broths", "Stocks"), ("Dashi", "Kombu stock"), ("Pho", "Fumet")] {
      expected = tabs.map(tab => tab.texts(css("main"))[0].replace(name, new_name))
      rename_on(tabs[0], name, new_name)
      expect becomes_true(5s, () => tabs.map(tab => tab.texts(css("main"))[0]) == expected)
    }
  })
}

test "a chef renames a tasting, and deletes it" with test_tabs {
  play(() => {
    kitchen = new_kitchen()
    tab = kitchen.chef.open_tab("/tastings/{kitchen.prepare(["Dashi"]).id}")
    rename_on(tab, "Broths", "Stocks")
    expect tab.texts(css("h1")) == ["Stocks"]
    tab.click("Delete tasting")
    tab.click("Delete")
    expect tab.address() == "/classes/{kitchen.id}" and tab.count(css(".tastings li")) == 0
  })
}

test "a student can't reach a tasting that's being prepared" {
  play(() => {
    kitchen = new_kitchen()
    (ann, broths) = (kitchen.enroll("Ann").client, kitchen.prepare(["Dashi"]))
    expect ann.send(Server.scoring.sheet(broths.id)) fails e and e.kind is :not_found
    expect ann.send(Server.tastings.open(broths.id)) fails e and e.kind is :not_found
  })
}

test "only the class's chef can run a tasting" {
  play(() => {
    kitchen = new_kitchen()
    (ann, broths) = (kitchen.enroll("Ann").client, kitchen.prepare(["Dashi"]))
    (id, dish) = (broths.id, broths.dishes[0])
    kitchen.chef.send(Server.tastings.open(id))
    for (client, status) in [(copy ann, 403), (signed_in("admin"), 404)] {
      replies = [
        client.post_call(Server.tastings.add(kitchen.id, "Mine")),
        client.post_call(Server.tastings.rename(id, Edit.of("Broths", "Mine"))),
        client.post_call(Server.tastings.open(id)),
        client.post_call(Server.tastings.delete(id)),
        client.post_call(Server.dishes.add(id, "Mine")),
        client.post_call(Server.dishes.rename(dish, Edit.of("Dashi", "Mine"))),
        client.post_call(Server.dishes.remove(dish)),
      ]

      for reply in replies { expect reply.status() == status }
    }
  })
}

test "a tasting whose last dish was removed can't be closed, and so can still be deleted" {
  play(() => {
    kitchen = new_kitchen()
    broths = kitchen.serve([("Dashi", (5, 2, 3))])
    kitchen.chef.send(Server.dishes.remove(broths.dishes[0]))
    expect kitchen.chef.send(Server.tastings.close(broths.id)) fails e and e.kind is :invalid
    kitchen.chef.send(Server.tastings.delete(broths.id))
  })
}
