import test_tabs { css }
import server/scenarios
import ./kitchen { invited, joined, new_kitchen, rename_on, signed_in, start_class }
import ./main { play }
import ./people
import ./roster

test "a chef starts classes, and sees only their own, newest first" with scenarios, test_tabs {
  play(() => {
    _ = start_class(signed_in("admin"), "Pastry")
    tab = invited("ines", :chef).0.open_tab("/")
    for name in ["Sauces", "Soups"] {
      tab.visit("/")
      tab.type("Class name", name)
      tab.click("Start class")
    }

    tab.visit("/")
    expect tab.texts(css(".class-card h2")) == ["Soups", "Sauces"]
  })
}

test "a student can't start a class" with scenarios, test_tabs {
  play(() => {
    ann = joined("ann")
    expect not ann.open_tab("/").is_visible("Start class")
    expect ann.send(Server.classes.start("Mine")) fails e and e.kind is :forbidden
  })
}

test "only its chef can rename a class" with scenarios, test_tabs {
  play(() => {
    kitchen = new_kitchen()
    ann = kitchen.enroll("Ann").client
    renaming = Server.classes.rename(kitchen.id, Edit.of("Sauces", "Mine"))
    expect ann.send(renaming) fails e and e.kind is :forbidden

    tab = kitchen.chef.open_tab("/classes/{kitchen.id}")
    rename_on(tab, "Sauces", "Stocks")
    expect ann.open_tab("/").texts(css(".class-card > *")) == ["Stocks", "Chef Ines · 1 student"]
  })
}

test "a chef who has been demoted loses their class, until they're a chef again" with scenarios {
  play(() => {
    (ines, ines_id) = invited("ines", :chef)
    class_id = start_class(ines, "Sauces").id
    code = ines.send(Server.roster.code(class_id))
    signed_in("admin").send(Server.people.set_role(ines_id, :student))
    expect ines.send(Server.classes.mine()).is_empty()
    expect ines.send(Server.roster.code(class_id)) fails e and e.kind is :not_found
    expect ines.send(Server.roster.join(code)) fails e and e.kind is :invalid

    signed_in("admin").send(Server.people.set_role(ines_id, :chef))
    expect ines.send(Server.roster.code(class_id)) == code
  })
}
