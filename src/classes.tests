import test_tabs { css }
import server/scenarios
import ./account { joined, signed_in }
import ./main { play }
import ./people { invited }

test "a chef starts classes, and sees only their own, newest first" with scenarios, test_tabs {
  play(() => {
    _ = signed_in("admin").send(Server.classes.start("Pastry"))
    tab = invited("ines", :chef).0.open_tab("/")
    for name in ["Sauces", "Soups"] {
      tab.visit("/")
      tab.type("Class name", name)
      tab.click("Start class")
    }

    tab.visit("/")
    expect tab.texts(css(".class-card h2")) == ["Soups", "Sauces"]
  })
}

test "a student can't start a class" with scenarios, test_tabs {
  play(() => {
    ann = joined("ann")
    expect not ann.open_tab("/").is_visible("Start class")
    expect ann.send(Server.classes.start("Mine")) fails e and e.kind is :forbidden
  })
}
