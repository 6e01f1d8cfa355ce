// Entering scores. closing.tests has the close, and cover.tests the cover on the chef's screen.
import test_tabs { css }
import server/scenarios { wait }
import ./dishes
import ./kitchen { first_card, open_tasting }
import ./main { play }
import ./roster
import ./tastings

with scenarios

test "a student scores a dish, changes their mind and clears it" with test_tabs {
  play(() => {
    (_, ann, broths) = open_tasting()
    tab = ann.client.open_tab("/tastings/{broths.id}")
    expect tab.count(css("input:checked")) == 0
    for target in ["Dashi: salt 7", "Dashi: sourness 1", "Dashi: salt 8"] { tab.click(target) }
    expect tab.is_visible("1 to go") and tab.is_visible("You've scored 0 of 2 dishes.")
    tab.click("Dashi: sweetness 9")
    tab.reload()
    expect tab.is_checked("Dashi: salt 8") and tab.is_visible("You've scored 1 of 2 dishes.")
    expect first_card(ann.client, broths) == (8, 1, 9)

    tab.click("Clear Dashi")
    expect tab.count(css("input:checked")) == 0
  })
}

test "the last tap is the one that's saved, whatever the network does" with test_tabs {
  play(() => {
    (_, ann, broths) = open_tasting()
    tab = ann.client.open_tab("/tastings/{broths.id}")
    tab.set_network(each(:lost_request(1), :lost_reply(1), :late_request(5s), :repeat(5s)))
    tab.click("Dashi: salt 7")
    tab.set_network(:ok)
    tab.click("Dashi: salt 3")
    wait(45s)
    expect first_card(ann.client, broths).0 == 3 and tab.is_checked("Dashi: salt 3")
  })
}

test "a dish that a student has scored can't be removed, and nor can its tasting" {
  play(() => {
    (kitchen, ann, broths) = open_tasting()
    ann.client.send(Server.scoring.set(broths.dishes[0], :salt, 7))
    expect kitchen.chef.send(Server.dishes.remove(broths.dishes[0])) fails e and e.kind is :invalid
    expect kitchen.chef.send(Server.tastings.delete(broths.id)) fails e and e.kind is :invalid
    kitchen.chef.send(Server.dishes.remove(broths.dishes[1]))
  })
}

test "nobody scores a dish before it's served, or after leaving the class" {
  play(() => {
    (kitchen, ann, broths) = open_tasting()
    early = Server.scoring.set(kitchen.prepare(["Aspic"]).dishes[0], :salt, 7)
    expect ann.client.send(early) fails e and e.kind is :not_found
    kitchen.chef.send(Server.roster.remove(kitchen.id, ann.id))
    late = Server.scoring.set(broths.dishes[0], :salt, 7)
    expect ann.client.send(late) fails e and e.kind is :not_found
  })
}
