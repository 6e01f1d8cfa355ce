import calls { Edit }
import tasks
import test_tabs { css, open_tab }
import server/scenarios { becomes_true }
import ./classes
import ./kitchen {
  class_of_four, join_by_form, joined, new_kitchen, rename, signed_in, suggest_and_publish,
}
import ./lineups
import ./main { play }
import ./palates

with scenarios

test "a student joins by code, however it's typed, and the chef sees them come" with test_tabs {
  play(() => {
    kitchen = new_kitchen()
    office = kitchen.chef.open_tab("/classes/{kitchen.id}/students")
    expect office.texts(css(".class-code")) == [kitchen.code()]

    tab = joined("Ann").open_tab("/")
    tab.type("Class code", "AAAA-AAAA")
    tab.click("Join class")
    expect tab.is_visible("No class has that code. Check it with your chef.")
    tab.type("Class code", kitchen.code().lower_ascii().replace("-", " "))
    tab.click("Join class")
    expect tab.texts(css("h1, .byline")) == ["Sauces", "Chef Ines · 1 student"]
    expect becomes_true(15s, () => office.is_visible("Ann"))
  })
}

test "the class's link takes a newcomer through sign-up and into the class" with test_tabs {
  play(() => {
    kitchen = new_kitchen()
    office = kitchen.chef.open_tab("/classes/{kitchen.id}/students")
    office.click("Copy link")
    expect office.copied()?.ends_with("/join/{kitchen.code()}") == true

    tab = open_tab("/join/{kitchen.code()}")
    join_by_form(tab, "Ann")
    tab.click("Join Sauces")
    expect tab.address() == "/classes/{kitchen.id}"
  })
}

test "a removed student is shut out, and can't come back with the code that they had"
    with test_tabs {
  play(() => {
    kitchen = new_kitchen()
    (ann, old_code) = (kitchen.enroll("Ann").client, kitchen.code())
    office = kitchen.chef.open_tab("/classes/{kitchen.id}/students")
    office.click("Ann")
    office.click("Remove from class")
    office.click("Remove")
    expect ann.send(Server.classes.summary(kitchen.id)) fails e and e.kind is :not_found
    expect ann.send(Server.classes.mine()).is_empty()
    expect ann.send(Server.roster.invitation(old_code)) fails e and e.kind is :invalid
    expect ann.send(Server.roster.join(old_code)) fails e and e.kind is :invalid

    second_code = kitchen.code()
    office.click("New code")
    office.click("Change the code")
    expect ann.send(Server.roster.join(second_code)) fails e and e.kind is :invalid
    expect ann.send(Server.roster.join(kitchen.code())) == kitchen.id
  })
}

test "a removed student's partner keeps their figures, and their scores come back with them" {
  play(() => {
    (sauces, cooks) = class_of_four()
    suggest_and_publish(sauces)
    (ann, cy) = (cooks[0], cooks[2].client)
    (own_palate, own_pair) =
      (Server.palates.profile(sauces.id, none), Server.lineups.mine(sauces.id))
    (palate, pair) = (ann.client.send(own_palate), cy.send(own_pair))
    expect palate.overall.dish_count == 2
      and pair is :placed(station, _)
      and station.names == ["Ann", "Cy"]

    sauces.chef.send(Server.roster.remove(sauces.id, ann.id))
    expect cy.send(own_pair) == pair
    expect sauces.chef.send(Server.lineups.published(sauces.id))?.matches_plan == false
    expect ann.client.send(own_pair) fails e and e.kind is :not_found

    sauces.admit(ann.client)
    expect ann.client.send(own_palate) == palate
  })
}

test "only the class's own chef manages it, and they can't join it" {
  play(() => {
    kitchen = new_kitchen()
    (ann, id) = (kitchen.enroll("Ann"), kitchen.id)
    expect kitchen.chef.send(Server.roster.join(kitchen.code())) fails e and e.kind is :invalid
    for (client, status) in [(copy ann.client, 403), (signed_in("admin"), 404)] {
      expect client.post_call(Server.roster.code(id)).status() == status
      expect client.post_call(Server.roster.remove(id, ann.id)).status() == status
      expect client.post_call(Server.roster.change_code(id)).status() == status
    }
  })
}

test "when two students race for the last seat, one gets it" {
  set_time_limit(2m)
  play(() => {
    kitchen = new_kitchen()
    joining = Server.roster.join(kitchen.code())
    for number in 1..max_students { _ = joined("cook{number}").send(joining) }
    late = [joined("Ann"), joined("Bo")]
    replies = tasks.map_index(2, i => late[i].post_call(joining))
    expect replies.count(reply => reply.status() == 200) == 1
    expect replies.count(reply => reply.contains("That class is full")) == 1
  })
}

test "the chef can reach and remove a student whose name can't be seen" with test_tabs {
  play(() => {
    kitchen = new_kitchen()
    ann = kitchen.enroll("Ann").client
    rename(ann, "\u{200e}")
    office = kitchen.chef.open_tab("/classes/{kitchen.id}/students")
    expect office.bounding_box(css(".readings a")).width > 0.0
    for target in [css(".readings a"), "Remove from class", "Remove"] { office.click(target) }
    expect ann.send(Server.classes.mine()).is_empty()
  })
}

// No list of forbidden characters would be complete, so this asks it of whatever is accepted.
test "whatever a student calls themselves, the chef has a link to them that can be hit"
    with test_tabs {
  set_time_limit(2m)
  play(() => {
    kitchen = new_kitchen()
    names: List<Text> = [
      "\u{200f}",
      "\u{ad}",
      "\u{202e}",
      "\u{301}",
      "\u{3164}",
      "\u{2800}",
      "\u{fe0f}",
      "'",
      "W".repeat(100),
    ]
    for i, name in names { rename(kitchen.enroll("cook{i}").client, name) }

    office = kitchen.chef.open_tab("/classes/{kitchen.id}/students")
    for width in [1280, 390] {
      office.resize(width, 800)
      links = office.bounding_boxes(css(".readings a"))
      expect links.size == names.size
      for link in links { expect link.width >= 12.0 and link.height >= 12.0 }
    }
  })
}
