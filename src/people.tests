import test_tabs { css, open_tab }
import server/scenarios { TestClient, anonymous, checkpoint }
import ./account
import ./kitchen { id_of, invited, mailed_code, set_disabled, signed_in, two_published_pairs }
import ./main { play }
import ./people
import ./reset

test "an admin invites someone as a chef, demotes them, and disables them"
    with scenarios, test_tabs {
  play(() => {
    (office, since) = (signed_in("admin").open_tab("/"), checkpoint())
    office.click("People")
    office.type("Their name", "ann")
    office.type("Their email", "ann@example.com")
    office.type("Their role", "chef")
    office.click("Invite")
    anonymous().send(Server.reset.set_password(mailed_code("ann", since), "a-password"))

    ann = signed_in("ann")
    expect ann.send(Server.people.list()).size == 2
    office.click("Change ann@example.com")
    office.click("Make student")
    expect ann.send(Server.people.list()) fails e and e.kind is :forbidden
    office.click("Change ann@example.com")
    office.click("Disable")
    expect ann.send(Server.people.list()) fails e and e.kind is :signed_out
  })
}

test "chefs can't give a role, or change their equals or an admin" with scenarios {
  play(() => {
    ((ann, _), _) = (invited("ann", :chef), invited("bo", :chef))
    inviting = Server.people.invite("cy", "cy@example.com", :chef)
    expect ann.send(inviting) fails e and e.kind is :forbidden
    for person in ann.send(Server.people.list()) {
      expect ann.send(Server.people.set_disabled(person.id, true)) fails e and e.kind is :forbidden
    }
  })
}

test "an admin can disable another, even the first, but not themselves" with scenarios {
  play(() => {
    ((ann, ann_id), first) = (invited("ann", :admin), signed_in("admin"))
    ann.send(Server.people.set_disabled(id_of(ann, "admin"), true))
    expect first.send(Server.people.list()) fails e and e.kind is :signed_out
    expect ann.send(Server.people.set_disabled(ann_id, true)) fails e and e.kind is :forbidden
  })
}

fn can_sign_in(name: Str) -> Bool {
  anonymous().post_call(Server.account.sign_in("{name}@example.com", "a-password")).status() < 300
}

test "no chef can disable or enable a student, even their own" with scenarios {
  play(() => {
    (sauces, cooks) = two_published_pairs()
    (b, chefs) = (cooks[1], [invited("Omar", :chef).0, copy sauces.chef])
    for chef in chefs {
      expect chef.send(Server.people.set_disabled(b.id, true)) fails e and e.kind is :forbidden
    }

    expect b.client.send(Server.account.my_name()) == "B" and can_sign_in("B")
    set_disabled(b, true)
    for chef in chefs {
      expect chef.send(Server.people.set_disabled(b.id, false)) fails e and e.kind is :forbidden
    }

    expect not can_sign_in("B")
  })
}

test "People offers a chef only the withdrawal of an invitation, and no empty menu"
    with scenarios, test_tabs {
  play(() => {
    ((ines, _), (_, bo_id), _) = (invited("Ines", :chef), invited("Bo"), invited("Ann"))
    signed_in("admin").send(Server.people.set_disabled(bo_id, true))
    ines.send(Server.people.invite("Cy", "cy@example.com", :student))
    tab = ines.open_tab("/people")
    expect tab.is_visible("ann@example.com") and tab.is_visible("Disabled")
    expect tab.count(css("button[aria-label^='Change ']")) == 1
    tab.click("Change cy@example.com")
    expect tab.texts(css("[role=menuitem]")) == ["Withdraw invitation"]
    tab.click("Withdraw invitation")
    expect not tab.is_visible("cy@example.com")
  })
}

test "on People, there's a gap between a name and its badge" with scenarios, test_tabs {
  width = each(390, 1280)
  play(() => {
    (admin, (_, bo_id)) = (signed_in("admin"), invited("Bo"))
    admin.send(Server.people.set_disabled(bo_id, true))
    tab = admin.open_tab("/people")
    tab.resize(width, 800)
    name = tab.bounding_box(css(".person > span", text: "Bo"))
    expect tab.bounding_box(css(".person > .badge")).x >= name.x + name.width + 6.0
  })
}

type Attempt = disable | enable | invite | withdraw_and_invite | promote

// This goes by the address, since a new account for the same person lets them back in as well.
test "whatever a chef tries on a student's account, it's shut out just if it was before"
    with scenarios {
  (has_accepted, is_disabled) = (each(false, true), each(false, true))
  attempt = Attempt.all[each(0..5)]
  play(() => {
    (admin, (chef, _)) = (signed_in("admin"), invited("Ines", :chef))
    inviting = Server.people.invite("Bo", "bo@example.com", :student)
    if has_accepted { _ = invited("Bo") } else { chef.send(inviting) }
    id = id_of(admin, "bo")
    if is_disabled { admin.send(Server.people.set_disabled(id, true)) }

    match attempt {
      :disable => _ = chef.post_call(Server.people.set_disabled(id, true))
      :enable => _ = chef.post_call(Server.people.set_disabled(id, false))
      :invite => _ = chef.post_call(inviting)
      :withdraw_and_invite => {
        _ = chef.post_call(Server.people.withdraw(id))
        _ = chef.post_call(inviting)
      }
      :promote => _ = chef.post_call(Server.people.set_role(id, :chef))
    }

    accounts = admin.send(Server.people.list()).filter(it => it.email == "bo@example.com")
    expect accounts.map(it => it.is_disabled) == [is_disabled]
    expect can_sign_in("bo") == (has_accepted and not is_disabled)
  })
}

test "only an admin can withdraw an invitation that has been disabled" with scenarios, test_tabs {
  play(() => {
    (admin, (chef, _)) = (signed_in("admin"), invited("Ines", :chef))
    chef.send(Server.people.invite("Bo", "bo@example.com", :student))
    id = id_of(admin, "bo")
    admin.send(Server.people.set_disabled(id, true))
    expect chef.send(Server.people.withdraw(id)) fails e and e.kind is :forbidden
    expect not chef.open_tab("/people").is_visible("Change bo@example.com")

    office = admin.open_tab("/people")
    office.click("Change bo@example.com")
    expect office.texts(css("[role=menuitem]"))
      == ["Make chef", "Make admin", "Enable", "Withdraw invitation"]
    office.click("Withdraw invitation")
    expect not office.is_visible("bo@example.com")
  })
}
