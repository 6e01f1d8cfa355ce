// What a class does while one of its students is disabled.
import test_tabs { BrowserTab, css }
import server/scenarios { becomes_true }
import ./account { signed_in }
import ./kitchen { Cook, score }
import ./lineups { seen_plan, two_published_pairs }
import ./main { play }
import ./palates
import ./people
import ./seating { names_at }

with scenarios

fn set_disabled(cook: Cook, is_disabled: Bool) {
  signed_in("admin").send(Server.people.set_disabled(cook.id, is_disabled))
}

fn statuses(tab: BrowserTab) -> List<Text> { tab.texts(css(".publishing .status")) }
fn published_names(tab: BrowserTab) -> List<Text> { tab.texts(css(".published .names")) }
fn not_placed(tab: BrowserTab) -> List<Text> { tab.texts(css("ul[aria-label='Not placed'] .cook")) }

const warning = "A published pair has a disabled student."

test "the chef is warned of a disabled student, whose partner sees no change" with test_tabs {
  play(() => {
    (sauces, cooks) = two_published_pairs()
    a = cooks[0].client.open_tab("/classes/{sauces.id}")
    told = a.screen()
    expect told.contains("You're cooking with B")
    set_disabled(cooks[1], true)
    a.reload()
    expect a.screen() == told

    chef = sauces.chef.open_tab("/classes/{sauces.id}/pairs")
    expect statuses(chef) == [warning]
    expect names_at(chef, 1) == ["A", "B Disabled"] and names_at(chef, 2) == ["C", "D"]
    expect published_names(chef) == ["A & B Disabled", "C & D"]

    set_disabled(cooks[1], false)
    expect becomes_true(15s, () => statuses(chef) == ["Students see these pairs."])
    expect names_at(chef, 1) == ["A", "B"] and published_names(chef) == ["A & B", "C & D"]
  })
}

test "a disabled student is marked in the list of students, and on their screen" with test_tabs {
  play(() => {
    (sauces, cooks) = two_published_pairs()
    set_disabled(cooks[1], true)
    chef = sauces.chef.open_tab("/classes/{sauces.id}/students")
    expect chef.texts(css(".readings tr:has(.badge) :is(a, .badge)")) == ["B", "Disabled"]
    chef.click("B")
    expect chef.is_visible("Disabled")
    set_disabled(cooks[1], false)
    expect becomes_true(15s, () => not chef.is_visible("Disabled"))
  })
}

test "Suggest treats a disabled student as absent, until they're enabled" with test_tabs {
  play(() => {
    (sauces, cooks) = two_published_pairs()
    set_disabled(cooks[1], true)
    chef = sauces.chef.open_tab("/classes/{sauces.id}/pairs")
    for target in ["Suggest pairs", "Start over"] { chef.click(target) }
    expect names_at(chef, 1) == ["A", "C", "D"] and not_placed(chef) == ["B Disabled"]
    expect statuses(chef) == [warning, "This has changed since you published."]

    chef.click("Publish pairs")
    expect statuses(chef) == ["Students see these pairs."]
    expect chef.texts(css(".together .cook > span")) == ["Together", "+0.7", "0.0", "0.0"]
    a = cooks[0].client.open_tab("/classes/{sauces.id}")
    expect a.texts(css(".partner h2, .partner h3"))
      == ["You're cooking with C and D", "Double-check the salt together"]

    set_disabled(cooks[1], false)
    expect becomes_true(15s, () => not_placed(chef) == ["B"])
    for target in ["Suggest pairs", "Start over"] { chef.click(target) }
    expect [names_at(chef, 1), names_at(chef, 2)].sorted() == [["A", "B"], ["C", "D"]]
  })
}

test "a disabled student can't be published, from an old board or a new one" with test_tabs {
  play(() => {
    (sauces, cooks) = two_published_pairs()
    chef = sauces.chef.open_tab("/classes/{sauces.id}/pairs")
    chef.click("Take down")
    old_board = seen_plan(sauces)
    set_disabled(cooks[1], true)
    refusal = "B is disabled. Take them off their station, and then publish."
    expect sauces.chef.send(Server.lineups.publish(old_board)) fails e and e.message == refusal
    chef.click("Publish pairs")
    expect chef.has_text(css("body"), refusal)

    chef.reload()
    chef.click("Publish pairs")
    expect chef.has_text(css("body"), refusal)
    expect cooks[0].client.send(Server.lineups.mine(sauces.id)) is :unpublished
  })
}

test "an open tasting doesn't wait for a disabled student, who keeps their scores" with test_tabs {
  play(() => {
    (sauces, cooks) = two_published_pairs()
    syrups = sauces.serve([("Gastrique", (5, 5, 5))], "Syrups")
    for i in [0, 2, 3] { score(cooks[i].client, syrups.dishes[0], (4, 4, 4)) }
    chef = sauces.chef.open_tab("/tastings/{syrups.id}")
    expect chef.is_visible("3 of 4 finished")

    set_disabled(cooks[1], true)
    expect becomes_true(15s, () => chef.is_visible("3 of 3 finished"))
    expect chef.texts(css(".progress li > div")) == ["A", "C", "D"]
    chef.click("Close tasting")
    expect chef.has_text(css("dialog"), "3 of 3 students have scored every dish.")
    chef.click("Close and reveal")
    expect chef.is_visible("Closed")
    profile = sauces.chef.send(Server.palates.profile(sauces.id, cooks[1].id))
    expect profile.overall.leans?.salt == -20
  })
}
