// How a chef tells apart students who have the same name.
import calls { Edit }
import test_tabs { css }
import server/scenarios { becomes_true }
import ./account
import ./disabled { published_names, set_disabled }
import ./kitchen { Cook, Kitchen }
import ./lineups { two_published_pairs }
import ./main { play }
import ./roster
import ./seating { names_at }
import ./tastings

with scenarios

fn rename(cook: Cook, name: account.UserName) {
  old_name = cook.client.send(Server.account.my_name())
  _ = cook.client.send(Server.account.rename(Edit.of(old_name, name)))
}

// A is now "Sam Lee", and C is "sam lee".
fn two_sams() -> (Kitchen, List<Cook>) {
  (sauces, cooks) = two_published_pairs()
  rename(cooks[0], "Sam Lee")
  rename(cooks[2], "sam lee")
  (sauces, cooks)
}

const sam_a = "Sam Lee a@example.com"
const sam_c = "sam lee c@example.com"

test "the pairs show the addresses of just those who share a name" with test_tabs {
  play(() => {
    (sauces, cooks) = two_sams()
    chef = sauces.chef.open_tab("/classes/{sauces.id}/pairs")
    expect names_at(chef, 1) == ["B", sam_a] and names_at(chef, 2) == ["D", sam_c]
    expect published_names(chef) == ["{sam_a} & B", "{sam_c} & D"]

    rename(cooks[2], "Sam Li")
    expect becomes_true(15s, () => not chef.screen().contains("@"))
    expect names_at(chef, 1) == ["B", "Sam Lee"] and names_at(chef, 2) == ["D", "Sam Li"]
  })
}

test "a tasting's progress and results show those addresses too" with test_tabs {
  play(() => {
    (sauces, _) = two_sams()
    chef =
      sauces.chef.open_tab("/tastings/{sauces.chef.send(Server.tastings.list(sauces.id))[0].id}")
    expect chef.texts(css(".readings td:first-child")).sorted() == ["B", "D", sam_a, sam_c]
    expect chef.attribute(css(".taste-sweet .stop-5"), "title")
      == "Sam Lee (a@example.com), B, sam lee (c@example.com), D"

    chef.visit("/tastings/{sauces.serve([("Gastrique", (5, 5, 5))], "Syrups").id}")
    expect chef.texts(css(".progress li > div")) == [sam_a, "B", sam_c, "D"]
  })
}

test "the list of students, a student's screen and their removal always give the address"
    with test_tabs {
  play(() => {
    (sauces, _) = two_sams()
    chef = sauces.chef.open_tab("/classes/{sauces.id}/students")
    expect chef.texts(css(".readings td:first-child")).sorted()
      == ["B b@example.com", "D d@example.com", sam_a, sam_c]
    for (name, email) in [("sam lee", "c@example.com"), ("B", "b@example.com")] {
      chef.click(name)
      expect chef.is_visible(email)
      chef.click("Remove from class")
      expect chef.is_visible("Remove {name} ({email})?")
      chef.click("Remove")
    }

    expect chef.texts(css(".readings td:first-child")) == ["D d@example.com", sam_a]
  })
}

test "a question or a refusal says which of them it means" with test_tabs {
  play(() => {
    (sauces, cooks) = two_sams()
    for i in [2, 3] {
      sauces.chef.send(Server.seating.move(sauces.id, cooks[i].id, :unplaced))
    }

    for i in [0, 1] { set_disabled(cooks[i], true) }
    chef = sauces.chef.open_tab("/classes/{sauces.id}/pairs")
    chef.click("Publish pairs")
    expect chef.is_visible("Publish without D, sam lee (c@example.com)?")
    chef.click("Publish anyway")
    expect chef.has_text(css("body"), "B, Sam Lee (a@example.com) are disabled.")
  })
}
