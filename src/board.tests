import calls { Seen }
import test_tabs { BrowserTab, css }
import server/scenarios { becomes_true }
import ./kitchen {
  arrange, class_of_six, cook_round, delete_latest_round, finish_round, outsiders, publish_plan,
  rename, reunions, seat,
}
import ./main { play }

with scenarios

test "the board says which of a station's cooks have been together, and when last" with test_tabs {
  play(() => {
    (sauces, cooks) = class_of_six()
    chef = sauces.chef.open_tab("/classes/{sauces.id}/pairs")
    expect reunions(chef).is_empty()
    for target in ["Finish round", "Finish"] { chef.click(target) }
    expect reunions(chef)
      == ["A and B were together in round 1.", "C and D were together in round 1."]

    cook_round(sauces, ["ABC", "DEF"])
    expect becomes_true(
      15s,
      () => reunions(chef) == List.filled(2, "All three were together in round 2."),
    )
    cook_round(sauces, ["AD", "BC", "EF"])
    arrange(sauces, ["ABC", "DEF"])
    rename(cooks[5].client, "e")
    chef.reload()
    expect chef.texts(css("#station-1 .reunion")) == [
      "A and B were together in round 2.",
      "A and C were together in round 2.",
      "B and C were together in round 3.",
    ]
    expect reunions(chef)[5] == "E (E@example.com) and e (F@example.com) were together in round 3."

    arrange(sauces, ["AD", "BE", "Ce"])
    expect becomes_true(15s, () => reunions(chef) == ["A and D were together in round 3."])
    delete_latest_round(sauces)
    expect becomes_true(15s, () => reunions(chef).is_empty())
  })
}

test "the board says why a station has no taste to check, and its cooks are told to check all three"
    with test_tabs {
  play(() => {
    (sauces, _) = class_of_six()
    g = sauces.enroll("G")
    arrange(sauces, ["ABCD", "EG", "F"])
    chef = sauces.chef.open_tab("/classes/{sauces.id}/pairs")
    expect chef.texts(css(".station .badge"))
      == ["Too many", "No dish in common", "Needs a partner"]

    seat(sauces, "D", :station(3))
    publish_plan(sauces)
    chef.reload()
    told: List<Text> = ["Check salt", "Check all three", "Check sweetness"]
    expect chef.texts(css(".station .badge"))
      == ["Check salt", "No dish in common", "Check sweetness"]
    expect chef.texts(css(".published .badge")) == told

    for target in ["Finish round", "Finish", "Rounds"] { chef.click(target) }
    expect chef.texts(css(".round .badge")) == told
    expect chef.texts(css(".round li:has(.figures) .names")) == ["A & B & C", "D & F"]
    expect g.client.open_tab("/classes/{sauces.id}").texts(css(".past li span"))
      == ["With E", "Check all three"]
  })
}

test "only the class's chef can read the board's notes" {
  play(() => {
    (sauces, cooks) = class_of_six()
    finish_round(sauces)
    for (client, refusal) in outsiders(cooks[0]) {
      expect client.send(Server.board.notes(sauces.id)) fails e and e.kind == refusal
    }
  })
}
