// That a mark or an address is drawn beside its own student, whichever way their name is written.
import test_tabs { BrowserTab, css }
import server/scenarios
import ./disabled { set_disabled }
import ./main { play }
import ./namesakes { rename }
import ./rounds { class_of_six, finish_round }

with scenarios, test_tabs

// Each has its own line, since an editor would swap two of them as the page did.
const david = "דוד"
const sarah = "שרה"
const omar = "عمر"
const sara = "سارة"

// Gives the names, marks and addresses at the first station, from left to right.
fn as_drawn(tab: BrowserTab) -> List<Text> {
  parts = css(".list > li:first-child .names :is(.name, .badge, .email)")
  (texts, boxes) = (tab.texts(parts), tab.bounding_boxes(parts))
  List
    .filled_by(texts.size, i => (boxes[i].x.to_int_clamped(0, 9999), copy texts[i]))
    .sorted()
    .map(it => it.1)
}

test "Disabled is beside the disabled one of two Hebrew names, when published and in Rounds" {
  play(() => {
    (sauces, cooks) = class_of_six()
    for i, name in [david, sarah] { rename(cooks[i], name) }
    set_disabled(cooks[1], true)
    expected: List<Text> = [david, sarah, "Disabled"]
    chef = sauces.chef.open_tab("/classes/{sauces.id}/pairs")
    expect as_drawn(chef) == expected
    finish_round(sauces)
    chef.click("Rounds")
    expect as_drawn(chef) == expected
  })
}

test "an address is beside the namesake of two Arabic names, when published and in Rounds" {
  play(() => {
    (sauces, cooks) = class_of_six()
    for i, name in [omar, sara, sara] { rename(cooks[i], name) }
    expected: List<Text> = [omar, sara, "B@example.com"]
    chef = sauces.chef.open_tab("/classes/{sauces.id}/pairs")
    expect as_drawn(chef) == expected
    finish_round(sauces)
    chef.click("Rounds")
    expect as_drawn(chef) == expected
  })
}
