// That the chef's own screen covers their scores while a tasting is open.
import random
import test_tabs { BrowserTab, css }
import server/scenarios { becomes_true, wait }
import ./kitchen { class_of_six, Cook, Kitchen, new_kitchen, score, Spread }
import ./main { play }
import ./tastings

with scenarios, test_tabs

// The chef has scored Pho 2, 3, 4 in Soups, which is still being prepared.
fn pho_for_six() -> (Kitchen, List<Cook>, Spread) {
  (sauces, cooks) = class_of_six()
  soups = sauces.prepare(["Pho"], "Soups")
  score(sauces.chef, soups.dishes[0], (2, 3, 4))
  (sauces, cooks, soups)
}

fn lit_scores(tab: BrowserTab) -> List<Text> { tab.texts(css(".scale label:has(:checked)")) }

fn is_covered(tab: BrowserTab) -> Bool {
  tab.is_checked("Cover my scores") and tab.count(css(".scale")) == 0
}

type Arrival = opening | link | reload | reload_with_new_dish

// The walk further down never presses "Open to students", and never has a dish left to score.
test "opening a tasting covers the chef's scores, and they stay so with a dish left to score" {
  (arrival, scored_tastes) = (Arrival.all[each(0..4)], each(0, 1, 3))
  play(() => {
    kitchen = new_kitchen()
    broths = kitchen.prepare(["Dashi", "Pho"])
    score(kitchen.chef, broths.dishes[0], (5, 2, 3))
    tab = kitchen.chef.open_tab("/tastings/{broths.id}")
    taps = ["Pho: salt 6", "Pho: sourness 4", "Pho: sweetness 2"]
    for target in taps[..scored_tastes] { tab.click(target) }
    expect tab.count(css(".scale")) == 6

    tab.click("Open to students")
    match arrival {
      :opening => {}
      :link => for target in ["Sauces", "Broths"] { tab.click(target) }
      :reload => tab.reload()
      :reload_with_new_dish => {
        tab.type("New dish", "Fumet")
        tab.click("Add dish")
        tab.reload()
      }
    }

    expect is_covered(tab)
    tab.click("Cover my scores")
    given: List<Text> = ["5", "2", "3", "6", "4", "2"]
    expect lit_scores(tab) == given[..3 + scored_tastes]
  })
}

test "Back covers the scores that the chef uncovered before following a link" {
  a_scores = each(true, false)
  play(() => {
    (sauces, cooks, soups) = pho_for_six()
    sauces.chef.send(Server.tastings.open(soups.id))
    tab = sauces.chef.open_tab("/tastings/{soups.id}")
    tab.click("Cover my scores")
    if a_scores {
      score(cooks[0].client, soups.dishes[0], (5, 5, 5))
      expect becomes_true(15s, () => tab.is_visible("1 of 6 finished"))
    }

    expect lit_scores(tab) == ["2", "3", "4"]

    tab.click("Sauces")
    tab.back()
    expect is_covered(tab)
    tab.click("Cover my scores")
    expect lit_scores(tab) == ["2", "3", "4"]
  })
}

test "Forward covers the scores that the chef uncovered before going Back" {
  play(() => {
    (sauces, _, soups) = pho_for_six()
    sauces.chef.send(Server.tastings.open(soups.id))
    tab = sauces.chef.open_tab("/classes/{sauces.id}")
    for target in ["Soups", "Cover my scores"] { tab.click(target) }
    expect lit_scores(tab) == ["2", "3", "4"]
    tab.back()
    tab.forward()
    expect is_covered(tab)
  })
}

type Move = switch | tap | linger | open_elsewhere | link | address | reload | back | forward

test "wherever the chef goes, their scores are covered on arriving, and then as they set the switch" {
  set_time_limit(2m)
  var rng = random.new(u64(each(1..=24)))
  play(() => {
    (sauces, cooks, soups) = pho_for_six()
    tab = sauces.chef.open_tab("/tastings/{soups.id}")

    // The tab's history alternates between the tasting, at even positions, and its class.
    var position = 0, last_position = 0
    var is_open = false, should_cover = false
    for _ in 0..40 {
      (move, was_there) = (Move.all[rng.below(Move.all.size)], position % 2 == 0)
      match move {
        :switch if was_there => {
          tab.click("Cover my scores")
          should_cover = not should_cover
        }
        :tap if was_there and not should_cover => tab.click("Pho: salt {1 + rng.below(9)}")
        :linger => {
          tab.hide()
          if is_open {
            score(cooks[rng.below(6)].client, soups.dishes[0], (5, 5, 5))
          }

          tab.show()
        }
        :open_elsewhere if not is_open => {
          sauces.chef.send(Server.tastings.open(soups.id))
          (is_open, should_cover) = (true, true)
        }
        :reload => {
          tab.reload()
          should_cover = is_open
        }
        :link | :address | :back | :forward => {
          if (move is :back and position == 0) or (move is :forward and position == last_position) {
            continue
          }

          // A score mustn't show even for a moment, as while the page waits for the server.
          always(
            () => was_there or not is_open or tab.count(css(".scale")) == 0,
            () => match move {
              :link => tab.click(if was_there { "Sauces" } else { "Soups" })
              :address =>
                tab.visit(if was_there { "/classes/{sauces.id}" } else { "/tastings/{soups.id}" })
              :back => tab.back()
              else => tab.forward()
            },
          )
          position += if move is :back { -1 } else { 1 }
          if move is :link | :address { last_position = position }
          should_cover = is_open
        }
        else => continue
      }

      wait(2s)
      if position % 2 == 0 {
        expect is_covered(tab) == should_cover
        expect lit_scores(tab).size == if should_cover { 0 } else { 3 }
      }
    }
  })
}

test "Back shows no score if the tasting has opened since it was left, even offline" {
  is_offline = each(false, true)
  play(() => {
    (sauces, _, soups) = pho_for_six()
    tab = sauces.chef.open_tab("/tastings/{soups.id}")
    expect lit_scores(tab) == ["2", "3", "4"]
    tab.click("Sauces")
    sauces.chef.send(Server.tastings.open(soups.id))
    if is_offline { tab.set_network(:offline) }
    always(
      () => tab.count(css(".scale")) == 0,
      () => {
        tab.back()
        wait(1m)
      },
    )
    expect is_covered(tab)
  })
}

test "after Back, a tasting that's being prepared is uncovered once the server answers" {
  play(() => {
    (sauces, _, soups) = pho_for_six()
    tab = sauces.chef.open_tab("/tastings/{soups.id}")
    tab.click("Sauces")
    tab.set_network(:offline)
    tab.back()
    wait(1m)
    expect is_covered(tab)
    tab.set_network(:ok)
    expect becomes_true(15s, () => lit_scores(tab) == ["2", "3", "4"])
  })
}

test "a page that the browser kept whole comes back covered, just if its tasting is open" {
  set_time_limit(2m)
  (was_open, is_open) = each((true, true), (false, true), (false, false))
  play(() => {
    (sauces, _, soups) = pho_for_six()
    if was_open { sauces.chef.send(Server.tastings.open(soups.id)) }
    tab = sauces.chef.open_tab("/tastings/{soups.id}")
    if was_open { tab.click("Cover my scores") }

    // Measuring moves this test to Chromium. The simulated browser never keeps a page.
    expect tab.bounding_boxes(css(".scale")).size == 3
    tab.visit("/account")
    if is_open and not was_open { sauces.chef.send(Server.tastings.open(soups.id)) }
    tab.back()
    expect is_covered(tab) == is_open
  })
}
