import random
import tasks
import test_tabs { BrowserTab, css }
import server/scenarios { TestClient, becomes_true, kill, start, wait }
import ./dishes
import ./kitchen { class_of_six, Cook, Kitchen, new_kitchen, score, Spread }
import ./main { play }
import ./roster
import ./tastings

with scenarios

// Ann is in the class, and the chef has scored two dishes and opened their tasting.
fn open_tasting() -> (Kitchen, Cook, Spread) {
  kitchen = new_kitchen()
  (copy kitchen, kitchen.enroll("Ann"), kitchen.serve([("Dashi", (5, 2, 3)), ("Pho", (6, 4, 4))]))
}

fn first_card(client: TestClient, spread: Spread) -> (Score?, Score?, Score?) {
  card = client.send(Server.scoring.sheet(spread.id)).dishes[0].my_scores
  (card.salt, card.sour, card.sweet)
}

test "a student scores a dish, changes their mind and clears it" with test_tabs {
  play(() => {
    (_, ann, broths) = open_tasting()
    tab = ann.client.open_tab("/tastings/{broths.id}")
    expect tab.count(css("input:checked")) == 0
    for target in ["Dashi: salt 7", "Dashi: sourness 1", "Dashi: salt 8"] { tab.click(target) }
    expect tab.is_visible("1 to go") and tab.is_visible("You've scored 0 of 2 dishes.")
    tab.click("Dashi: sweetness 9")
    tab.reload()
    expect tab.is_checked("Dashi: salt 8") and tab.is_visible("You've scored 1 of 2 dishes.")
    expect first_card(ann.client, broths) == (8, 1, 9)

    tab.click("Clear Dashi")
    expect tab.count(css("input:checked")) == 0
  })
}

test "the chef sees who has finished, and a partly scored dish doesn't count" with test_tabs {
  play(() => {
    (kitchen, ann, broths) = open_tasting()
    (bo, _) = (kitchen.enroll("Bo"), kitchen.enroll("Cy"))
    for dish in broths.dishes { score(ann.client, dish, (4, 4, 4)) }
    score(bo.client, broths.dishes[0], (4, 4, 4))
    bo.client.send(Server.scoring.set(broths.dishes[1], :salt, 3))
    tab = kitchen.chef.open_tab("/tastings/{broths.id}")
    expect tab.is_visible("1 of 3 finished")
    expect tab.texts(css(".progress li > *")) == ["Ann", "2 of 2", "Bo", "1 of 2", "Cy", "0 of 2"]
    tab.click("Close tasting")
    expect tab.has_text(css("dialog"), "1 of 3 students have scored every dish.")
    expect ann.client.send(Server.scoring.sheet(broths.id)).progress.is_empty()
  })
}

test "the chef's scores are covered on their own screen once the tasting opens" with test_tabs {
  play(() => {
    kitchen = new_kitchen()
    tab = kitchen.chef.open_tab("/tastings/{kitchen.prepare(["Pho"]).id}")
    for target in ["Pho: salt 6", "Pho: sourness 4", "Pho: sweetness 2"] { tab.click(target) }
    expect tab.count(css(".scale")) == 3
    tab.click("Open to students")
    expect tab.count(css(".scale")) == 0
    tab.click("Cover my scores")
    expect tab.is_checked("Pho: salt 6") and tab.is_checked("Pho: sweetness 2")
  })
}

test "adding a dish to an open tasting doesn't uncover the chef's other scores" with test_tabs {
  play(() => {
    (kitchen, _, broths) = open_tasting()
    tab = kitchen.chef.open_tab("/tastings/{broths.id}")
    tab.type("New dish", "Fumet")
    tab.click("Add dish")
    tab.reload()
    expect tab.count(css(".scale")) == 0
  })
}

type Arrival = opening | link | reload

test "however the chef reaches an open tasting, no score shows until they ask" with test_tabs {
  (arrival, scored_tastes) = (each(Arrival.opening, :link, :reload), each(0, 1, 3))
  play(() => {
    kitchen = new_kitchen()
    broths = kitchen.prepare(["Dashi", "Pho"])
    score(kitchen.chef, broths.dishes[0], (5, 2, 3))
    for taste in Taste.all[..scored_tastes] {
      kitchen.chef.send(Server.scoring.set(broths.dishes[1], taste, 6))
    }

    tab = kitchen.chef.open_tab("/tastings/{broths.id}")
    tab.click("Open to students")
    if arrival is :reload { tab.reload() }
    if arrival is :link {
      for target in ["Sauces", "Broths"] { tab.click(target) }
    }

    expect tab.count(css(".scale")) == 0
    tab.click("Cover my scores")
    expect tab.count(css(".scale input:checked")) == 3 + scored_tastes
  })
}

// The chef has scored Pho 2, 3, 4 in Soups, which is still being prepared.
fn pho_for_six() -> (Kitchen, List<Cook>, Spread) {
  (sauces, cooks) = class_of_six()
  soups = sauces.prepare(["Pho"], "Soups")
  score(sauces.chef, soups.dishes[0], (2, 3, 4))
  (sauces, cooks, soups)
}

fn lit_scores(tab: BrowserTab) -> List<Text> { tab.texts(css(".scale label:has(:checked)")) }

fn is_covered(tab: BrowserTab) -> Bool {
  tab.is_checked("Cover my scores") and tab.count(css(".scale")) == 0
}

test "Back covers the scores that the chef uncovered before following a link" with test_tabs {
  a_scores = each(true, false)
  play(() => {
    (sauces, cooks, soups) = pho_for_six()
    sauces.chef.send(Server.tastings.open(soups.id))
    tab = sauces.chef.open_tab("/tastings/{soups.id}")
    tab.click("Cover my scores")
    if a_scores {
      score(cooks[0].client, soups.dishes[0], (5, 5, 5))
      expect becomes_true(15s, () => tab.is_visible("1 of 6 finished"))
    }

    expect lit_scores(tab) == ["2", "3", "4"]

    tab.click("Sauces")
    tab.back()
    expect is_covered(tab)
    tab.click("Cover my scores")
    expect lit_scores(tab) == ["2", "3", "4"]
  })
}

test "Forward covers the scores that the chef uncovered before going Back" with test_tabs {
  play(() => {
    (sauces, _, soups) = pho_for_six()
    sauces.chef.send(Server.tastings.open(soups.id))
    tab = sauces.chef.open_tab("/classes/{sauces.id}")
    for target in ["Soups", "Cover my scores"] { tab.click(target) }
    expect lit_scores(tab) == ["2", "3", "4"]
    tab.back()
    tab.forward()
    expect is_covered(tab)
  })
}

type Move = switch | tap | linger | open_elsewhere | link | address | reload | back | forward

test "wherever the chef goes, their scores are covered on arriving, and then as they set the switch"
    with test_tabs {
  set_time_limit(2m)
  var rng = random.new(u64(each(1..=24)))
  play(() => {
    (sauces, cooks, soups) = pho_for_six()
    tab = sauces.chef.open_tab("/tastings/{soups.id}")

    // The tab's history alternates between the tasting, at even positions, and its class.
    var position = 0, last_position = 0
    var is_open = false, should_cover = false
    for _ in 0..40 {
      (move, was_there) = (Move.all[rng.below(Move.all.size)], position % 2 == 0)
      match move {
        :switch if was_there => {
          tab.click("Cover my scores")
          should_cover = not should_cover
        }
        :tap if was_there and not should_cover => tab.click("Pho: salt {1 + rng.below(9)}")
        :linger => {
          tab.hide()
          if is_open {
            score(cooks[rng.below(6)].client, soups.dishes[0], (5, 5, 5))
          }

          tab.show()
        }
        :open_elsewhere if not is_open => {
          sauces.chef.send(Server.tastings.open(soups.id))
          (is_open, should_cover) = (true, true)
        }
        :reload => {
          tab.reload()
          should_cover = is_open
        }
        :link | :address | :back | :forward => {
          if (move is :back and position == 0) or (move is :forward and position == last_position) {
            continue
          }

          // A score mustn't show even for a moment, as while the page waits for the server.
          always(
            () => was_there or not is_open or tab.count(css(".scale")) == 0,
            () => match move {
              :link => tab.click(if was_there { "Sauces" } else { "Soups" })
              :address =>
                tab.visit(if was_there { "/classes/{sauces.id}" } else { "/tastings/{soups.id}" })
              :back => tab.back()
              else => tab.forward()
            },
          )
          position += if move is :back { -1 } else { 1 }
          if move is :link | :address { last_position = position }
          should_cover = is_open
        }
        else => continue
      }

      wait(2s)
      if position % 2 == 0 {
        expect is_covered(tab) == should_cover
        expect lit_scores(tab).size == if should_cover { 0 } else { 3 }
      }
    }
  })
}

test "Back shows no score if the tasting has opened since it was left, even offline"
    with test_tabs {
  is_offline = each(false, true)
  play(() => {
    (sauces, _, soups) = pho_for_six()
    tab = sauces.chef.open_tab("/tastings/{soups.id}")
    expect lit_scores(tab) == ["2", "3", "4"]
    tab.click("Sauces")
    sauces.chef.send(Server.tastings.open(soups.id))
    if is_offline { tab.set_network(:offline) }
    always(
      () => tab.count(css(".scale")) == 0,
      () => {
        tab.back()
        wait(1m)
      },
    )
    expect is_covered(tab)
  })
}

test "after Back, a tasting that's being prepared is uncovered once the server answers"
    with test_tabs {
  play(() => {
    (sauces, _, soups) = pho_for_six()
    tab = sauces.chef.open_tab("/tastings/{soups.id}")
    tab.click("Sauces")
    tab.set_network(:offline)
    tab.back()
    wait(1m)
    expect is_covered(tab)
    tab.set_network(:ok)
    expect becomes_true(15s, () => lit_scores(tab) == ["2", "3", "4"])
  })
}

test "a page that the browser kept whole comes back covered, just if its tasting is open"
    with test_tabs {
  set_time_limit(2m)
  (was_open, is_open) = each((true, true), (false, true), (false, false))
  play(() => {
    (sauces, _, soups) = pho_for_six()
    if was_open { sauces.chef.send(Server.tastings.open(soups.id)) }
    tab = sauces.chef.open_tab("/tastings/{soups.id}")
    if was_open { tab.click("Cover my scores") }

    // Measuring moves this test to Chromium. The simulated browser never keeps a page.
    expect tab.bounding_boxes(css(".scale")).size == 3
    tab.visit("/account")
    if is_open and not was_open { sauces.chef.send(Server.tastings.open(soups.id)) }
    tab.back()
    expect is_covered(tab) == is_open
  })
}

test "a tasting doesn't close until it's open and the chef has scored every dish" with test_tabs {
  play(() => {
    (kitchen, ann, broths) = open_tasting()
    unopened = kitchen.prepare(["Aspic"]).id
    expect kitchen.chef.send(Server.tastings.close(unopened)) fails e and e.kind is :invalid
    expect ann.client.send(Server.tastings.close(broths.id)) fails e and e.kind is :forbidden

    tab = kitchen.chef.open_tab("/tastings/{broths.id}")
    tab.click("Cover my scores")
    tab.click("Clear Pho")
    for target in ["Pho: salt 6", "Pho: sourness 4", "Close tasting", "Close and reveal"] {
      tab.click(target)
    }

    expect tab.has_text(css("body"), "Finish scoring Pho before you close the tasting.")
    for target in ["Pho: sweetness 4", "Close tasting", "Close and reveal"] { tab.click(target) }
    expect tab.is_visible("Closed")
  })
}

test "a tasting stays open if a student clears a dish while the chef confirms" with test_tabs {
  play(() => {
    (kitchen, ann, broths) = open_tasting()
    for dish in broths.dishes { score(ann.client, dish, (4, 4, 4)) }
    tab = kitchen.chef.open_tab("/tastings/{broths.id}")
    tab.click("Close tasting")
    expect tab.has_text(css("dialog"), "1 of 1 student has scored every dish.")
    ann.client.send(Server.scoring.clear(broths.dishes[0]))
    tab.click("Close and reveal")
    expect kitchen.chef.send(Server.scoring.sheet(broths.id)).stage is :open
  })
}

type Meanwhile = nothing | finishes | rescores | clears | joins | new_dish

test "a close goes ahead just if no more students are cut off than the chef was told"
    with test_tabs {
  set_time_limit(2m)
  (meanwhile, has_heard) = (Meanwhile.all[each(0..6)], each(false, true))
  play(() => {
    (kitchen, ann, broths) = open_tasting()
    (chef, bo) = (kitchen.chef, kitchen.enroll("Bo").client)
    for dish in broths.dishes { score(ann.client, dish, (4, 4, 4)) }
    tab = chef.open_tab("/tastings/{broths.id}")
    tab.click("Close tasting")
    expect tab.has_text(css("dialog"), "1 of 2 students have scored every dish.")
    match meanwhile {
      :nothing => {}
      :finishes => for dish in broths.dishes { score(bo, dish, (4, 4, 4)) }
      :rescores => score(ann.client, broths.dishes[0], (9, 9, 9))
      :clears => ann.client.send(Server.scoring.clear(broths.dishes[0]))
      :joins => _ = kitchen.enroll("Cy")
      :new_dish => score(chef, chef.send(Server.dishes.add(broths.id, "Fumet")), (5, 5, 5))
    }

    if has_heard { wait(15s) }
    tab.click("Close and reveal")
    is_worse = meanwhile is :clears | :joins | :new_dish
    expect (chef.send(Server.scoring.sheet(broths.id)).stage is :open) == is_worse
    if not is_worse { return }

    // They're told why, and can still close it.
    expect tab.has_text(css("body"), "More students have dishes left")
    for target in ["Close tasting", "Close and reveal"] { tab.click(target) }
    expect tab.is_visible("Closed")
  })
}

test "nothing in a closed tasting can be changed, even after a restart" {
  play(() => {
    (kitchen, ann, broths) = open_tasting()
    (chef, dashi) = (kitchen.chef, broths.dishes[0])
    score(ann.client, dashi, (7, 1, 2))
    chef.send(Server.tastings.close(broths.id))
    kill()
    start([])
    replies = [
      ann.client.post_call(Server.scoring.set(dashi, :salt, 5)),
      ann.client.post_call(Server.scoring.set(broths.dishes[1], :salt, 6)),
      ann.client.post_call(Server.scoring.clear(dashi)),
      chef.post_call(Server.scoring.set(dashi, :salt, 7)),
      chef.post_call(Server.scoring.clear(dashi)),
      chef.post_call(Server.tastings.open(broths.id)),
      chef.post_call(Server.tastings.delete(broths.id)),
      chef.post_call(Server.dishes.add(broths.id, "Fumet")),
      chef.post_call(Server.dishes.remove(broths.dishes[1])),
    ]

    for reply in replies {
      expect reply.status() == 400 and reply.contains("has closed")
    }

    expect first_card(ann.client, broths) == (7, 1, 2) and first_card(chef, broths) == (5, 2, 3)
  })
}

test "a tap that arrives after the close is refused, and the student is told" with test_tabs {
  play(() => {
    (kitchen, ann, broths) = open_tasting()
    tab = ann.client.open_tab("/tastings/{broths.id}")
    tab.set_network(:late_request(3s))
    tab.click("Dashi: salt 7")
    expect tab.is_checked("Dashi: salt 7")
    kitchen.chef.send(Server.tastings.close(broths.id))
    expect becomes_true(15s, () => tab.has_text(css("body"), "its scores can't be changed."))
    wait(10s)  // The page sends a slow call again, and the first copy arrives later still.
    expect first_card(ann.client, broths).0 is none
  })
}

test "the last tap is the one that's saved, whatever the network does" with test_tabs {
  play(() => {
    (_, ann, broths) = open_tasting()
    tab = ann.client.open_tab("/tastings/{broths.id}")
    tab.set_network(each(:lost_request(1), :lost_reply(1), :late_request(5s), :repeat(5s)))
    tab.click("Dashi: salt 7")
    tab.set_network(:ok)
    tab.click("Dashi: salt 3")
    wait(45s)
    expect first_card(ann.client, broths).0 == 3 and tab.is_checked("Dashi: salt 3")
  })
}

test "when students race the close, just the scores that were accepted are saved" {
  play(() => {
    (kitchen, ann, broths) = open_tasting()
    students = [ann.client, kitchen.enroll("Bo").client, kitchen.enroll("Cy").client]
    simulate(only: [], () => {
      replies = tasks.map_index(4, i => match students.get(i) {
        some(student) => student.post_call(Server.scoring.set(broths.dishes[0], :salt, 7))
        none => kitchen.chef.post_call(Server.tastings.close(broths.id))
      })

      expect replies[3].status() == 200
      for i, student in students {
        expect (first_card(student, broths).0 == 7) == (replies[i].status() == 200)
      }
    })
  })
}

test "a dish that a student has scored can't be removed, and nor can its tasting" {
  play(() => {
    (kitchen, ann, broths) = open_tasting()
    ann.client.send(Server.scoring.set(broths.dishes[0], :salt, 7))
    expect kitchen.chef.send(Server.dishes.remove(broths.dishes[0])) fails e and e.kind is :invalid
    expect kitchen.chef.send(Server.tastings.delete(broths.id)) fails e and e.kind is :invalid
    kitchen.chef.send(Server.dishes.remove(broths.dishes[1]))
  })
}

test "nobody scores a dish before it's served, or after leaving the class" {
  play(() => {
    (kitchen, ann, broths) = open_tasting()
    early = Server.scoring.set(kitchen.prepare(["Aspic"]).dishes[0], :salt, 7)
    expect ann.client.send(early) fails e and e.kind is :not_found
    kitchen.chef.send(Server.roster.remove(kitchen.id, ann.id))
    late = Server.scoring.set(broths.dishes[0], :salt, 7)
    expect ann.client.send(late) fails e and e.kind is :not_found
  })
}
