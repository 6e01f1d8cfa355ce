// Closing a tasting: when the chef may, and that its scores are then final.
import tasks
import test_tabs { css }
import server/scenarios { becomes_true, kill, start, wait }
import ./dishes
import ./kitchen { first_card, open_tasting, score }
import ./main { play }
import ./scoring
import ./tastings

with scenarios

test "the chef sees who has finished, and a partly scored dish doesn't count" with test_tabs {
  play(() => {
    (kitchen, ann, broths) = open_tasting()
    (bo, _) = (kitchen.enroll("Bo"), kitchen.enroll("Cy"))
    for dish in broths.dishes { score(ann.client, dish, (4, 4, 4)) }
    score(bo.client, broths.dishes[0], (4, 4, 4))
    bo.client.send(Server.scoring.set(broths.dishes[1], :salt, 3))
    tab = kitchen.chef.open_tab("/tastings/{broths.id}")
    expect tab.is_visible("1 of 3 finished")
    expect tab.texts(css(".progress li > *")) == ["Ann", "2 of 2", "Bo", "1 of 2", "Cy", "0 of 2"]
    tab.click("Close tasting")
    expect tab.has_text(css("dialog"), "1 of 3 students have scored every dish.")
    expect ann.client.send(Server.scoring.sheet(broths.id)).progress.is_empty()
  })
}

test "a tasting doesn't close until it's open and the chef has scored every dish" with test_tabs {
  play(() => {
    (kitchen, ann, broths) = open_tasting()
    unopened = kitchen.prepare(["Aspic"]).id
    expect kitchen.chef.send(Server.tastings.close(unopened)) fails e and e.kind is :invalid
    expect ann.client.send(Server.tastings.close(broths.id)) fails e and e.kind is :forbidden

    tab = kitchen.chef.open_tab("/tastings/{broths.id}")
    tab.click("Cover my scores")
    tab.click("Clear Pho")
    for target in ["Pho: salt 6", "Pho: sourness 4", "Close tasting", "Close and reveal"] {
      tab.click(target)
    }

    expect tab.has_text(css("body"), "Finish scoring Pho before you close the tasting.")
    for target in ["Pho: sweetness 4", "Close tasting", "Close and reveal"] { tab.click(target) }
    expect tab.is_visible("Closed")
  })
}

test "a tasting stays open if a student clears a dish while the chef confirms" with test_tabs {
  play(() => {
    (kitchen, ann, broths) = open_tasting()
    for dish in broths.dishes { score(ann.client, dish, (4, 4, 4)) }
    tab = kitchen.chef.open_tab("/tastings/{broths.id}")
    tab.click("Close tasting")
    expect tab.has_text(css("dialog"), "1 of 1 student has scored every dish.")
    ann.client.send(Server.scoring.clear(broths.dishes[0]))
    tab.click("Close and reveal")
    expect kitchen.chef.send(Server.scoring.sheet(broths.id)).stage is :open
  })
}

type Meanwhile = nothing | finishes | rescores | clears | joins | new_dish

test "a close goes ahead just if no more students are cut off than the chef was told"
    with test_tabs {
  set_time_limit(2m)
  (meanwhile, has_heard) = (Meanwhile.all[each(0..6)], each(false, true))
  play(() => {
    (kitchen, ann, broths) = open_tasting()
    (chef, bo) = (kitchen.chef, kitchen.enroll("Bo").client)
    for dish in broths.dishes { score(ann.client, dish, (4, 4, 4)) }
    tab = chef.open_tab("/tastings/{broths.id}")
    tab.click("Close tasting")
    expect tab.has_text(css("dialog"), "1 of 2 students have scored every dish.")
    match meanwhile {
      :nothing => {}
      :finishes => for dish in broths.dishes { score(bo, dish, (4, 4, 4)) }
      :rescores => score(ann.client, broths.dishes[0], (9, 9, 9))
      :clears => ann.client.send(Server.scoring.clear(broths.dishes[0]))
      :joins => _ = kitchen.enroll("Cy")
      :new_dish => score(chef, chef.send(Server.dishes.add(broths.id, "Fumet")), (5, 5, 5))
    }

    if has_heard { wait(15s) }
    tab.click("Close and reveal")
    is_worse = meanwhile is :clears | :joins | :new_dish
    expect (chef.send(Server.scoring.sheet(broths.id)).stage is :open) == is_worse
    if not is_worse { return }

    // They're told why, and can still close it.
    expect tab.has_text(css("body"), "More students have dishes left")
    for target in ["Close tasting", "Close and reveal"] { tab.click(target) }
    expect tab.is_visible("Closed")
  })
}

test "nothing in a closed tasting can be changed, even after a restart" {
  play(() => {
    (kitchen, ann, broths) = open_tasting()
    (chef, dashi) = (kitchen.chef, broths.dishes[0])
    score(ann.client, dashi, (7, 1, 2))
    chef.send(Server.tastings.close(broths.id))
    kill()
    start([])
    replies = [
      ann.client.post_call(Server.scoring.set(dashi, :salt, 5)),
      ann.client.post_call(Server.scoring.set(broths.dishes[1], :salt, 6)),
      ann.client.post_call(Server.scoring.clear(dashi)),
      chef.post_call(Server.scoring.set(dashi, :salt, 7)),
      chef.post_call(Server.scoring.clear(dashi)),
      chef.post_call(Server.tastings.open(broths.id)),
      chef.post_call(Server.tastings.delete(broths.id)),
      chef.post_call(Server.dishes.add(broths.id, "Fumet")),
      chef.post_call(Server.dishes.remove(broths.dishes[1])),
    ]

    for reply in replies {
      expect reply.status() == 400 and reply.contains("has closed")
    }

    expect first_card(ann.client, broths) == (7, 1, 2) and first_card(chef, broths) == (5, 2, 3)
  })
}

test "a tap that arrives after the close is refused, and the student is told" with test_tabs {
  play(() => {
    (kitchen, ann, broths) = open_tasting()
    tab = ann.client.open_tab("/tastings/{broths.id}")
    tab.set_network(:late_request(3s))
    tab.click("Dashi: salt 7")
    expect tab.is_checked("Dashi: salt 7")
    kitchen.chef.send(Server.tastings.close(broths.id))
    expect becomes_true(15s, () => tab.has_text(css("body"), "its scores can't be changed."))
    wait(10s)  // The page sends a slow call again, and the first copy arrives later still.
    expect first_card(ann.client, broths).0 is none
  })
}

test "when students race the close, just the scores that were accepted are saved" {
  play(() => {
    (kitchen, ann, broths) = open_tasting()
    students = [ann.client, kitchen.enroll("Bo").client, kitchen.enroll("Cy").client]
    simulate(only: [], () => {
      replies = tasks.map_index(4, i => match students.get(i) {
        some(student) => student.post_call(Server.scoring.set(broths.dishes[0], :salt, 7))
        none => kitchen.chef.post_call(Server.tastings.close(broths.id))
      })

      expect replies[3].status() == 200
      for i, student in students {
        expect (first_card(student, broths).0 == 7) == (replies[i].status() == 200)
      }
    })
  })
}
