// That a mark or an address is drawn beside its own student, whichever way their name is written.
import random
import test_tabs { BoundingBox, BrowserTab, css }
import server/scenarios
import ./account
import ./kitchen {
  arrange, class_of_six, finish_round, keep_apart, publish_plan, rename, set_disabled,
}
import ./main { play }
import ./seating

with scenarios, test_tabs

// Each has its own line, since an editor would swap two of them as the page did.
const david = "דוד"
const sarah = "שרה"
const omar = "عمر"
const sara = "سارة"

// Gives the names, marks and addresses at the first station, from left to right.
fn as_drawn(tab: BrowserTab) -> List<Text> {
  parts = css(".list > li:first-child .names :is(.name, .badge, .email)")
  (texts, boxes) = (tab.texts(parts), tab.bounding_boxes(parts))
  List
    .filled_by(texts.size, i => (boxes[i].x.to_int_clamped(0, 9999), copy texts[i]))
    .sorted()
    .map(it => it.1)
}

test "Disabled is beside the disabled one of two Hebrew names, when published and in Rounds" {
  play(() => {
    (sauces, cooks) = class_of_six()
    for i, name in [david, sarah] { rename(cooks[i].client, name) }
    set_disabled(cooks[1], true)
    expected: List<Text> = [david, sarah, "Disabled"]
    chef = sauces.chef.open_tab("/classes/{sauces.id}/pairs")
    expect as_drawn(chef) == expected
    finish_round(sauces)
    chef.click("Rounds")
    expect as_drawn(chef) == expected
  })
}

test "an address is beside the namesake of two Arabic names, when published and in Rounds" {
  play(() => {
    (sauces, cooks) = class_of_six()
    for i, name in [omar, sara, sara] { rename(cooks[i].client, name) }
    expected: List<Text> = [omar, sara, "B@example.com"]
    chef = sauces.chef.open_tab("/classes/{sauces.id}/pairs")
    expect as_drawn(chef) == expected
    finish_round(sauces)
    chef.click("Rounds")
    expect as_drawn(chef) == expected
  })
}

// A student chooses their name. The last three try to turn round whatever is written after them.
const names: List<account.UserName> = [
  david,
  omar,
  "{sara} 2",
  "Sam",
  "Maria Fernanda de los Santos",
  "{sarah} ".repeat(12),
  "\u{202e}Sam",
  "\u{2069}\u{202e}{david}",
  "{omar}\u{2029}\u{2067}{sara}",
]

fn around(a: BoundingBox, b: BoundingBox) -> BoundingBox {
  (x, y) = (min(a.x, b.x), min(a.y, b.y))
  BoundingBox {
    x,
    y,
    width: max(a.x + a.width, b.x + b.width) - x,
    height: max(a.y + a.height, b.y + b.height) - y,
  }
}

fn overlaps(a: BoundingBox, b: BoundingBox) -> Bool {
  min(a.x + a.width, b.x + b.width) - max(a.x, b.x) > 1.0
    and min(a.y + a.height, b.y + b.height) - max(a.y, b.y) > 1.0
}

// Gives a box for each name on the screen, which takes in that student's mark and address.
fn student_boxes(tab: BrowserTab) -> List<BoundingBox> {
  parts = css(".name, :is(.names, .cook) :is(.badge, .email)")
  var students: List<BoundingBox> = []
  boxes = tab.bounding_boxes(parts)
  for i, text in tab.texts(parts) {
    if text == "Disabled" or text.ends_with("@example.com") {
      students.push(around(students.pop() else panic("a mark follows its name"), boxes[i]))
    } else {
      students.push(boxes[i])
    }
  }

  students
}

test "whatever the names and the width, nobody is drawn between a student and their marks" {
  set_time_limit(2m)
  var rng = random.new(u64(each(1..=10)))
  play(() => {
    (sauces, cooks) = class_of_six()
    arrange(sauces, ["ABE", "CDF"])
    publish_plan(sauces)
    finish_round(sauces)
    publish_plan(sauces)
    for cook in cooks {
      rename(cook.client, names[rng.below(names.size)])
      if rng.below(2) == 0 { set_disabled(cook, true) }
    }

    // The board and the published pairs share a screen.
    for (section, count) in [("pairs", 12), ("rounds", 6)] {
      chef = sauces.chef.open_tab("/classes/{sauces.id}/{section}")
      for width in [360, 480, 820, 1280] {
        chef.resize(width, 900)
        students = student_boxes(chef)
        expect students.size == count
        for i, student in students {
          expect not students[..i].any(other => overlaps(student, other))
        }
      }
    }
  })
}

// ## Sentences
// A question or a refusal is plain text, with no boxes to measure.

// Puts □ for each part that Unicode's rules lay out by itself, where it can't move what's round it.
fn outline(sentence: Str) -> Text {
  var outside = "", depth = 0
  for c in sentence.chars {
    match c {
      '\u{2066}'..='\u{2068}' => {
        if depth == 0 { outside.add("□") }
        depth += 1
      }
      '\u{2069}' if depth > 0 => depth -= 1
      '\u{2029}' => depth = 0  // A new paragraph ends them all.
      else => if depth == 0 { outside.push_char(c) }
    }
  }

  outside
}

fn outlines(tab: BrowserTab, selector: Str) -> List<Text> { tab.texts(css(selector)).map(outline) }

test "no sentence lets a name move another name, an address or a number" {
  set_time_limit(2m)
  name = names[each(0, 2, 6, 7, 8)]
  play(() => {
    (sauces, cooks) = class_of_six()
    finish_round(sauces)
    for cook in cooks[..4] { rename(cook.client, name) }
    rename(sauces.chef, name)
    keep_apart(sauces, cooks[0], cooks[1])
    for cook in cooks[2..4] {
      sauces.chef.send(Server.seating.move(sauces.id, cook.id, :unplaced))
    }

    (a, b) = ("□ (A@example.com)", "□ (B@example.com)")
    (c, d) = ("□ (C@example.com)", "□ (D@example.com)")

    chef = sauces.chef.open_tab("/")
    chef.click("Sauces")
    expect outlines(chef, ".byline") == ["Chef □ · 6 students"]
    expect outlines(cooks[0].client.open_tab("/"), ".class-card p") == ["Chef □ · 6 students"]
    chef.click("Broths")
    expect outline(chef.attribute(css(".taste-sweet .stop-5"), "title") else "")
      == "{a}, {b}, {c}, {d}"

    chef.visit("/classes/{sauces.id}/pairs")
    expect outlines(chef, ".station .alert, .reunion")
      == ["{a} and {b} are kept apart.", "{a} and {b} were together in round 1."]
    for cook in cooks[..2] { set_disabled(cook, true) }
    chef.click("Publish pairs")
    expect outlines(chef, "dialog h2") == ["Publish without {c}, {d}?"]
    chef.click("Publish anyway")
    expect outlines(chef, "#notices")[0].contains("{a}, {b} are disabled.")

    chef.visit("/classes/{sauces.id}/students/{cooks[0].id}")
    expect outlines(chef, ".chip") == ["{b} ×"]
    chef.click("Remove from class")
    expect outlines(chef, "dialog h2") == ["Remove {a}?"]
  })
}
