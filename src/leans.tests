// That every lean can be read, whatever the window and the names.
import test_tabs { BrowserTab, css, in_row }
import server/scenarios
import ./kitchen {
  class_of_six, finish_round, new_kitchen, publish_plan, rename, score, set_disabled,
  suggest_and_publish,
}
import ./main { play }
import ./tastings

with scenarios, test_tabs

// Gives the widths at which one of these figures is hidden, or is off the window's edge, or at
// which it or anything round it holds more than it has room for. A table reaches into its section's
// margin by design, so it's judged by its rows and by the box that it scrolls in.
fn widths_that_cut(tab: BrowserTab, figures: Str, widths: [Int]) -> List<Int> {
  count = tab.count(css(figures))
  widths.filter(width => {
    tab.resize(width, 900)
    boxes = tab.bounding_boxes(css(figures))
    boxes.size != count
      or boxes.any(box => box.x < 0.0 or box.x + box.width > F64(width))
      or tab.overflows_horizontally(
        css("{figures}, main, main :has({figures}):not(table, section)")
      )
  })
}

test "the tables have every digit of their leans, from a phone to a desktop" {
  set_time_limit(2m)
  name_of_c = each("C", "Maria Fernanda de los Santos")
  play(() => {
    (sauces, cooks) = class_of_six()
    rename(cooks[2].client, name_of_c)
    broths = sauces.broths().id
    class_rows: List<(Text, Text)> = [("A", "+2.0 0.0 0.0"), ("D", "−1.0 −1.0 0.0")]
    own_rows: List<(Text, Text)> = [("Broths", "+2.0 0.0 0.0")]
    for (tab, rows) in [
      (sauces.chef.open_tab("/classes/{sauces.id}/students"), copy class_rows),
      (sauces.chef.open_tab("/tastings/{broths}"), copy class_rows),
      (sauces.chef.open_tab("/classes/{sauces.id}/students/{cooks[0].id}"), copy own_rows),
      (cooks[0].client.open_tab("/classes/{sauces.id}"), copy own_rows),
    ] {
      for (name, leans) in rows {
        expect tab.texts(in_row(name, css(".lean-cell"))).join(" ") == leans
      }

      expect widths_that_cut(tab, ".lean-cell", [360, 769, 820, 844, 900, 1280]) == []
    }
  })
}

// Everything that draws a lean or a miss. The test below fails if a screen has one that isn't here.
const every_figure: List<Text> = [
  ".lean-cell",
  ".gauge strong",
  ".misses strong",
  ".verdict",
  ".cook > [title]",
  ".figures",
  ".balance p > :last-child",
]

fn count_signs(text: Str) -> Int { text.chars.list().count(c => c is '+' | '−') }

test "every screen draws all its leans whole, at any width and with any names" {
  set_time_limit(4m)
  name = each("Sam", "Maria Fernanda de los Santos", "W".repeat(80), "وردة ".repeat(16))
  play(() => {
    sauces = new_kitchen()
    cooks = ["w", "m", "n"].map(letter => sauces.enroll(letter.repeat(64)))
    broths = sauces.serve([(name, (1, 9, 5))], name)
    for cook in cooks {
      rename(cook.client, name)
      score(cook.client, broths.dishes[0], (9, 1, 9))
    }

    sauces.chef.send(Server.tastings.close(broths.id))
    suggest_and_publish(sauces)
    finish_round(sauces)
    publish_plan(sauces)
    set_disabled(cooks[1], true)

    // These have both sides of each width at which the layout changes.
    widths = [360, 390, 480, 575, 576, 640, 700, 768, 769, 820, 895, 896, 960, 1024, 1280, 1920]
    (class, figures) = ("/classes/{sauces.id}", every_figure.join(", "))
    for (client, path) in [
      (copy sauces.chef, "{class}/students"),
      (copy sauces.chef, "{class}/students/{cooks[0].id}"),
      (copy sauces.chef, "{class}/pairs"),
      (copy sauces.chef, "{class}/rounds"),
      (copy sauces.chef, "/tastings/{broths.id}"),
      (copy cooks[0].client, "{class}"),
    ] {
      tab = client.open_tab(path)
      explained = if path.ends_with("/students") { 2 } else { 0 }  // It says what + and − mean.
      expect count_signs(tab.texts(css(figures)).join("")) + explained
        == count_signs(tab.texts(css("main"))[0])
      expect widths_that_cut(tab, figures, widths) == []
      tab.close()
    }
  })
}
