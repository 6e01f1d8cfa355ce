// That every lean can be read, whatever the window and the names.
import test_tabs { BrowserTab, css, in_row }
import server/scenarios
import ./main { play }
import ./namesakes { rename }
import ./rounds { class_of_six }
import ./tastings

with scenarios, test_tabs

// Gives the widths at which one of these figures is hidden, or is off the window's edge, or at
// which it or anything round it holds more than it has room for. A table's sort buttons reach
// into its margin by design, so that's judged by its rows and by the box that it scrolls in.
fn widths_that_cut(tab: BrowserTab, figures: Str, widths: [Int]) -> List<Int> {
  count = tab.count(css(figures))
  widths.filter(width => {
    tab.resize(width, 900)
    boxes = tab.bounding_boxes(css(figures))
    boxes.size != count
      or boxes.any(box => box.x < 0.0 or box.x + box.width > F64(width))
      or tab.overflows_horizontally(css("{figures}, :has({figures}):not(table)"))
  })
}

test "the tables have every digit of their leans, from a phone to a desktop" {
  set_time_limit(2m)
  name_of_c = each("C", "Maria Fernanda de los Santos")
  play(() => {
    (sauces, cooks) = class_of_six()
    rename(cooks[2], name_of_c)
    broths = sauces.chef.send(Server.tastings.list(sauces.id))[0].id
    class_rows: List<(Text, Text)> = [("A", "+2.0 0.0 0.0"), ("D", "−1.0 −1.0 0.0")]
    own_rows: List<(Text, Text)> = [("Broths", "+2.0 0.0 0.0")]
    for (tab, rows) in [
      (sauces.chef.open_tab("/classes/{sauces.id}/students"), copy class_rows),
      (sauces.chef.open_tab("/tastings/{broths}"), copy class_rows),
      (sauces.chef.open_tab("/classes/{sauces.id}/students/{cooks[0].id}"), copy own_rows),
      (cooks[0].client.open_tab("/classes/{sauces.id}"), copy own_rows),
    ] {
      for (name, leans) in rows {
        expect tab.texts(in_row(name, css(".lean-cell"))).join(" ") == leans
      }

      expect widths_that_cut(tab, ".lean-cell", [360, 769, 820, 844, 900, 1280]) == []
    }
  })
}
