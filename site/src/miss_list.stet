// A student's biggest misses, as they and their chef see them.
import extra/data_table
import ../../src/biggest_misses { BiggestMisses }
import ./taste_parts { TasteName }

pub view MissList(misses: BiggestMisses) {
  // These are only the top of a ranking, so sorting them another way would mislead.
  live columns = [
    data_table.column("dish", "Dish", sortable: false, cell_class: "wrap"),
    data_table.column("tasting", "Tasting", sortable: false, cell_class: "wrap"),
    data_table.column("taste", "Taste", sortable: false, width: 150),
    data_table.column("student", "Student", sortable: false, width: 90),
    data_table.column("chef", "Chef", sortable: false, width: 90),
    data_table.column("off_by", "Off by", sortable: false, width: 90, cell_class: "card-top"),
  ]
  live table = data_table.table(
    misses.listed,
    miss => "{miss.dish_id} {miss.taste.name}",
    @columns,
    is_paged: false,
  )

  if misses.listed.is_empty() { return }
  <h3>"Biggest misses"</h3>
  <data_table.Table table={@table} label="Biggest misses" class="misses">
    view cell(miss, field) {
      match field {
        "tasting" => <a href="/tastings/{miss.tasting_id}">{miss.tasting}</a>
        "taste" => <TasteName taste={miss.taste}/>
        "off_by" => <strong>"{if miss.off_by < 0 { "−" } else { "+" }}{miss.off_by.abs()}"</strong>
        else => "{@table.cell_text(miss, field)}"
      }
    }
  </data_table.Table>
  if misses.more > 0 { <p class="muted more-misses">"and {misses.more} more"</p> }
}
