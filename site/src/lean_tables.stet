// The tables of leans: one with a row for each student, and one with a row for each tasting.
import extra/data_table
import ../../share/accounts { Roster }
import ../../share/lean { Leans, signed }
import ../../share/tastes { Taste }
import ../../src/palates { StudentReading, TastingReading }
import ./student_name { Marks, StudentName }
import ./taste_parts { LeanBar }

pub view StudentTable(
  class_id: Text,
  readings: List<StudentReading>,
  roster: Roster,
  marks: Marks,
) {
  live columns = columns_for("Student")
  live table = data_table.table(
    readings,
    student => student.id,
    @columns,
    default_sort: "name",
    is_paged: false,
  )

  <data_table.Table table={@table} label="Leans" empty="Nobody has joined yet." class="readings">
    view cell(student, field) {
      if field == "name" {
        <StudentName
          roster={roster}
          id={student.id}
          name={student.name}
          marks={marks}
          link="/classes/{class_id}/students/{student.id}"
        />
      } else {
        <FigureCell field={field} dish_count={student.dish_count} leans={student.leans}/>
      }
    }
  </data_table.Table>
}

pub view TastingTable(readings: List<TastingReading>) {
  live columns = columns_for("Tasting")
  live table = data_table.table(readings, tasting => tasting.id, @columns, is_paged: false)

  <data_table.Table table={@table} label="Leans" class="readings">
    view cell(tasting, field) {
      if field == "name" {
        <a href="/tastings/{tasting.id}">{tasting.name}</a>
      } else {
        <FigureCell field={field} dish_count={tasting.dish_count} leans={tasting.leans}/>
      }
    }
  </data_table.Table>
}

fn columns_for(name_heading: Str) -> List<data_table.Column> {
  [
    data_table.column("name", name_heading, cell_class: "wrap"),
    data_table.column("dish_count", "Dishes"),
    data_table.column("leans.salt", Taste.salt.label),
    data_table.column("leans.sour", Taste.sour.label),
    data_table.column("leans.sweet", Taste.sweet.label),
  ]
}

// Draws any of those columns but the name.
view FigureCell(field: Str, dish_count: Int, leans: Leans?) {
  if Taste.from_name(field.cut('.').1 else "") is some(taste) {
    <LeanCell taste={taste} lean={leans?.at(taste)}/>
  } else {
    "{dish_count}"
  }
}

view LeanCell(taste: Taste, lean: Int?) {
  if lean is some(known) {
    <span class="lean-cell"><LeanBar taste={taste} lean={known}/>{signed(known)}</span>
  } else {
    <span class="muted">"–"</span>
  }
}
