// The figures that a sheet was last accepted with, for comparing with its own or typing back in.
import fields
import extra/data_table
import ../../share/figures { Entry, Figure }
import ./grade_table { count_text, number_column }

data Row { grade: Text, entry: Entry }

Row is fields.Fields

pub view LastAccepted(entries: [Entry]) {
  live columns = [
    data_table.column("grade", "Grade", sortable: false),
    number_column("enrolled", "Enrolled"),
    number_column("capacity", "Room capacity"),
    number_column("places", "New places"),
  ]
  live rows = entries.map(entry => Row { grade: entry.grade.label, entry })
  live table = data_table.table(@rows, row => row.grade, @columns)

  <section class="stack">
    <hgroup>
      <h2>"Last accepted figures"</h2>
      <p class="muted">
        "These are the figures that a planner last accepted. They can't be edited."
      </p>
    </hgroup>
    <data_table.Table
      table={@table}
      label="Last accepted figures"
      cards={false}
      class="last-accepted"
    >
      view cell(row, field) {
        if Figure.from_name(field) is some(which) {
          "{count_text(row.entry.get(which))}"
        } else {
          <b>{row.grade}</b>
        }
      }
    </data_table.Table>
  </section>
}
