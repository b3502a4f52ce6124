// A sheet's figures, with each grade's limit and how its places compare with that.
import fields
import extra/data_table
import ../../share/figures { Entry, Figure, Figures, GradePlaces }
import ../../share/forecast { Forecast }
import ../../share/verdict

data Row { position: Int, grade: Text }

Row is fields.Fields

// `figure` draws one of the three numbers that a principal gives, for the entry at a position.
pub view GradeTable(
  figures: Figures,
  forecast: Forecast?,
  published: List<GradePlaces>?,
  figure: view(Int, Figure),
) {
  live rows = List.filled_by(figures.entries.size, i => Row {
    position: i,
    grade: figures.entries[i].grade.label,
  })

  live columns = [
    data_table.column("grade", "Grade", sortable: false),
    number_column("enrolled", "Enrolled"),
    number_column("capacity", "Room capacity"),
    number_column("places", "New places"),
    number_column("limit", "Most it can offer"),
    number_column("published", "Visitors see", hidden: published is none),
    data_table.column("check", "Check", cell_class: "wrap", has_data: false),
  ]
  live table = data_table.table(@rows, row => row.grade, @columns)

  <data_table.Table table={@table} label="Grades" class="grade-table">
    // A `cell` given to the table itself can't call `figure` when the server draws the page.
    view body() {
      <data_table.Rows table={@table}>
        view row(index, line) {
          <data_table.TableRow table={@table} index={index} row={line}>
            view cell(row, field) {
              entry = figures.entries.get(row.position) else return
              match field {
                "grade" => <b>{row.grade}</b>
                "limit" => <b class="limit">
                  {count_text(forecast.map(it => it.limit(row.position)))}
                </b>
                "published" => <span class="published">
                  {count_text(places_in(published else [], entry))}
                </span>
                "check" => if forecast is some(known) {
                  <Check forecast={known} group={row.position}/>
                }
                else => if Figure.from_name(field) is some(which) { figure(row.position, which) }
              }
            }
          </data_table.TableRow>
        }
      </data_table.Rows>
    }
  </data_table.Table>
}

pub fn number_column(field: Str, label: Str, hidden: Bool = false) -> data_table.Column {
  data_table.column(field, label, hidden: hidden, numeric: true, has_data: false)
}

fn places_in(published: [GradePlaces], entry: Entry) -> Int? {
  published.first_where(it => it.grade == entry.grade)?.places
}

pub fn count_text(count: Int?) -> Text { count.map(it => it.with_commas()) else "–" }

view Check(forecast: Forecast, group: Size) {
  live tightest = forecast.lines[forecast.tightest(group)].grade.label

  match verdict.verdict(forecast, group) {
    :too_many(places) => <span class="check status danger">
      "{places} too many for {@tightest}"
    </span>
    :crowded(pupils) => <span class="check status warning">
      "Already {pupils} over in {@tightest}"
    </span>
    :nothing_to_offer => <span class="check status success">"No room in {@tightest}"</span>
    :full => <span class="check status success">"Fills {@tightest}"</span>
    :could_add(places) => <span class="check status primary">"Could offer {places} more"</span>
  }
}
