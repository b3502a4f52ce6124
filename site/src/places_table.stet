// The table of schools in which visitors look up places, for the open year or a closed one.
import fields
import icons { Icon }
import locale
import text_search
import extra/data_table { DataTable }
import ../../share/grades { Grade }
import ../../src/doubt { PublicGrade }
import ../../src/places { PublicSchool }
import ./grade_strip { GradeStrip, Span }
import ./neighborhoods

pub view PlacesTable(schools: [PublicSchool], grade: Grade?, download: Href) {
  live filter = neighborhoods.filter("choice", schools.map(it => (it.name, it.neighborhood)))
  live rows = schools.filter_map(school => row_for(school, @filter, grade))
  live columns = [
    data_table.column("name", "School", cell_class: "wrap", also_shows: ["neighborhood"]),
    @filter.column(@rows.map(row => row.choice)),
    data_table.column(
      "places",
      grade.map(it => "{it.label} places") else "Places",
      searchable: false,
    ),
    data_table.column("grades", "By grade", cell_class: "wrap", has_data: false),
    data_table.column("accepted_at", "Accepted", searchable: false),
  ]
  live words = @filter.query.search_words()
  live matching = with_words(@rows, @words)
  live table = data_table.table(
    @matching,
    row => row.id,
    @columns,
    @filter.query,
    default_sort: "name",
    on.query: @filter.keep(value),
  )
  live span = Span(@rows.map(row => row.by_grade[..]))

  // A visitor can hide that column, and mustn't then be shown doubtful places as sure ones.
  live shows_grades = @table.visible_columns.any(column => column.field == "grades")

  <Total rows={@table.matching_rows()} grade={grade}/>
  <DataTable
    table={@table}
    label="Accepted places"
    empty="No school has published places in that grade yet."
  >
    view buttons() {
      <a class="button ghost" href={download} rel="external">
        <Icon name={icons.download}/>"Download all"
      </a>
    }
    view cell(row, field) {
      match field {
        "name" => <b class="school">{row.name}</b>
        "choice" => "{row.neighborhood}"
        "places" => {
          <b class="places" class.muted={row.places == 0}>{row.places.with_commas()}</b>
          if row.in_doubt > 0 and not @shows_grades {
            <div class="in-doubt">"{row.in_doubt.with_commas()} in doubt"</div>
          }
        }
        "grades" => <GradeStrip lines={row.by_grade} chosen={grade} span={@span}/>
        "accepted_at" => <span class="muted">{locale.moment_date(row.accepted_at)}</span>
        else => "{@table.cell_text(row, field)}"
      }
    }
  </DataTable>
}

view Total(rows: [Row], grade: Grade?) {
  <h2 class="found" role="status">
    "{rows.sum(row => row.places).with_noun("place", "places")} "
    if grade is some(chosen) { "in {chosen.label} " }
    "at {rows.count(row => row.places > 0).with_noun("school", "schools")}"
  </h2>
}

data Row {
  id: Text,
  name: Text,
  neighborhood: Text,
  choice: Text,  // its neighborhood, as the filter spells that
  places: Int,
  in_doubt: Int,
  by_grade: List<PublicGrade>,
  accepted_at: Moment,
}

Row is fields.Fields

// This is none if the school doesn't have the chosen grade.
fn row_for(school: PublicSchool, filter: neighborhoods.filter, grade: Grade?) -> Row? {
  counted = school.places.filter(line => grade is none or line.grade == grade)
  if counted.is_empty() { return none }
  PublicSchool { id, name, neighborhood, accepted_at, .. } = school
  Row {
    id,
    name,
    neighborhood,
    choice: filter.choice_for(neighborhood),
    places: counted.sum(line => Int(line.places)),
    in_doubt: counted.sum(line => Int(line.in_doubt)),
    by_grade: school.places,
    accepted_at,
  }
}

// The table is only given these rows. Its own search would also read a word as a number, and find
// "1000" by "1,000".
fn with_words(rows: [Row], words: [Text]) -> List<Row> {
  rows.filter(row => words.all(word => text_search.contains("{row.name} {row.neighborhood}", word)))
}
