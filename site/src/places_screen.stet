// The first screen, where families look up the accepted places.
import fields
import icons { Icon }
import locale
import text_search
import extra/data_table { DataTable }
import ../../share/grades { Grade }
import ../../share/years { Years, year_text }
import ../../src/doubt { PublicGrade }
import ../../src/places { PublicSchool }
import ./layout { Shell }
import ./neighborhoods

// The chosen grade is kept in the address, so that a link to it can be shared.
view PlacesScreen(edit grade: Grade? = none) at "/" in Shell {
  live directory = await Server.places.directory()
  live year = @directory.years.open()

  <div class="hero">
    <h1>"Find a place in the school lottery"</h1>
    if @year is some(year) { <p class="year"><b>"School year {year_text(year)}"</b></p> }
    <p>
      "These are the new places that the district has accepted. Each was checked against the school's rooms, all the way up to its last grade."
    </p>
  </div>
  <YearPicker years={@directory.years} shown={@year}/>
  if @directory.schools.is_empty() {
    <p class="empty">
      "No places have been published yet. They appear here as the district accepts them."
    </p>
    if @directory.awaited > 0 and @year is not none {
      <p class="muted awaited">
        "Places are still to come from {@directory.awaited.with_noun("school", "schools")}."
      </p>
    }
  } else {
    <Places schools={@directory.schools} grade={edit @grade} download="/places.csv"/>
    if @directory.awaited > 0 {
      <p class="muted awaited">
        "Places are still to come from {@directory.awaited.with_noun("more school", "more schools")}."
      </p>
    }
  }
}

view ClosedYearScreen(year: Int, edit grade: Grade? = none) at "/years/{year}" in Shell {
  live directory = await Server.places.closed(year)

  <title>"Places for {year_text(year)} (closed)"</title>
  <div class="hero">
    <h1>"This lottery has closed"</h1>
    <p class="year">
      <b>"School year {year_text(year)}"</b> " " <span class="badge warning">"Closed"</span>
    </p>
    <p>"These are the places as they stood when it closed. They're no longer on offer."</p>
  </div>
  <YearPicker years={@directory.years} shown={year}/>
  <Places schools={@directory.schools} grade={edit @grade} download="/years/{year}/places.csv"/>
}

view YearPicker(years: Years, shown: Int?) {
  if years.closes > 0 and years.open() is some(open) {
    <nav class="row year-picker" aria-label="School year">
      <a class="button" href="/" aria-current={if shown == open { "page" }}>
        "{year_text(open)} (open)"
      </a>
      for year in years.closed() {
        <a class="button" href="/years/{year}" aria-current={if shown == year { "page" }}>
          "{year_text(year)} (closed)"
        </a>
      }
    </nav>
  }
}

view Places(schools: [PublicSchool], edit grade: Grade?, download: Href) {
  <GradePicker schools={schools} chosen={edit @grade}/>
  if schools.any(school => school.places.any(line => line.in_doubt > 0)) {
    <div class="alert warning">
      <p>
        "A place that's “in doubt” is counted below, but the school may no longer have a seat for it."
      </p>
    </div>
  }
  <SchoolTable schools={schools} grade={@grade} download={download}/>
}

data Row {
  id: Text,
  name: Text,
  neighborhood: Text,
  choice: Text,  // its neighborhood, as the filter spells that
  places: Int,
  in_doubt: Int,
  by_grade: List<PublicGrade>,
  accepted_at: Moment,
}

Row is fields.Fields

fn Row.has_words(self, words: [Text]) -> Bool {
  words.all(word => text_search.contains("{@name} {@neighborhood}", word))
}

// This is none if the school doesn't have the chosen grade.
fn row_for(school: PublicSchool, choice: Str, grade: Grade?) -> Row? {
  counted = school.places.filter(line => grade is none or line.grade == grade)
  if counted.is_empty() { return none }
  PublicSchool { id, name, neighborhood, accepted_at, .. } = school
  Row {
    id,
    name,
    neighborhood,
    choice,
    places: counted.sum(line => Int(line.places)),
    in_doubt: counted.sum(line => Int(line.in_doubt)),
    by_grade: school.places,
    accepted_at,
  }
}

view GradePicker(schools: [PublicSchool], edit chosen: Grade?) {
  live lines = schools.flat_map(school => copy school.places)

  <h2 id="grade-question">"Which grade is your child going into?"</h2>
  <div class="grade-picker" role="group" aria-labelledby="grade-question">
    <button
      class="plain"
      aria-label="All grades"
      aria-pressed={@chosen is none}
      on.click={@chosen = none}
    >
      <b>"All"</b>
      <small>{@lines.sum(line => Int(line.places)).with_noun("place", "places")}</small>
    </button>
    for grade in Grade.all if @lines.any(line => line.grade == grade) {
      places = @lines.sum(line => if line.grade == grade { Int(line.places) } else { 0 })
      <button
        class="plain"
        aria-label={grade.label}
        aria-pressed={@chosen == grade}
        on.click={@chosen = grade}
      >
        <b>{grade.short}</b>
        <small>{places.with_noun("place", "places")}</small>
      </button>
    }
  </div>
}

view SchoolTable(schools: [PublicSchool], grade: Grade?, download: Href) {
  live filter = neighborhoods.filter("choice", schools.map(it => (it.name, it.neighborhood)))
  live rows = schools.filter_map(it => row_for(it, @filter.choice_for(it.neighborhood), grade))
  live columns = [
    data_table.column("name", "School", cell_class: "wrap", also_shows: ["neighborhood"]),
    @filter.column(@rows.map(row => row.choice)),
    data_table.column(
      "places",
      grade.map(it => "{it.label} places") else "Places",
      searchable: false,
    ),
    data_table.column("grades", "By grade", cell_class: "wrap", has_data: false),
    data_table.column("accepted_at", "Accepted", searchable: false),
  ]

  // By itself, the table would also read a word as a number, and find "1000" by "1,000".
  live words = @filter.query.search_words()
  live matching = @rows.filter(row => row.has_words(@words))
  live table = data_table.table(
    @matching,
    row => row.id,
    @columns,
    @filter.query,
    default_sort: "name",
    on.query: @filter.keep(value),
  )
  live found = @table.matching_rows()

  // Every school's strip has a column for each grade from the list's first to its last.
  live first =
    @rows.filter_map(row => row.by_grade.first().map(line => Int(line.grade))).min() else 0
  live last = @rows.filter_map(row => row.by_grade.last().map(line => Int(line.grade))).max() else 0

  // A visitor can hide that column, and mustn't then be shown doubtful places as sure ones.
  live shows_grades = @table.visible_columns.any(column => column.field == "grades")

  <h2 class="found" role="status">
    "{@found.sum(row => row.places).with_noun("place", "places")} "
    if grade is some(chosen) { "in {chosen.label} " }
    "at {@found.count(row => row.places > 0).with_noun("school", "schools")}"
  </h2>
  <DataTable
    table={@table}
    label="Accepted places"
    empty="No school has published places in that grade yet."
  >
    view buttons() {
      <a class="button ghost" href={download} rel="external">
        <Icon name={icons.download}/>"Download all"
      </a>
    }
    view cell(row, field) {
      match field {
        "name" => <b class="school">{row.name}</b>
        "choice" => "{row.neighborhood}"
        "places" => {
          <b class="places" class.muted={row.places == 0}>{row.places.with_commas()}</b>
          if row.in_doubt > 0 and not @shows_grades {
            <div class="in-doubt">"{row.in_doubt.with_commas()} in doubt"</div>
          }
        }
        "grades" => <GradeStrip lines={row.by_grade} chosen={grade} first={@first} last={@last}/>
        "accepted_at" => <span class="muted">{locale.moment_date(row.accepted_at)}</span>
        else => "{@table.cell_text(row, field)}"
      }
    }
  </DataTable>
}

view GradeStrip(lines: [PublicGrade], chosen: Grade?, first: Int, last: Int) {
  live start = lines.first().map(line => Int(line.grade)) else first

  <dl class="grade-strip" style.--grades={last - first + 1} style.--start={@start - first + 1}>
    for line in lines {
      <div class.none={line.places == 0} class.chosen={line.grade == chosen}>
        <dt title={line.grade.label}>{line.grade.short}</dt>
        <dd>"{line.places}"</dd>
        if line.in_doubt > 0 { <dd class="in-doubt">"{line.in_doubt} in doubt"</dd> }
      </div>
    }
  </dl>
}
