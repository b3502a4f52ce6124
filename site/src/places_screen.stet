// The first screen, where families look up the accepted places.
import ../../share/grades { Grade }
import ../../share/years { Years, year_text }
import ../../src/places { PublicSchool }
import ./layout { Shell }
import ./places_table { PlacesTable }

// The chosen grade is kept in the address, so that a link to it can be shared.
view PlacesScreen(edit grade: Grade? = none) at "/" in Shell {
  live directory = await Server.places.directory()
  live year = @directory.years.open()

  <div class="hero">
    <h1>"Find a place in the school lottery"</h1>
    if @year is some(year) { <p class="year"><b>"School year {year_text(year)}"</b></p> }
    <p>
      "These are the new places that the district has accepted. Each was checked against the school's rooms, all the way up to its last grade."
    </p>
  </div>
  <YearPicker years={@directory.years} shown={@year}/>
  if @directory.schools.is_empty() {
    <p class="empty">
      "No places have been published yet. They appear here as the district accepts them."
    </p>
    if @directory.awaited > 0 and @year is not none {
      <p class="muted awaited">
        "Places are still to come from {@directory.awaited.with_noun("school", "schools")}."
      </p>
    }
  } else {
    <Places schools={@directory.schools} grade={edit @grade} download="/places.csv"/>
    if @directory.awaited > 0 {
      <p class="muted awaited">
        "Places are still to come from {@directory.awaited.with_noun("more school", "more schools")}."
      </p>
    }
  }
}

view ClosedYearScreen(year: Int, edit grade: Grade? = none) at "/years/{year}" in Shell {
  live directory = await Server.places.closed(year)

  <title>"Places for {year_text(year)} (closed)"</title>
  <div class="hero">
    <h1>"This lottery has closed"</h1>
    <p class="year">
      <b>"School year {year_text(year)}"</b> " " <span class="badge warning">"Closed"</span>
    </p>
    <p>"These are the places as they stood when it closed. They're no longer on offer."</p>
  </div>
  <YearPicker years={@directory.years} shown={year}/>
  <Places schools={@directory.schools} grade={edit @grade} download="/years/{year}/places.csv"/>
}

view YearPicker(years: Years, shown: Int?) {
  if years.closes > 0 and years.open() is some(open) {
    <nav class="row year-picker" aria-label="School year">
      <a class="button" href="/" aria-current={if shown == open { "page" }}>
        "{year_text(open)} (open)"
      </a>
      for year in years.closed() {
        <a class="button" href="/years/{year}" aria-current={if shown == year { "page" }}>
          "{year_text(year)} (closed)"
        </a>
      }
    </nav>
  }
}

view Places(schools: [PublicSchool], edit grade: Grade?, download: Href) {
  <GradePicker schools={schools} chosen={edit @grade}/>
  if schools.any(school => school.places.any(line => line.in_doubt > 0)) {
    <div class="alert warning">
      <p>
        "A place that's “in doubt” is counted below, but the school may no longer have a seat for it."
      </p>
    </div>
  }
  <PlacesTable schools={schools} grade={@grade} download={download}/>
}

view GradePicker(schools: [PublicSchool], edit chosen: Grade?) {
  live lines = schools.flat_map(school => copy school.places)

  <h2 id="grade-question">"Which grade is your child going into?"</h2>
  <div class="grade-picker" role="group" aria-labelledby="grade-question">
    <button
      class="plain"
      aria-label="All grades"
      aria-pressed={@chosen is none}
      on.click={@chosen = none}
    >
      <b>"All"</b>
      <small>{@lines.sum(line => Int(line.places)).with_noun("place", "places")}</small>
    </button>
    for grade in Grade.all if @lines.any(line => line.grade == grade) {
      places = @lines.sum(line => if line.grade == grade { Int(line.places) } else { 0 })
      <button
        class="plain"
        aria-label={grade.label}
        aria-pressed={@chosen == grade}
        on.click={@chosen = grade}
      >
        <b>{grade.short}</b>
        <small>{places.with_noun("place", "places")}</small>
      </button>
    }
  </div>
}
