// The planners' list of schools, where they add new ones.
import editing { Draft }
import fields
import icons { Icon }
import router
import extra/data_table { DataTable }
import widgets/dialog
import ../../src/school { Profile }
import ../../src/schools { ListedSchool }
import ./layout { Shell }
import ./neighborhoods
import ./profile_fields { ProfileFields }

data Row { school: ListedSchool, choice: Text }

Row is fields.Fields

view SchoolsScreen() at "/schools" in Shell {
  live listed = await Server.schools.list()
  live filter = neighborhoods.filter("choice", @listed.map(it => (it.name, it.neighborhood)))
  live rows = @listed.map(school => Row { school, choice: @filter.choice_for(school.neighborhood) })
  live columns = [
    data_table.column("school.name", "School", also_shows: ["school.neighborhood"]),
    @filter.column(@rows.map(row => row.choice)),
    data_table.column("school.grades", "Grades", sortable: false, searchable: false),
    data_table.column("school.principals", "Principals"),
  ]
  live table = data_table.table(
    @rows,
    row => row.school.id,
    @columns,
    @filter.query,
    default_sort: "school.name",
    on.query: @filter.keep(value),
  )
  var is_adding = false

  <title>"Schools"</title>
  <header>
    <hgroup>
      <h1>"Schools"</h1><p>"The schools in the lottery, and who fills in their sheets."</p>
    </hgroup>
    <button class="primary" on.click={@is_adding = true}>
      <Icon name={icons.plus}/>"Add a school"
    </button>
  </header>
  <DataTable table={@table} label="Schools" empty="There are no schools yet. Add the first one.">
    view cell(row, field) {
      school = row.school
      match field {
        "school.name" => <a class="row-link" href="/schools/{school.id}">{school.name}</a>
        "choice" => "{school.neighborhood}"
        "school.principals" if not school.is_in_lottery => <span class="badge">
          "Out of the lottery"
        </span>
        "school.principals" if school.principals.is_empty() => <span class="status warning">
          "Nobody yet"
        </span>
        else => "{@table.cell_text(row, field)}"
      }
    }
  </DataTable>
  if @is_adding { <NewSchoolDialog on.close={@is_adding = false}/> }
}

view NewSchoolDialog(on.close) {
  var draft = Draft<Profile>.blank()

  <dialog.AlertDialog aria-label="New school" on.close={on.close()}>
    <h2>"New school"</h2>
    <form
      edits={edit @draft}
      key={1}
      on.submit={
        id = await Server.schools.add(form)
        router.push("/schools/{id}")
      }
    >
      <ProfileFields profile={edit @draft}/>
      <footer>
        <button type="button" on.click={on.close()}>"Cancel"</button>
        <button class="primary">"Add"</button>
      </footer>
    </form>
  </dialog.AlertDialog>
}
