// The planners' list of schools, where they add new ones.
import editing { Draft }
import icons { Icon }
import router
import extra/data_table { DataTable }
import widgets/dialog
import ../../src/school { Profile }
import ../../src/schools
import ./layout { Shell }
import ./profile_fields { ProfileFields }

view SchoolsScreen() at "/schools" in Shell {
  live listed = await Server.schools.list()
  live columns = [
    data_table.column("name", "School"),
    data_table.column("neighborhood", "Neighborhood", filter: true),
    data_table.column("grades", "Grades", sortable: false, searchable: false),
    data_table.column("principals", "Principals"),
  ]
  live table = data_table.table(@listed, school => school.id, @columns, default_sort: "name")
  var is_adding = false

  <title>"Schools"</title>
  <header>
    <hgroup>
      <h1>"Schools"</h1><p>"The schools in the lottery, and who fills in their sheets."</p>
    </hgroup>
    <button class="primary" on.click={@is_adding = true}>
      <Icon name={icons.plus}/>"Add a school"
    </button>
  </header>
  <DataTable table={@table} label="Schools" empty="There are no schools yet. Add the first one.">
    view cell(school, field) {
      match field {
        "name" => <a class="row-link" href="/schools/{school.id}">{school.name}</a>
        "principals" if not school.is_in_lottery => <span class="badge">"Out of the lottery"</span>
        "principals" if school.principals.is_empty() => <span class="status warning">
          "Nobody yet"
        </span>
        else => "{@table.cell_text(school, field)}"
      }
    }
  </DataTable>
  if @is_adding { <NewSchoolDialog on.close={@is_adding = false}/> }
}

view NewSchoolDialog(on.close) {
  var draft = Draft<Profile>.blank()

  <dialog.AlertDialog aria-label="New school" on.close={on.close()}>
    <h2>"New school"</h2>
    <form
      edits={edit @draft}
      key={1}
      on.submit={
        id = await Server.schools.add(form)
        router.push("/schools/{id}")
      }
    >
      <ProfileFields profile={edit @draft}/>
      <footer>
        <button type="button" on.click={on.close()}>"Cancel"</button>
        <button class="primary">"Add"</button>
      </footer>
    </form>
  </dialog.AlertDialog>
}
