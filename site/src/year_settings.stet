// Where a planner names the open year.
import editing { Draft }
import widgets/toasts
import ../../share/years { Years, year_text }
import ../../src/school_year
import ./layout { Field, Setting }

pub view YearSettings(years: Years) {
  <Setting
    title="School year"
    purpose="The year that the open lottery's places are for. Its name can be corrected until the first close."
  >
    if years.open() is some(year) {
      <p class="year">"The open year is " <b>{year_text(year)}</b> "."</p>
    }
    <NameForm years={years}/>
  </Setting>
}

view NameForm(years: Years) {
  var draft = Draft.of(years.first)

  <form
    edits={edit @draft}
    key={1}
    on.submit={
      await Server.school_year.set_name(form)
      toasts.show("The year is named.", kind: :success)
    }
  >
    <Field
      label="First calendar year"
      class="count"
      inputmode="numeric"
      required
      value={edit @draft}
    />
    <div><button>"Name the year"</button></div>
  </form>
}
