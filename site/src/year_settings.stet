// Where a planner names the open year, and closes it.
import calls { Seen }
import editing { Draft }
import widgets/dialog
import widgets/toasts
import ../../share/years { Years, year_text }
import ../../src/school_year { Closing, OpenYear }
import ./layout { Field, Setting }

pub view YearSettings(current: OpenYear) {
  <Setting
    title="School year"
    purpose="The year that the open lottery's places are for. Its name can be corrected until the first close."
  >
    if current.years.open() is some(year) {
      <p class="year">"The open year is " <b>{year_text(year)}</b> "."</p>
    }
    if current.years.closes == 0 { <NameForm years={current.years}/> }
  </Setting>
  <Setting
    title="Closing the year"
    purpose="This keeps what visitors see as a record, and opens the next year. Each sheet starts again from its accepted figures, with every year group moved up."
  >
    if current.obstacle is some(reason) { <p class="muted obstacle">{reason}</p> }
    <div>
      <button disabled={current.obstacle is not none} on.click={await close_year(current.closing)}>
        "Close the year"
      </button>
    </div>
  </Setting>
}

view NameForm(years: Years) {
  var draft = Draft.of(years.first)

  <form
    edits={edit @draft}
    key={1}
    on.submit={
      await Server.school_year.set_name(form)
      toasts.show("The year is named.", kind: :success)
    }
  >
    <Field
      label="First calendar year"
      class="count"
      inputmode="numeric"
      required
      value={edit @draft}
    />
    <div><button>"Name the year"</button></div>
  </form>
}

fn close_year(asked: Closing) {
  year = asked.year else return
  detail = "{asked.awaited.with_noun("school has", "schools have")} no accepted places. "
    + "{asked.dropped.with_noun("school has", "schools have")} a saved draft, revision or returned sheet that will be dropped. "
    + no_room_warning(asked)
    + "That only counts schools in the lottery, and any others start blank. This can't be undone."
  if not await dialog.confirm(
    "Close {year_text(year)}?",
    detail: detail,
    accept: "Close and open {year_text(year + 1)}",
    is_destructive: true,
  ) {
    return
  }

  // allow(unchecked-edit): `asked` is what the question said, however the screen has changed since.
  await Server.school_year.close(Seen.of(asked))
  toasts.show("{year_text(year)} is closed.", kind: :success)
}

fn no_room_warning(asked: Closing) -> Text {
  if asked.outdated_places == 0 { return "" }
  places = asked.outdated_places.with_noun("public place", "public places")
  "There's no room for {places} at {asked.outdated_schools.with_noun("school", "schools")}. "
}
