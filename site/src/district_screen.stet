// Where a planner sets what applies to every school.
import calls
import editing { Draft }
import widgets/toasts
import ../../src/district
import ../../src/school_year
import ./departure_fields { DepartureFields }
import ./layout { Field, Setting, Shell }
import ./others_edits
import ./year_settings { YearSettings }

view DistrictScreen() at "/district" in Shell {
  live saved = await Server.district.settings()
  live open_year = await Server.school_year.current()
  live closes = @open_year.years.closes
  var draft = Draft.of(@saved)

  <title>"District"</title>
  <header>
    <hgroup><h1>"District"</h1><p>"What every school's sheet is checked against."</p></hgroup>
  </header>
  <form
    class="settings"
    edits={edit @draft}
    key={@closes}
    on.submit={
      await Server.district.save(form, closes_shown: @closes)
      toasts.show("The district's settings are saved.", kind: :success)
    }
  >
    <Setting
      title="Expected departures"
      purpose="How many pupils leave a school's year group as it moves up. A change applies to every sheet at once, unless its school has its own numbers. Accepted places stay as they are."
    >
      <DepartureFields
        rows={edit @draft.departures}
        saved={@saved.departures}
        lowest={:pre_k}
        highest={:grade_12}
      />
    </Setting>
    <Setting
      title="Due date"
      purpose="Principals see it beside their sheets. A late sheet can still be handed in."
    >
      <Field label="Sheets are due on" type="date" value={edit @draft.due}/>
      <div>
        <button class="primary" on.click={others_edits.take_in_for_district(form)}>"Save"</button>
      </div>
    </Setting>
  </form>
  <YearSettings current={@open_year}/>
}
