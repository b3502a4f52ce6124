// A field for each step that a year group takes from one grade to the next.
import editing { Draft }
import ../../share/departures { DepartureRows }
import ../../share/grades { Grade }

pub view DepartureFields(
  edit rows: Draft<DepartureRows>,
  saved: DepartureRows,
  lowest: Grade,
  highest: Grade,
) {
  <div class="departure-fields">
    for i in Int(lowest)..Int(highest) {
      (from, to) = (Grade.all[i], Grade.all[i + 1])
      <div>
        <label>
          "{from.short} → {to.short}"
          <input
            aria-label="Departures after {from.label}"
            inputmode="numeric"
            required
            value={edit @rows[i].leaving}
          />
        </label>

        // The form asks about another planner's number, but not if that's the one it began with.
        if @rows[i].leaving.value() != saved[i].leaving {
          <small class="muted">"Saved: {saved[i].leaving}"</small>
        }
      </div>
    }
  </div>
}
