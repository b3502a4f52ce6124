// A field for each step that a year group takes from one grade to the next.
import editing { Draft }
import ../../share/departures { DepartureRows }
import ../../share/grades { Grade }

pub view DepartureFields(edit rows: Draft<DepartureRows>, lowest: Grade, highest: Grade) {
  <div class="departure-fields">
    for i in Int(lowest)..Int(highest) {
      (from, to) = (Grade.all[i], Grade.all[i + 1])
      <div>
        <label>
          "{from.short} → {to.short}"
          <input
            aria-label="Departures after {from.label}"
            inputmode="numeric"
            required
            value={edit @rows[i].leaving}
          />
        </label>
      </div>
    }
  </div>
}
