// A field for each step that a year group takes from one grade to the next.
import editing { Draft }
import ../../share/forecast { Count }
import ../../share/grades { Grade }

pub view DepartureFields(edit by_grade: Draft<List<Count>>, lowest: Grade, highest: Grade) {
  <div class="departure-fields">
    for i in Int(lowest)..Int(highest) {
      (from, to) = (Grade.all[i], Grade.all[i + 1])
      <div>
        <label>
          "{from.short} → {to.short}"
          <input
            aria-label="Departures after {from.label}"
            inputmode="numeric"
            required
            value={edit @by_grade[i]}
          />
        </label>
      </div>
    }
  </div>
}
