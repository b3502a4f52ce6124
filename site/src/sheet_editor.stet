// The form in which a principal fills in a sheet. The limits follow what's typed.
import calls { Edit }
import drafts
import editing { Draft }
import form_state
import icons { Icon }
import widgets/toasts
import ../../share/figures { Entry, Figures }
import ../../share/forecast { Count }
import ../../src/sheets { Intent, OpenSheet }
import ./discarding
import ./sheet_figures { SheetFigures }

pub view SheetEditor(sheet: OpenSheet, on.close) {
  var draft = Draft.of(sheet.review.figures)
  live id = sheet.review.school_id
  live closes = sheet.years.closes
  live typed = Figures { entries: @draft.entries.filter_map(entry => typed_entry(entry)) }
  live forecast = @typed.forecast(sheet.review.departures)

  // A draft holds on to a row that has been typed in, even once the school has lost that grade.
  task drop_lost_grades {
    restart on sheet.review.figures

    grades = sheet.review.figures.grades()
    @draft.entries.retain(entry => entry.grade.value() is some(grade) and grades.has(grade))
  }

  fn offer_the_most() {
    known = copy (@forecast else return)
    for group in 0..known.lines.size { @draft.entries[group].places.set(known.limit(group)) }
  }

  fn save(change: Edit<Figures>, intent: Intent) {
    returns_shown = sheet.history.count(past => past.step is :returned and past.closes == @closes)
    await Server.sheets.save(
      @id,
      change,
      intent,
      returns_shown: returns_shown,
      closes_shown: @closes,
    )
    toasts.show(
      if intent is :hand_in { "The sheet is handed in." } else { "The draft is saved." },
      kind: :success,
    )
    await on.close()
  }

  <form
    id="sheet"
    class="sheet"
    data-validate-on-blur=""
    edits={edit @draft}
    key={"{@id} {@closes}"}
    on.submit={await save(form)}
  >
    <SheetFigures sheet={sheet} figures={@typed}>
      view figure(i, which) {
        grade = @typed.entries.get(i)?.grade else return
        match which {
          :enrolled => <CountField
            label="{grade.label} enrolled"
            count={edit @draft.entries[i].enrolled}
          />
          :capacity => <CountField
            label="{grade.label} room capacity"
            count={edit @draft.entries[i].capacity}
          />
          :places => <CountField
            label="{grade.label} new places"
            count={edit @draft.entries[i].places}
          />
        }
      }
      <button type="button" class="end" disabled={@forecast is none} on.click={offer_the_most()}>
        <Icon name={icons.chevrons_up}/>
        "Offer the most in every grade"
      </button>
    </SheetFigures>
    <label>
      "Note for the planner"
      <textarea
        value={edit @draft.note}
        placeholder="Anything that explains these figures (optional)"
      ></textarea>
    </label>
    // Each year keeps its own typing. The first's has the name that earlier builds gave it.
    <drafts.Autosave name={if @closes == 0 { "sheet" } else { "sheet {@closes}" }}/>
    <footer class="sheet-buttons">
      <span class="muted" role="status">
        if form_state.is_dirty("sheet") { "You have unsaved changes." }
      </span>
      if sheet.review.stage is :accepted {
        <button
          type="button"
          class="ghost"
          on.click={
            form.reset()
            on.close()
          }
        >
          "Cancel"
        </button>
      }
      if sheet.status is :revising {
        <button
          type="button"
          class="ghost"
          on.click={
            shown = Figures { ..@typed, note: @draft.note.value() else "" }
            if await discarding.ask_to_discard(sheet, shown) {
              form.reset()
              await on.close()
            }
          }
        >
          "Discard revision"
        </button>
      }
      // Enter presses the first of these, so that it never hands a sheet in by accident.
      <button name="intent" value="keep_draft">"Save draft"</button>
      <button name="intent" value="hand_in" class="primary">"Hand in"</button>
    </footer>
  </form>
}

// A field whose text isn't a count is taken as blank.
fn typed_entry(entry: Draft<Entry>) -> Entry? {
  Entry {
    grade: try entry.grade.value(),
    enrolled: entry.enrolled.value(),
    capacity: entry.capacity.value(),
    places: entry.places.value(),
  }
}

view CountField(label: Str, edit count: Draft<Count?>) {
  <input
    class="count"
    aria-label={label}
    inputmode="numeric"
    autocomplete="off"
    value={edit @count}
  />
}
