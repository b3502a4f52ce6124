// A sheet's figures and all that's worked out from them, whether they're being edited or only read.
import ../../share/figures { Figure, Figures }
import ../../share/verdict
import ../../share/years { year_text }
import ../../src/sheets { OpenSheet }
import ./grade_table { GradeTable, count_text }
import ./last_accepted { LastAccepted }
import ./moving_up { MovingUp }

// `figures` may be the sheet's own, or those that are being typed. `children` go above the table.
pub view SheetFigures(
  sheet: OpenSheet,
  figures: Figures,
  figure: view(Int, Figure),
  children: view(),
) {
  live forecast = figures.forecast(sheet.review.departures)
  live totals = @forecast.map(it => verdict.totals(it))
  live outdated =
    verdict.outdated_places(sheet.published else [], sheet.accepted_forecast, @forecast)

  <dl class="stats">
    <div><dt>"Places proposed"</dt><dd>{count_text(figures.total_places())}</dd></div>
    <div><dt>"Could offer more"</dt><dd>{count_text(@totals?.could_add)}</dd></div>
    <div>
      <dt>"Over the limit"</dt>
      <dd class.danger={(@totals?.too_many else 0) > 0}>{count_text(@totals?.too_many)}</dd>
    </div>
    <div>
      <dt>"Visitors see"</dt>
      <dd>{count_text(sheet.published.map(lines => lines.sum(it => Int(it.places))))}</dd>
      if @outdated > 0 { <dd class="danger">"No room for {@outdated} of them"</dd> }
    </div>
  </dl>
  <section class="stack">
    <header class="row">
      <hgroup>
        <h2>"Grade by grade"</h2>
        <p class="muted">
          if sheet.years.open() is some(year) {
            "“Enrolled” means the pupils expected in that grade in {year_text(year)}, before any new ones."
          } else {
            "A grade's enrollment is the year group that its new pupils would join."
          }
        </p>
      </hgroup>
      children()
    </header>
    <GradeTable figures={figures} forecast={@forecast} published={sheet.published} figure={figure}/>
    if @forecast is none {
      <p class="muted">
        "The limits appear once every grade has an enrollment and a room capacity."
      </p>
    }
  </section>
  if not sheet.last_accepted.is_empty() { <LastAccepted entries={sheet.last_accepted}/> }
  if @forecast is some(forecast) { <MovingUp forecast={forecast}/> }
}

pub view SavedFigures(sheet: OpenSheet) {
  live figures = sheet.review.figures

  if not @figures.note.is_blank() {
    <blockquote>
      <small class="muted">"The school's note"</small><p class="note">{@figures.note}</p>
    </blockquote>
  }
  <SheetFigures sheet={sheet} figures={@figures}>
    view figure(position, which) {
      entry = @figures.entries.get(position) else return
      <span class="figure">{count_text(entry.get(which))}</span>
    }
  </SheetFigures>
}
