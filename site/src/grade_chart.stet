// A column for each grade, with the places that are proposed and those that could be added.
import ../../src/overview { GradeTotal }

pub view GradeChart(totals: [GradeTotal]) {
  live tallest = max(1, totals.map(total => total.proposed + total.could_add).max() else 0)

  <section class="stack">
    <header class="row">
      <hgroup>
        <h2>"Places by grade"</h2>
        <p class="muted">"From the sheets as they stand, including drafts."</p>
      </hgroup>
      <ul class="legend end" aria-hidden="true">
        <li class="new">"Proposed"</li>
        <li class="unused">"Could offer more"</li>
      </ul>
    </header>
    <ol class="grade-chart">
      for total in totals {
        <li
          role="img"
          aria-label="{total.grade.label}: {total.proposed} proposed, and could offer {total.could_add} more"
        >
          <div class="column">
            if total.could_add > 0 {
              <small class="muted">"+{total.could_add.with_commas()}"</small>
            }
            <i class="unused" style.height="{100 * total.could_add / @tallest}%"></i>
            <i class="new" style.height="{100 * total.proposed / @tallest}%"></i>
          </div>
          <b>{total.proposed.with_commas()}</b>
          <small class="muted wide-only">{total.grade.label}</small>
          <small class="muted narrow-only">{total.grade.short}</small>
        </li>
      }
    </ol>
  </section>
}
