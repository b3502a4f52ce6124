// Where a sheet stands, and how it got there.
import locale
import ../../share/years { Years, year_text }
import ../../src/sheet { Step }
import ../../src/sheets { OpenSheet, PastStep }

pub view Standing(sheet: OpenSheet) {
  live review = sheet.review

  // This isn't the last step if a revision has been discarded since.
  live acceptance = sheet.history.first_where(past => past.step is :accepted)

  if sheet.history.first() is some(last) {
    match sheet.status {
      :returned => <div class="alert warning">
        <p><b>"{last.by} returned this sheet. "</b><span class="note">{last.note}</span></p>
      </div>
      :handed_in => <div class="alert primary">
        <p>
          "{last.by} handed this in on {locale.moment_date(last.at)}. It can't be changed while it's with the planner."
          if not sheet.may_edit and not sheet.may_accept { " Another planner has to accept it." }
        </p>
      </div>
      :accepted => if @acceptance is some(acceptance) {
        <div class="alert success">
          <p>
            "{acceptance.by} accepted these places on {locale.moment_date(acceptance.at)}, and visitors can see them."
          </p>
        </div>
      }
      :revising => <div class="alert">
        <p>"Visitors keep seeing the last accepted places until this revision is accepted."</p>
      </div>
      :not_started | :draft => {}
    }
  }

  // Only a close puts figures on a sheet that nobody has saved.
  if sheet.status is :not_started
      and @review.figures.entries.any(it => it.enrolled is not none or it.capacity is not none) {
    <div class="alert estimates">
      <p>"These figures are estimates from last year. Check them against the roll."</p>
    </div>
  }

  // Such a sheet was within its limits when it was handed in.
  if not sheet.status.is_with_school()
      and @review.figures.fault(@review.departures) is some(fault) {
    <div class="alert danger">
      <p>
        "The expected departures have changed, and this sheet has to be revised. {fault.text()}"
      </p>
    </div>
  }
}

pub view History(steps: [PastStep], years: Years) {
  <section class="stack">
    <h2>"History"</h2>
    <ol class="list history">
      for i, past in steps key i {
        year = years.first.map(first => year_text(first + past.closes)) else "the year"
        <li class.year-end={past.step is :year_closed}>
          <div>
            <span class="step">
              "{past.by} {describe(past.step, past.places.with_noun("place", "places"), year)}"
            </span>
            if not past.note.is_blank() { <small class="note">{past.note}</small> }
          </div>
          <small class="muted">{locale.date_time(past.at)}</small>
        </li>
      }
    </ol>
  </section>
}

table describe(step: Step, places: Str, year: Str) -> Text {
  :handed_in          | _ | _ => "handed in {places}"
  :taken_back         | _ | _ => "took the sheet back"
  :returned           | _ | _ => "returned the sheet"
  :accepted           | _ | _ => "accepted {places}"
  :revision_begun     | _ | _ => "began a revision"
  :revision_discarded | _ | _ => "discarded the revision"
  :year_closed        | _ | _ => "closed {year}"
}
