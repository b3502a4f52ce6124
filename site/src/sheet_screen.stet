// One school's sheet, for its principals and for planners.
import icons { Icon }
import ../../share/grades
import ../../share/years { year_text }
import ../../src/sheets { OpenSheet }
import ./layout { Shell }
import ./sheet_decisions { Decisions }
import ./sheet_editor { SheetEditor }
import ./sheet_figures { SavedFigures }
import ./sheet_story { History, Standing }
import ./status_badge { StatusBadge }

view SheetScreen(id: Text) at "/sheets/{id}" in Shell {
  live sheet = await Server.sheets.open(id)
  var closes_at_first = @sheet.years.closes

  <title>{@sheet.profile.name}</title>
  if @sheet.years.closes != @closes_at_first {
    <div class="alert warning" role="status">
      <p>"The year has closed, and this is the new year's sheet."</p>
    </div>
  }

  // Nothing that was begun in a closed year, such as typing or a return, goes on into the next.
  <YearsSheet key={@sheet.years.closes} sheet={@sheet}/>
}

view YearsSheet(sheet: OpenSheet) {
  live may_revise = sheet.may_edit and sheet.status is :accepted

  // The sheet stays accepted until a change to it is saved.
  var is_revising = false

  <header>
    <Heading sheet={sheet}/>
    <Decisions sheet={sheet}/>
    if @may_revise and not @is_revising {
      <button on.click={@is_revising = true}><Icon name={icons.pencil}/>"Revise"</button>
    }
  </header>
  <Standing sheet={sheet}/>
  if (sheet.may_edit and sheet.status.is_with_school()) or (@may_revise and @is_revising) {
    <SheetEditor sheet={sheet} on.close={@is_revising = false}/>
  } else {
    <SavedFigures sheet={sheet}/>
  }
  if not sheet.history.is_empty() { <History steps={sheet.history} years={sheet.years}/> }
}

view Heading(sheet: OpenSheet) {
  live profile = sheet.profile

  <hgroup>
    <h1>{@profile.name}</h1>
    <p class="row">
      <StatusBadge status={sheet.status}/>
      if sheet.years.open() is some(year) { <span class="year">{year_text(year)}</span> }
      <span>"Grades {grades.range_text(@profile.lowest, @profile.highest)}"</span>
      if not sheet.may_edit {
        <a href="/schools/{sheet.review.school_id}">"School settings"</a>
      }
    </p>
  </hgroup>
}
