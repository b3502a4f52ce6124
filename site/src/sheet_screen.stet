// One school's sheet, for its principals and for planners.
import ../../share/grades
import ../../src/sheets
import ./layout { Shell }
import ./sheet_editor { SheetEditor }
import ./sheet_figures { SavedFigures }

view SheetScreen(id: Text) at "/sheets/{id}" in Shell {
  live sheet = await Server.sheets.open(id)
  live stage = @sheet.review.stage
  var is_revising = false
  live is_editing =
    @sheet.may_edit and (@stage is :draft | :returned or (@stage is :accepted and @is_revising))

  <title>{@sheet.profile.name}</title>
  <header>
    <hgroup>
      <h1>{@sheet.profile.name}</h1>
      <p>"Grades {grades.range_text(@sheet.profile.lowest, @sheet.profile.highest)}"</p>
    </hgroup>
    if @sheet.may_edit and @stage is :accepted and not @is_revising {
      <button on.click={@is_revising = true}>"Revise"</button>
    }
  </header>
  if @is_editing {
    <SheetEditor sheet={@sheet} on.close={@is_revising = false}/>
  } else {
    <SavedFigures sheet={@sheet}/>
  }
}
