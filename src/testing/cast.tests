// The people around one school, and what they do with its sheet.
import calls { Edit, ExportCall, Seen }
import server/scenarios { TestClient }
import ../../share/figures { Figures }
import ../../share/samples { at_two_steps }
import ../decisions { Reason }
import ../revisions
import ../school { Profile }
import ../school_year { OpenYear }
import ../schools
import ../sheet { Step }
import ../sheets { Intent, OpenSheet, Review }
import ./clients { invited, signed_in }
import ./planning { add_school, set_district_departures }

pub data Cast { planner: TestClient, principal: TestClient, principal_id: Text, school_id: Text }

// Ann is the principal of Oak, which goes from kindergarten to grade 2. Two pupils are expected to
// leave after kindergarten, and three after grade 1.
pub fn Cast.new() -> Cast {
  (planner, (ann, ann_id)) = (signed_in("admin"), invited("ann"))
  oak = add_school(planner, "Oak")
  planner.send(Server.schools.add_principal(oak, ann_id))
  set_district_departures(planner, at_two_steps(2, 3))
  Cast { planner, principal: ann, principal_id: ann_id, school_id: oak }
}

// Gives Ann another school, which has kindergarten and grade 1.
pub fn Cast.with_small_school(self, name: Str) -> Cast {
  profile = Profile { name, neighborhood: "Harbor", highest: :grade_1 }
  school_id = @planner.send(Server.schools.add(profile))
  @planner.send(Server.schools.add_principal(school_id, @principal_id))
  Cast { ..self, school_id }
}

// ## What the planner is sent

pub fn Cast.opened(self) -> OpenSheet { @planner.send(Server.sheets.open(@school_id)) }

pub fn Cast.sheet(self) -> Review { @opened().review }

// The sheet's history, with the oldest step first.
pub fn Cast.steps(self) -> List<Step> { @opened().history.reversed().map(past => past.step) }

pub fn Cast.times_returned(self) -> Int {
  opened = @opened()
  opened.history.count(past => past.step is :returned and past.closes == opened.years.closes)
}

pub fn Cast.open_year(self) -> OpenYear { @planner.send(Server.school_year.current()) }

pub fn Cast.closes(self) -> Int { @open_year().years.closes }

// ## The calls that an up-to-date screen would make, for a test to send later or as someone else

pub fn Cast.saving(self, figures: Figures, intent: Intent) -> ExportCall<Figures> {
  change = Edit.of(@sheet().figures, figures)
  Server.sheets.save(
    @school_id,
    change,
    intent,
    returns_shown: @times_returned(),
    closes_shown: @closes(),
  )
}

pub fn Cast.taking_back(self) -> ExportCall<()> {
  Server.decisions.take_back(Seen.of(@sheet()), closes_shown: @closes())
}

pub fn Cast.discarding(self) -> ExportCall<()> {
  Server.revisions.discard(Seen.of(@sheet()), @closes())
}

pub fn Cast.accepting(self) -> ExportCall<()> {
  Server.decisions.accept(Seen.of(@sheet()), closes_shown: @closes())
}

pub fn Cast.returning(self, reason: Reason = "Check Grade 2.") -> ExportCall<()> {
  Server.decisions.send_back(Seen.of(@sheet()), reason, closes_shown: @closes())
}

pub fn Cast.closing(self) -> ExportCall<()> {
  Server.school_year.close(Seen.of(@open_year().closing))
}

// ## The same calls, sent now by the principal or the planner

pub fn Cast.save_draft(self, figures: Figures) {
  _ = @principal.send(@saving(figures, :keep_draft))
}

pub fn Cast.hand_in(self, figures: Figures) { _ = @principal.send(@saving(figures, :hand_in)) }

pub fn Cast.take_back(self) { @principal.send(@taking_back()) }

pub fn Cast.discard(self) { @principal.send(@discarding()) }

pub fn Cast.accept(self) { @planner.send(@accepting()) }

pub fn Cast.send_back(self, reason: Reason = "Check Grade 2.") { @planner.send(@returning(reason)) }

pub fn Cast.close_year(self) { @planner.send(@closing()) }

pub fn Cast.publish(self, figures: Figures) {
  @hand_in(figures)
  @accept()
}
