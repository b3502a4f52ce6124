// The people around one school, and what they do with its sheet.
import calls { Edit, ExportCall, Seen }
import test_tabs { BrowserTab }
import server/scenarios { TestClient }
import ../../share/figures { Figures }
import ../../share/samples { in_short }
import ../decisions { Reason }
import ../revisions
import ../school { Profile }
import ../school_year { OpenYear }
import ../schools
import ../sheet { Step }
import ../sheets { Intent, OpenSheet, Review }
import ./clients { invited }

pub data Cast { planner: TestClient, principal: TestClient, principal_id: Text, school_id: Text }

// Adds a school, and gives it a principal whom `invited` has returned.
pub fn Cast.new(planner: TestClient, invitee: (TestClient, Text), profile: Profile) -> Cast {
  (principal, principal_id) = invitee
  school_id = planner.send(Server.schools.add(profile))
  planner.send(Server.schools.add_principal(school_id, principal_id))
  Cast { planner, principal, principal_id, school_id }
}

// Gives the same principal another school.
pub fn Cast.with_school(self, profile: Profile) -> Cast {
  Cast(@planner, (@principal, @principal_id), profile)
}

// A small school has kindergarten and grade 1.
pub fn Cast.with_small_school(self, name: Str, neighborhood: Str = "Harbor") -> Cast {
  @with_school(Profile { name, neighborhood, highest: :grade_1 })
}

// Invites another principal to this school.
pub fn Cast.add_principal(self, name: Str) -> TestClient {
  (principal, id) = invited(name)
  @planner.send(Server.schools.add_principal(@school_id, id))
  principal
}

// ## How things stand

pub fn Cast.opened(self) -> OpenSheet { @planner.send(Server.sheets.open(@school_id)) }

pub fn Cast.sheet(self) -> Review { @opened().review }

// The sheet's history, with the oldest step first.
pub fn Cast.steps(self) -> List<Step> { @opened().history.reversed().map(past => past.step) }

pub fn Cast.times_returned(self) -> Int {
  opened = @opened()
  opened.history.count(past => past.step is :returned and past.closes == opened.years.closes)
}

pub fn Cast.open_year(self) -> OpenYear { @planner.send(Server.school_year.current()) }

pub fn Cast.closes(self) -> Int { @open_year().years.closes }

pub fn Cast.sheet_tab(self, person: TestClient) -> BrowserTab {
  person.open_tab("/sheets/{@school_id}")
}

// `figures` is written as by `in_short`.
pub fn Cast.expect_not_started(self, figures: Str) {
  opened = @principal.send(Server.sheets.open(@school_id))
  expect opened.status is :not_started and opened.published is none
  expect in_short(opened.review.figures) == figures and opened.review.figures.note == ""
}

// ## The calls that an up-to-date screen would make, for a test to send later or as someone else

pub fn Cast.saving(self, figures: Figures, intent: Intent) -> ExportCall<Figures> {
  change = Edit.of(@sheet().figures, figures)
  Server.sheets.save(
    @school_id,
    change,
    intent,
    returns_shown: @times_returned(),
    closes_shown: @closes(),
  )
}

pub fn Cast.taking_back(self) -> ExportCall<()> {
  Server.decisions.take_back(Seen.of(@sheet()), closes_shown: @closes())
}

pub fn Cast.discarding(self) -> ExportCall<()> {
  Server.revisions.discard(Seen.of(@sheet()), @closes())
}

pub fn Cast.accepting(self) -> ExportCall<()> {
  Server.decisions.accept(Seen.of(@sheet()), closes_shown: @closes())
}

pub fn Cast.returning(self, reason: Reason = "Check Grade 2.") -> ExportCall<()> {
  Server.decisions.send_back(Seen.of(@sheet()), reason, closes_shown: @closes())
}

pub fn Cast.closing(self) -> ExportCall<()> {
  Server.school_year.close(Seen.of(@open_year().closing))
}

// ## The same calls, sent now by the principal or the planner

pub fn Cast.save_draft(self, figures: Figures) {
  _ = @principal.send(@saving(figures, :keep_draft))
}

pub fn Cast.hand_in(self, figures: Figures) { _ = @principal.send(@saving(figures, :hand_in)) }

pub fn Cast.take_back(self) { @principal.send(@taking_back()) }

pub fn Cast.discard(self) { @principal.send(@discarding()) }

pub fn Cast.accept(self) { @planner.send(@accepting()) }

pub fn Cast.send_back(self, reason: Reason = "Check Grade 2.") { @planner.send(@returning(reason)) }

pub fn Cast.close_year(self) { @planner.send(@closing()) }

pub fn Cast.publish(self, figures: Figures) {
  @hand_in(figures)
  @accept()
}

// Has someone send each decision about the sheet and the year, whatever the replies.
pub fn Cast.try_deciding(self, person: TestClient, seen: Seen<Review>) {
  _ = person.post_call(Server.decisions.accept(seen))
  _ = person.post_call(Server.decisions.send_back(seen, "No."))
  _ = person.post_call(Server.revisions.discard(seen, 0))
  _ = person.post_call(Server.decisions.take_back(seen))
  _ = person.post_call(Server.school_year.set_name(Edit.of(none, some(2027))))
  _ = person.post_call(@closing())
}
