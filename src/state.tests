// These tests break each rule in `State.rules` on purpose. The mutations never do, so nothing else
// would notice if a rule were weakened or removed.
import server/private_rows
import ./school { Profile }
import ./sheet { Stage }
import ./sheets { proposing }
import ../share/figures { Figures }

// Pat is a planner, and everyone else is a principal.
fn is_allowed(user_id: Str, before: State, make_edit: fn(edit State)) -> Bool {
  role = if user_id == "pat" { Role.planner } else { Role.principal }
  var after = copy before, tx = saved_state.fake_tx(user_id, Moment.epoch(), role.rank())
  make_edit(edit after)
  saved_state.run_rules(before, after, edit tx)
  tx.broken_rule is none
}

fn oak() -> School {
  profile = Profile { name: "Oak", neighborhood: "", highest: :grade_2 }
  School { profile, principal_ids: ["ann"] }
}

fn put_sheet(edit db: State, stage: Stage, figures: Figures) {
  db.put_sheet("oak", Sheet { figures, stage, handed_in_by: "ann" })
}

fn publish(edit db: State, figures: Figures) {
  db.offers.put("oak", Offer { places: figures.places(), accepted_at: Moment.epoch() })
}

fn accept(edit db: State, published: Figures = proposing(1, 1, 1)) {
  sheet = db.sheet(private_rows.read_as("oak"))
  db.put_sheet("oak", Sheet { ..sheet, stage: :accepted })
  publish(edit db, published)
}

// Ann is Oak's principal, and proposes one place in each grade. With no departures, the limits are
// 10, 5 and 2.
fn at_stage(stage: Stage) -> State {
  var db = State {}
  db.schools.put("oak", oak())
  put_sheet(edit db, stage, proposing(1, 1, 1))
  db
}

fn may_move(user_id: Str, from: Stage, to: Stage, figures: Figures = proposing(1, 1, 1)) -> Bool {
  is_allowed(user_id, at_stage(from), db => put_sheet(edit db, to, figures))
}

test "only a planner can set someone else's name" {
  expect is_allowed(each("ann", "pat"), State {}, db => db.names.put("ann", "Ann"))
  expect not is_allowed("bo", State {}, db => db.names.put("ann", "Ann"))
}

test "only a planner changes a school" {
  expect is_allowed("pat", State {}, db => db.schools.put("oak", oak()))
  expect not is_allowed("ann", State {}, db => db.schools.put("oak", oak()))
}

test "a school is never deleted" {
  var before = State {}
  before.schools.put("oak", oak())
  expect not is_allowed("pat", before, db => db.schools.remove("oak"))
}

fn set_profile(edit db: State, profile: Profile) {
  db.schools.put("oak", School { ..oak(), profile })
}

test "grades don't change under a sheet that's handed in or accepted" {
  (with_school, checked) =
    (at_stage(each(:draft, :returned)), at_stage(each(:handed_in, :accepted)))
  profile = oak().profile
  regraded = each(Profile { ..profile, lowest: :pre_k }, Profile { ..profile, highest: :grade_1 })
  expect is_allowed("pat", with_school, db => set_profile(edit db, regraded))
  expect not is_allowed("pat", checked, db => set_profile(edit db, regraded))
  expect is_allowed("pat", checked, db => set_profile(edit db, Profile { ..profile, name: "Elm" }))
}

test "only a planner changes the district's settings" {
  expect is_allowed("pat", State {}, db => { db.district.departures.by_grade[0] = 5 })
  expect not is_allowed("ann", State {}, db => { db.district.departures.by_grade[0] = 5 })
}

test "only a school's principals edit its sheet" {
  expect may_move("ann", :draft, :draft, proposing(2, 2, 2))
  expect not may_move(each("bo", "pat", ""), :draft, :draft, proposing(2, 2, 2))
  expect not may_move(each("bo", "pat"), :draft, :handed_in)
  expect not is_allowed(each("bo", "pat"), at_stage(:draft), db => db.sheets.remove("oak"))
}

test "figures don't change while they're with the planner" {
  expect not may_move("ann", :handed_in, each(:handed_in, :draft), proposing(2, 2, 2))
}

fn take_out(edit db: State) {
  db.schools.put("oak", School { ..oak(), is_in_lottery: false })
}

test "a sheet is frozen while its school is out of the lottery" {
  var draft = at_stage(:draft), handed_in = at_stage(:handed_in)
  expect is_allowed("pat", handed_in, db => take_out(edit db))
  take_out(edit draft)
  take_out(edit handed_in)
  expect not is_allowed("ann", draft, db => put_sheet(edit db, :draft, proposing(2, 2, 2)))
  expect not is_allowed("pat", handed_in, db => accept(edit db))
}

test "no sheet passes with a blank or too many places" {
  expect may_move("ann", :draft, :handed_in, proposing(10, 5, 2))
  expect not may_move("ann", :draft, :handed_in, proposing(11, 5, 2))
  expect not may_move("ann", :draft, :handed_in, Figures {})
  expect not may_move("ann", :draft, :handed_in, Figures {}.for_grades(oak().grades()))
}

test "only a planner decides, and never accepts their own sheet" {
  expect is_allowed("pat", at_stage(:handed_in), db => accept(edit db))
  expect not is_allowed(each("ann", "bo"), at_stage(:handed_in), db => accept(edit db))
  expect not is_allowed("pat", at_stage(each(:draft, :returned)), db => accept(edit db))
  expect may_move("pat", each(:handed_in, :accepted), :returned)
  expect not may_move("ann", :handed_in, :returned)
  expect not may_move("pat", :handed_in, :draft)

  var pats_own = at_stage(:draft)
  pats_own.put_sheet("oak", Sheet {
    figures: proposing(1, 1, 1),
    stage: :handed_in,
    handed_in_by: "pat",
  })

  expect not is_allowed("pat", pats_own, db => accept(edit db))
}

test "visitors see the places that were last accepted" {
  expect not may_move("pat", :handed_in, :accepted)
  expect not is_allowed(
    "pat",
    at_stage(:handed_in),
    db => accept(edit db, published: proposing(2, 1, 1)),
  )
  expect not is_allowed(
    each("ann", "pat"),
    at_stage(:draft),
    db => publish(edit db, proposing(1, 1, 1)),
  )

  var accepted = at_stage(:handed_in)
  accept(edit accepted)
  expect is_allowed("ann", accepted, db => put_sheet(edit db, :draft, proposing(2, 2, 2)))
  expect not is_allowed("ann", accepted, db => put_sheet(edit db, :accepted, proposing(2, 2, 2)))
  expect not is_allowed(each("ann", "pat"), accepted, db => db.offers.remove("oak"))
}

test "a sheet's history is never rewritten" {
  var before = State {}
  event = Event { step: :returned, by_id: "pat", at: Moment.epoch(), places: 3, note: "" }
  before.history.put(("oak", "1"), Private("oak", event))
  expect not is_allowed("pat", before, db => db.history.remove(("oak", "1")))
}
