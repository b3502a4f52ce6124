// These tests break each rule in `State.rules` on purpose. The mutations never do, so nothing else
// would notice if a rule were weakened or removed. Each names the rule that it expects to break,
// since a bad change often breaks a second one, which would hide the loss of the first.
import server/private_rows
import ../share/samples { proposing }
import ./school { Profile }
import ./sheet { Stage }
import ../share/carrying
import ../share/figures { Figures }
import ../share/forecast { Count }
import ../share/grades { Grade }

// The first rule that a change breaks. Pat is a planner, and everyone else is a principal.
fn broken_by(user_id: Str, before: State, make_edit: fn(edit State)) -> Text? {
  role = if user_id == "pat" { Role.planner } else { Role.principal }
  var after = copy before, tx = saved_state.fake_tx(user_id, Moment.epoch(), role.rank())
  make_edit(edit after)
  saved_state.run_rules(before, after, edit tx)
  tx.broken_rule.map(it => Text(it.text()))
}

fn oak() -> School {
  profile = Profile { name: "Oak", neighborhood: "", highest: :grade_2 }
  School { profile, principal_ids: ["ann"] }
}

fn put_oak(edit db: State, school: School) { db.schools.put("oak", school) }

fn put_sheet(edit db: State, stage: Stage, figures: Figures, by: Str = "ann") {
  before_revision = db.sheet(private_rows.read_as("oak")).last_accepted()
  db.put_sheet("oak", Sheet { figures, stage, handed_in_by: by, before_revision })
}

fn publish(edit db: State, figures: Figures, at: Moment = Moment.epoch()) {
  db.offers.put("oak", Offer { places: figures.places(), accepted_at: at })
}

fn told(step: Step, by_id: Str, places: Int = 3) -> Event {
  Event { step, by_id, at: Moment.epoch(), places, note: "Check Grade 2." }
}

fn record(edit db: State, event: Event) {
  db.history.put(("oak", "{db.history.size()}"), Private("oak", event))
}

fn accept(edit db: State, published: Figures = proposing(1, 1, 1)) {
  sheet = db.sheet(private_rows.read_as("oak"))
  db.put_sheet("oak", Sheet { ..sheet, stage: :accepted })
  publish(edit db, published)
  record(edit db, told(:accepted, "pat"))
}

// Ann is Oak's principal, and proposes one place in each grade. With no departures, the limits are
// 10, 5 and 2.
fn at_stage(stage: Stage, school: School = oak()) -> State {
  var db = State {}
  put_oak(edit db, school)
  put_sheet(edit db, stage, proposing(1, 1, 1))
  db
}

fn broken_by_move(
  user_id: Str,
  from: Stage,
  to: Stage,
  figures: Figures = proposing(1, 1, 1),
  steps: [Event] = [],
) -> Text? {
  broken_by(user_id, at_stage(from), db => {
    put_sheet(edit db, to, figures)
    for event in steps { record(edit db, event) }
  })
}

test "a name is set by its owner or a planner" {
  rule = "only a planner can set someone else's name"
  expect broken_by(each("ann", "pat"), State {}, db => db.names.put("ann", "Ann")) is none
  expect broken_by("bo", State {}, db => db.names.put("ann", "Ann")) == rule
}

test "a school is changed by a planner" {
  rule = "only a planner changes a school"
  expect broken_by("pat", State {}, db => put_oak(edit db, oak())) is none
  expect broken_by("ann", State {}, db => put_oak(edit db, oak())) == rule
  joined = School { ..oak(), principal_ids: ["ann", "bo"] }
  expect broken_by(each("ann", "bo"), at_stage(:draft), db => put_oak(edit db, joined)) == rule
}

test "a school can't be deleted" {
  expect broken_by("pat", at_stage(:draft), db => db.schools.remove("oak"))
    == "a school is never deleted"
}

test "a school can't take another's name, whatever its capitals or spacing" {
  rule = "no two schools have the same name"
  var before = at_stage(:draft), elm = oak(), namesake = oak()
  elm.profile.name = "Old Elm"
  before.schools.put("elm", elm)
  namesake.profile.name = each("Old Elm", "OLD ELM", " old   elm ")
  expect broken_by("pat", before, db => db.schools.put(each("oak", "ash"), namesake)) == rule
  expect broken_by("pat", before, db => db.schools.put("elm", namesake)) is none
}

test "grades change only while the sheet is with its school" {
  rule = "grades don't change under a sheet that's handed in or accepted"
  with_school = at_stage(each(:draft, :returned))
  checked = at_stage(each(:handed_in, :accepted))
  var regraded = oak(), renamed = oak()
  if each(true, false) {
    regraded.profile.lowest = :pre_k
  } else {
    regraded.profile.highest = :grade_1
  }

  renamed.profile.name = "Elm"
  expect broken_by("pat", with_school, db => put_oak(edit db, regraded)) is none
  expect broken_by("pat", checked, db => put_oak(edit db, regraded)) == rule
  expect broken_by("pat", checked, db => put_oak(edit db, renamed)) is none
}

test "a change of grades gives each gained step the district's number, and changes no other" {
  rule = "a gained step starts at the district's number, and the others keep theirs"
  sixes = Departures { by_grade: List.filled(Grade.all.size, Count(6)) }
  var grown = School { ..oak(), own_departures: sixes }, chosen = copy sixes
  before = at_stage(:draft, school: grown)
  grown.profile.lowest = :pre_k
  grown.profile.highest = :grade_3
  for gained in [0, 3] { chosen.by_grade[gained] = 0 }
  expect broken_by("pat", before, db => put_oak(edit db, School {
    ..grown,
    own_departures: chosen,
  })) is none

  chosen.by_grade[each(0..4)] = 1
  grown.own_departures = each(some(chosen), some(sixes), none)
  expect broken_by("pat", before, db => put_oak(edit db, grown)) == rule
}

test "the district's settings are changed by a planner" {
  rule = "only a planner changes the district's settings"
  expect broken_by("pat", State {}, db => { db.district.departures.by_grade[0] = 5 }) is none
  expect broken_by("ann", State {}, db => { db.district.departures.by_grade[0] = 5 }) == rule
}

test "a year is named by a planner" {
  expect broken_by("pat", State {}, db => { db.years.first = 2027 }) is none
  expect broken_by(each("ann", ""), State {}, db => { db.years.first = 2027 })
    == "only a planner names or closes a year"
}

test "a sheet is edited by its own principals" {
  rule = "only a school's principals edit its sheet"
  expect broken_by_move("ann", :draft, :draft, proposing(2, 2, 2)) is none
  expect broken_by_move(each("bo", "pat", ""), :draft, :draft, proposing(2, 2, 2)) == rule
  expect broken_by_move(each("bo", "pat"), :draft, :handed_in) == rule
  expect broken_by_move("pat", :handed_in, :draft) == rule
  expect broken_by(each("bo", "pat"), at_stage(:draft), db => db.sheets.remove("oak")) == rule

  // Nor can a planner edit one by being listed as its principal.
  pats_own = at_stage(:draft, school: School { ..oak(), principal_ids: ["pat"] })
  expect broken_by("pat", pats_own, db => put_sheet(edit db, :draft, proposing(2, 2, 2))) == rule
}

test "figures that are handed in are locked" {
  expect broken_by_move("ann", :handed_in, each(:handed_in, :draft), proposing(2, 2, 2))
    == "figures don't change while they're with the planner"
}

test "nobody changes a sheet while its school is out of the lottery" {
  rule = "a sheet is frozen while its school is out of the lottery"
  out = School { ..oak(), is_in_lottery: false }
  expect broken_by("pat", at_stage(:handed_in), db => put_oak(edit db, out)) is none
  expect broken_by(
    "ann",
    at_stage(:draft, school: out),
    db => put_sheet(edit db, :draft, proposing(2, 2, 2)),
  ) == rule
  expect broken_by("pat", at_stage(:handed_in, school: out), db => accept(edit db)) == rule
}

test "only sound figures are handed in or accepted" {
  rule = "no sheet passes with a blank or too many places"
  expect broken_by_move("ann", :draft, :handed_in, proposing(10, 5, 2), steps: [
    told(:handed_in, "ann", places: 17),
  ]) is none
  expect broken_by_move("ann", :draft, :handed_in, proposing(11, 5, 2)) == rule
  expect broken_by_move("ann", :draft, :handed_in, Figures {}) == rule
  expect broken_by_move("ann", :draft, :handed_in, Figures {}.for_grades(oak().grades())) == rule

  var too_many = at_stage(:draft)
  put_sheet(edit too_many, :handed_in, proposing(11, 5, 2))
  expect broken_by("pat", too_many, db => accept(edit db, published: proposing(11, 5, 2))) == rule
}

test "a sheet is decided by a planner who didn't hand it in" {
  rule = "only a planner decides, and never accepts their own sheet"
  expect broken_by("pat", at_stage(:handed_in), db => accept(edit db)) is none
  expect broken_by(each("ann", "bo"), at_stage(:handed_in), db => accept(edit db)) == rule
  expect broken_by("pat", at_stage(each(:draft, :returned)), db => accept(edit db)) == rule
  expect broken_by_move("pat", each(:handed_in, :accepted), :returned, steps: [
    told(:returned, "pat"),
  ]) is none
  expect broken_by_move("ann", each(:handed_in, :accepted), :returned) == rule
  expect broken_by_move("pat", :draft, :returned) == rule
  expect broken_by_move("ann", :accepted, :accepted, proposing(2, 2, 2)) == rule

  var pats_own = at_stage(:draft)
  put_sheet(edit pats_own, :handed_in, proposing(1, 1, 1), by: "pat")
  expect broken_by("pat", pats_own, db => accept(edit db)) == rule

  // Nor can Ann get round that by handing it in under another name.
  expect broken_by(
    "ann",
    at_stage(:draft),
    db => put_sheet(edit db, :handed_in, proposing(1, 1, 1), by: "bo"),
  ) == rule
}

test "public places change only to those of a sheet that's being accepted" {
  rule = "visitors see the places that were last accepted"
  expect broken_by_move("pat", :handed_in, :accepted) == rule
  expect broken_by(
    "pat",
    at_stage(:handed_in),
    db => accept(edit db, published: proposing(2, 1, 1)),
  ) == rule
  expect broken_by(each("ann", "pat"), at_stage(:draft), db => publish(edit db, proposing(1, 1, 1)))
    == rule

  expect broken_by("pat", at_stage(:handed_in), db => {
    accept(edit db)
    publish(edit db, proposing(1, 1, 1), at: Moment.epoch() + 1s)
  }) == rule

  var accepted = at_stage(:handed_in)
  accept(edit accepted)
  expect broken_by("ann", accepted, db => {
    put_sheet(edit db, :draft, proposing(2, 2, 2))
    record(edit db, told(:revision_begun, "ann", places: 6))
  }) is none

  expect broken_by(each("ann", "pat"), accepted, db => db.offers.remove("oak")) == rule
}

test "the last accepted figures can't be dropped or replaced during a revision" {
  rule = "a revision keeps the last accepted figures"
  var before = at_stage(:accepted)
  if each(true, false) { put_sheet(edit before, :returned, proposing(1, 1, 1)) }
  returned = Sheet {
    figures: proposing(1, 1, 1),
    stage: :returned,
    handed_in_by: "ann",
    before_revision: each(none, some(proposing(2, 2, 2))),
  }

  expect broken_by("pat", before, db => db.put_sheet("oak", returned)) == rule
}

// Oak's places are accepted, and it has drafted a revision.
fn being_revised() -> State {
  var db = at_stage(:handed_in)
  accept(edit db)
  put_sheet(edit db, :draft, proposing(2, 2, 2))
  db
}

fn discard(edit db: State, by_id: Str = "ann", figures: Figures = proposing(1, 1, 1)) {
  db.put_sheet("oak", Sheet { figures, stage: :accepted })
  record(edit db, told(:revision_discarded, by_id, places: figures.total_places()))
}

test "a discard brings back the last accepted figures and note, and no others" {
  rule = "a discard brings back the last accepted figures"
  expect broken_by("ann", being_revised(), db => discard(edit db)) is none
  other = each(proposing(2, 2, 2), Figures { ..proposing(1, 1, 1), note: "New" })
  expect broken_by("ann", being_revised(), db => discard(edit db, figures: other)) == rule
}

test "a discard is by a school's own principal, of a revision, and publishes nothing" {
  var unchanged = being_revised(), returned = being_revised()
  put_sheet(edit unchanged, :draft, proposing(1, 1, 1))
  put_sheet(edit returned, :returned, proposing(1, 1, 1))
  for (by_id, before) in [
    ("pat", copy unchanged),
    ("bo", copy unchanged),
    ("ann", returned),
    ("ann", at_stage(:draft)),
  ] {
    expect broken_by(by_id, before, db => put_sheet(edit db, :accepted, proposing(1, 1, 1)))
      == "only a planner decides, and never accepts their own sheet"
  }

  expect broken_by("ann", being_revised(), db => {
    discard(edit db)
    publish(edit db, proposing(1, 1, 1), at: Moment.epoch() + 1s)
  }) == "visitors see the places that were last accepted"
}

test "a step in the history can't be changed or removed" {
  rule = "a sheet's history is never rewritten"
  var before = at_stage(:returned)
  event = Event { step: :returned, by_id: "pat", at: Moment.epoch(), places: 3, note: "No." }
  before.history.put(("oak", "1"), Private("oak", event))
  reworded = Private("oak", Event { ..event, note: "Yes." })
  expect broken_by("pat", before, db => db.history.remove(("oak", "1"))) == rule
  expect broken_by("pat", before, db => db.history.put(("oak", "1"), reworded)) == rule
}

test "a new stage takes one step, and no more" {
  rule = "each change of stage adds one step to the history"
  step = told(:taken_back, "ann")
  expect broken_by_move("ann", :handed_in, :draft, steps: [step]) is none
  expect broken_by_move("ann", :handed_in, :draft) == rule
  expect broken_by_move("ann", :handed_in, :draft, steps: [step, step]) == rule
}

test "a step has to be true" {
  rule = "a step tells who did what, and when"
  step = told(:returned, "pat")
  false_step = each(
    Event { ..step, step: :accepted },
    Event { ..step, by_id: "ann" },
    Event { ..step, at: step.at + 1s },
    Event { ..step, places: 4 },
    Event { ..step, note: " " },
  )

  expect broken_by_move("pat", :handed_in, :returned, steps: [false_step]) == rule
  expect broken_by_move("pat", :returned, :returned, steps: [step]) == rule
  expect broken_by_move("ann", :returned, :draft, steps: [told(:taken_back, "ann")]) == rule

  // Nor can it be kept where another school would read it.
  expect broken_by("pat", at_stage(:handed_in), db => {
    put_sheet(edit db, :returned, proposing(1, 1, 1))
    db.history.put(("oak", "0"), Private("elm", step))
  }) == rule
}

// ## Closing a year

// 2027–28 has a due date, and Oak's sheet is being revised.
fn ready_to_close() -> State {
  var db = being_revised()
  db.years.first = 2027
  db.district.due = time.Date.of(2027, 3, 19)
  db
}

fn next_sheet(accepted: Figures) -> Sheet {
  figures = carrying.carried(accepted, oak().grades(), Departures.zero())
  Sheet { figures, is_untouched: true }
}

// The first rule that's broken by a proper close that's followed by `slip`.
fn broken_by_close(before: State, slip: fn(edit State), user_id: Str = "pat") -> Text? {
  broken_by(user_id, before, db => {
    db.closed_years.put(2027, ClosedYear { schools: places.directory_of(before).schools })
    db.put_sheet("oak", next_sheet(proposing(1, 1, 1)))
    record(edit db, told(:year_closed, user_id, places: 0))
    db.offers.clear()
    db.district.due = none
    db.years.closes = 1
    slip(edit db)
  })
}

test "a planner closes a year that's ready, and no more than one" {
  rule = "years close one at a time, and only when they're ready"
  expect broken_by_close(ready_to_close(), _ => {}) is none
  expect broken_by_close(ready_to_close(), db => { db.years.closes = 2 }) == rule

  var unready = ready_to_close()
  match each(0..4) {
    0 => unready.years.first = none
    1 => unready.offers.clear()
    2 => put_oak(edit unready, School { ..oak(), is_in_lottery: false })
    else => put_sheet(edit unready, :handed_in, proposing(2, 2, 2))
  }

  expect broken_by_close(unready, _ => {}) == rule

  // With a due date to clear, the rule about the district's settings would be broken first.
  var undated = ready_to_close()
  undated.district.due = none
  expect broken_by_close(undated, _ => {}, user_id: "ann")
    == "only a planner names or closes a year"
}

test "a closed year can't be renamed, reopened, changed or removed" {
  var closed = State { years: Years { first: 2027, closes: 1 } }
  record = ClosedYear { schools: places.directory_of(ready_to_close()).schools }
  closed.closed_years.put(2027, record)
  expect broken_by("pat", closed, db => { db.years.first = 2026 })
    == "the first year's name is fixed once it closes"
  expect broken_by("pat", closed, db => { db.years.closes = 0 })
    == "years close one at a time, and only when they're ready"

  rule = "a closed year never changes"
  expect broken_by("pat", closed, db => db.closed_years.remove(2027)) == rule
  expect broken_by("pat", closed, db => db.closed_years.put(2027, ClosedYear { schools: [] }))
    == rule
}

test "a record is made by a close, of what visitors saw" {
  rule = "a close records just what visitors saw"
  before = ready_to_close()
  var seen = ClosedYear { schools: places.directory_of(before).schools }
  expect broken_by("pat", before, db => db.closed_years.put(2027, seen)) == rule
  expect broken_by_close(before, db => db.closed_years.put(2026, seen)) == rule
  expect broken_by_close(before, db => db.closed_years.remove(2027)) == rule
  seen.schools[0].places[0].in_doubt = 1
  expect broken_by_close(before, db => db.closed_years.put(2027, seen)) == rule
}

test "a close leaves no places or due date, and changes no school or departures" {
  rule = "a new year has the same schools, and no places or due date"
  before = ready_to_close()
  expect broken_by_close(before, db => publish(edit db, proposing(1, 1, 1))) == rule
  expect broken_by_close(before, db => { db.district.due = before.district.due }) == rule
  expect broken_by_close(before, db => { db.district.departures.by_grade[0] = 5 }) == rule
  expect broken_by_close(before, db => put_oak(edit db, School { ..oak(), principal_ids: [] }))
    == rule
}

test "a close can do nothing to a sheet but start it from its accepted figures" {
  rule = "a new year's sheets start from accepted figures"
  (before, proper) = (ready_to_close(), next_sheet(proposing(1, 1, 1)))
  wrong = each(
    before.sheet(private_rows.read_as("oak")),
    next_sheet(proposing(2, 2, 2)),
    Sheet { is_untouched: true },
    Sheet { ..proper, is_untouched: false },
    Sheet { ..proper, stage: :handed_in },
    Sheet { ..proper, before_revision: proposing(1, 1, 1) },
  )

  expect broken_by_close(before, db => db.put_sheet("oak", wrong)) == rule
  expect broken_by_close(before, db => db.put_sheet("elm", proper)) == rule
  expect broken_by_close(before, db => db.history.remove(("oak", "1"))) == rule
}

test "a step is in its own year, and only a close ends one" {
  rule = "a step is in its year, and a close's tells who closed it"
  ending = told(:year_closed, "pat", places: 0)
  wrong = Private(
    "oak",
    each(
      Event { ..ending, closes: 1 },
      Event { ..ending, step: :returned },
      Event { ..ending, by_id: "ann" },
      Event { ..ending, at: ending.at + 1s },
      Event { ..ending, places: 3 },
    ),
  )
  expect broken_by_close(ready_to_close(), db => db.history.put(("oak", "1"), wrong)) == rule
  expect broken_by_move("pat", :handed_in, :returned, steps: [
    Event { ..told(:returned, "pat"), closes: 1 },
  ]) == rule
  expect broken_by_move("pat", :handed_in, :returned, steps: [told(:year_closed, "pat")])
    == "a step tells who did what, and when"
}
