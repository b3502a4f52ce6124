// Takes generated steps on the real server and on a plain model, and compares them after each one.
// The rules' proofs would pass a server that refused everything, so this also shows that each fair
// request goes through. The model is written from NOTES.md, and calls none of the server's code.
import calls { Edit, Seen }
import csv
import server/scenarios { TestClient, anonymous, kill, start }
import ../share/figures { Entry, Figures }
import ../share/forecast { Count }
import ../share/grades { Grade }
import ../share/samples { at_every_step, at_two_steps }
import ./decisions
import ./main { play }
import ./overview
import ./places
import ./school { Profile }
import ./school_year
import ./schools
import ./sheet { Stage, Step }
import ./sheets
import ./revisions
import ./testing/cast { Cast }
import ./testing/clients { invited }
import ./testing/planning { name_year, set_district_departures, set_own_departures, usual_profile }
import ./testing/sample_schools { blank_oak }

type Few = Int where 0 <= it <= 3
type Which = oak | elm
type Who = principal | other_principal | planner
type Rooms = usual | larger | one_blank
type Request = save(Few, Rooms) | hand_in(Few, Rooms) | take_back | discard | accept | send_back

type Action =
  | next(Few)  // whichever fair step brings the sheet closer to being accepted
  | ask(Who, Request)
  | district_departures(Few)
  | own_departures(Few?)
  | set_in_lottery(Bool)
  | toggle_last_grade
  | close_year
  | crash

type Actions = List<(Which, Action)> where it.size <= 24

// Chance seldom gets far, so a run begins with some of these. Oak's places are accepted and then
// stop fitting, and Elm's sheet is handed in and then returned. Oak then drafts larger rooms,
// gets its own departures, and loses and regains a grade. The year then closes, and Oak's places
// are accepted in the next. Oak then revises them, and discards that.
const opening: [(Which, Action)] = [
  (:oak, :next(2)),
  (:oak, :next(2)),
  (:elm, :next(0)),
  (:elm, :ask(:planner, :send_back)),
  (:oak, :district_departures(0)),
  (:oak, :ask(:principal, :save(2, :larger))),
  (:oak, :own_departures(3)),
  (:oak, :toggle_last_grade),
  (:oak, :toggle_last_grade),
  (:oak, :close_year),
  (:oak, :next(1)),
  (:oak, :next(1)),
  (:oak, :ask(:principal, :save(3, :larger))),
  (:oak, :ask(:principal, :discard)),
]

type OpeningSize = Int where 0 <= it <= 14

// Every school starts in kindergarten, and the district expects as many to leave after each grade.
data Model {
  grades: Size = 3,
  own_departures: List<Few>? = none,  // one for each step that the school has
  is_in_lottery: Bool = true,
  stage: Stage = :draft,
  proposed: List<Count> = [],
  rooms: Rooms = :usual,
  published: List<Count>? = none,
  accepted_rooms: Rooms = :usual,
  is_acceptance_withdrawn: Bool = false,
  steps: List<Step> = [],
  carried: List<Entry> = [],  // what the last close put on the sheet
}

// Each grade has 20 pupils. With one departure after each, the usual limits are 2, 1 and 0.
fn seats(rooms: Rooms, position: Int) -> Count {
  Count((if rooms is :larger { 26 } else { 24 }) - 2 * position)
}

fn proposal(grades: Size, first: Few) -> List<Count> {
  List.filled_by(grades, i => Count(max(0, first - i)))
}

// Walks a year group through its grades, with its new pupils.
fn Model.has_seats(self, group: Size, newcomers: Int, district: Few) -> Bool {
  var enrolled = 20
  for room in group..@grades {
    if room > group {
      enrolled -= @own_departures.map(own => own[room - 1]) else district
    }

    if enrolled + newcomers > seats(@rooms, room) { return false }
  }

  true
}

// Admits one child at a time. A grade that the school doesn't have admits nobody.
fn Model.limit(self, group: Size, district: Few) -> Int {
  var limit = 0
  while group < @grades and @has_seats(group, limit + 1, district) { limit += 1 }
  limit
}

// A grade that was added since the last save is blank too.
fn Model.has_blank(self) -> Bool { @rooms is :one_blank or @proposed.size < @grades }

fn Model.fits(self, district: Few) -> Bool {
  not @has_blank() and range_to(@grades).all(group => @proposed[group] <= @limit(group, district))
}

// The school as it was last accepted, without a grade that it has lost or gained since.
fn Model.as_accepted(self) -> Model {
  Model { ..self, rooms: @accepted_rooms, grades: min(@grades, @published?.size else 0) }
}

// What's shown beside a sheet that has been accepted this year, and isn't now.
fn Model.accepted_entries(self) -> List<Entry> {
  published = @published else return []
  if @stage is :accepted { return [] }
  range_to(@as_accepted().grades).map(i => Entry {
    grade: Grade.all[i + 1],
    enrolled: 20,
    capacity: seats(@accepted_rooms, i),
    places: published[i],
  })
}

fn Model.in_doubt(self, district: Few) -> List<Int> {
  published = @published else return []
  range_to(published.size)
    .map(group => max(0, published[group] - @as_accepted().limit(group, district)))
}

// A public place needs a seat in the rooms that were accepted, whatever has been drafted since, and
// in the sheet's latest rooms too, once they're all known.
fn Model.outdated(self, district: Few) -> Int {
  published = @published else return 0
  var outdated = 0
  for group, places in published {
    var limit = @as_accepted().limit(group, district)
    if not @has_blank() { limit = min(limit, @limit(group, district)) }
    outdated += max(0, places - limit)
  }

  outdated
}

fn range_to(size: Size) -> List<Size> { List.filled_by(size, i => i) }

// Returns whether the request is granted.
fn Model.ask(edit self, who: Who, request: Request, district: Few) -> Bool {
  allowed = if request is :accept | :send_back { Who.planner } else { Who.principal }
  if who != allowed or not @is_in_lottery { return false }
  match request {
    :save(places, rooms) | :hand_in(places, rooms) => {
      typed = Model { ..copy self, proposed: proposal(@grades, places), rooms }
      if @stage is :handed_in or (@stage is :accepted and typed == self) { return false }
      if request is :hand_in(_, _) {
        if not typed.fits(district) { return false }
        @move(:handed_in, :handed_in)
      } else if @stage is :accepted {
        @move(:draft, :revision_begun)
      }

      @proposed = typed.proposed
      @rooms = rooms
    }
    :take_back if @stage is :handed_in => @move(:draft, :taken_back)
    :discard if @stage is :draft and not @is_acceptance_withdrawn => {
      accepted = Model {
        ..copy self,
        proposed: @published else return false,
        rooms: @accepted_rooms,
      }

      if accepted.proposed.size != @grades or not accepted.fits(district) { return false }
      self = accepted
      @move(:accepted, :revision_discarded)
    }
    :send_back if @stage is :handed_in | :accepted => {
      if @stage is :accepted { @is_acceptance_withdrawn = true }
      @move(:returned, :returned)
    }
    :accept if @stage is :handed_in and @fits(district) => {
      @move(:accepted, :accepted)
      @published = @proposed
      @accepted_rooms = @rooms
      @is_acceptance_withdrawn = false
    }
    else => return false
  }

  true
}

fn Model.regrade(edit self, grades: Size, district: Few) {
  @grades = grades
  if edit @own_departures is some(own) {
    own.truncate(grades - 1)
    while own.size < grades - 1 { own.push(district) }
  }
}

// Nothing but the school's grades, departures and history lasts into the new year.
fn Model.in_next_year(self, district: Few) -> Model {
  var next = Model {
    grades: @grades,
    own_departures: @own_departures,
    is_in_lottery: @is_in_lottery,
    steps: @steps + [Step.year_closed],
  }

  if not @is_in_lottery { return next }
  accepted = @published else return next
  for i in 0..@grades {
    var entry = Entry { grade: Grade.all[i + 1] }
    if i < accepted.size { entry.capacity = seats(@accepted_rooms, i) }
    if 0 < i <= accepted.size {
      leaving = @own_departures.map(own => own[i - 1]) else district
      entry.enrolled = Count(20 - leaving + accepted[i - 1])
    }

    next.carried.push(entry)
  }

  next
}

// Each grade's places, and those in doubt, for each school that visitors see.
fn public_list(models: [Model], district: Few) -> List<(List<Count>, List<Int>)> {
  models
    .filter(it => it.is_in_lottery)
    .filter_map(it => it.published.map(places => (copy places, it.in_doubt(district))))
}

fn Model.move(edit self, stage: Stage, step: Step) {
  @stage = stage
  @steps.push(step)
}

fn figures_of(grades: Size, places: Few, rooms: Rooms) -> Figures {
  entries = range_to(grades).map(i => Entry {
    grade: Grade.all[i + 1],
    enrolled: 20,
    capacity: if rooms is :one_blank and i == 0 { none } else { some(seats(rooms, i)) },
    places: proposal(grades, places)[i],
  })

  Figures { entries }
}

// Returns whether the server granted the request, which is sent as an up-to-date page would.
fn ask_server(cast: Cast, asker: TestClient, request: Request, grades: Size) -> Bool {
  id = cast.school_id
  is_in_lottery = cast.planner.send(Server.schools.settings(id)).is_in_lottery

  // Nobody can open the sheet of a school that's out, so it's put back for a look.
  if not is_in_lottery { cast.planner.send(Server.schools.set_in_lottery(id, true)) }
  (shown, returns_shown, closes) = (cast.sheet(), cast.times_returned(), cast.closes())
  if not is_in_lottery { cast.planner.send(Server.schools.set_in_lottery(id, false)) }

  reply = match request {
    :save(places, rooms) => asker.post_call(
      Server.sheets.save(
        id,
        Edit.of(shown.figures, figures_of(grades, places, rooms)),
        :keep_draft,
        closes_shown: closes,
      )
    )
    :hand_in(places, rooms) => asker.post_call(
      Server.sheets.save(
        id,
        Edit.of(shown.figures, figures_of(grades, places, rooms)),
        :hand_in,
        returns_shown: returns_shown,
        closes_shown: closes,
      )
    )
    :take_back => asker.post_call(Server.decisions.take_back(Seen.of(shown), closes_shown: closes))
    :discard => asker.post_call(Server.revisions.discard(Seen.of(shown), closes))
    :accept => asker.post_call(Server.decisions.accept(Seen.of(shown), closes_shown: closes))
    :send_back =>
      asker.post_call(Server.decisions.send_back(Seen.of(shown), "No.", closes_shown: closes))
  }

  expect reply.status() < 500
  reply.status() < 300
}

// Returns whether the server allowed it.
fn set_grades(cast: Cast, grades: Size) -> Bool {
  saved = cast.planner.send(Server.schools.settings(cast.school_id)).profile
  change = Edit.of(saved, Profile { ..saved, highest: Grade.all[grades] })
  reply = cast.planner.post_call(Server.schools.set_profile(cast.school_id, change))
  expect reply.status() < 500
  reply.status() < 300
}

fn compare_directory(casts: [Cast], models: [Model], district: Few) {
  directory = anonymous().send(Server.places.directory())
  download = csv.rows(anonymous().get("/places.csv").body, ',')
  expect directory.awaited == models.count(it => it.is_in_lottery and it.published is none)
  for i, model in models {
    listed = directory.schools.first_where(it => it.id == casts[i].school_id)
    expect listed.map(it => it.places.map(line => line.places))
      == if model.is_in_lottery { model.published } else { none }
    name = listed?.name else continue
    expect download.filter(row => row[0] == name).filter_map(row => row.get(5)?.to_int())
      == model.in_doubt(district)
  }
}

fn compare_record(year: Int, expected: [(List<Count>, List<Int>)]) {
  listed = anonymous().send(Server.places.closed(year)).schools
  expect listed.map(
    it => (it.places.map(line => line.places), it.places.map(line => Int(line.in_doubt)))
  ) == expected
}

fn compare_closing(planner: TestClient, models: [Model], district: Few) {
  asked = planner.send(Server.school_year.current()).closing
  outdated = models.filter(it => it.is_in_lottery).map(it => it.outdated(district))
  expect asked.outdated_places == outdated.sum()
  expect asked.outdated_schools == outdated.count(places => places > 0)
}

fn compare_sheet(cast: Cast, model: Model, district: Few) {
  summaries = cast.principal.send(Server.overview.all()).summaries
  expect summaries.size == if model.is_in_lottery { 1 } else { 0 }
  summary = summaries.first() else return
  opened = cast.principal.send(Server.sheets.open(cast.school_id))
  expect opened.review.stage == model.stage
  expect opened.history.reversed().map(past => past.step) == model.steps
  expect summary.published == model.published.map(it => it.sum(places => Int(places)))
  expect summary.outdated == model.outdated(district)
  expect opened.last_accepted == model.accepted_entries()
  expect (opened.status is :not_started) == model.proposed.is_empty()
  if model.proposed.is_empty() {
    expect opened.review.figures.entries
      == range_to(model.grades)
        .map(i => model.carried.get(i) else Entry { grade: Grade.all[i + 1] })
  }

  if model.has_blank() {
    expect summary.could_add is none
    return
  }

  unused = range_to(model.grades).map(group => model.limit(group, district) - model.proposed[group])
  expect summary.could_add == unused.sum(places => max(0, places))
  expect summary.too_many == unused.sum(places => max(0, -places))
  expect summary.proposed == model.proposed[..model.grades].sum(places => Int(places))
}

test "the server agrees with a plain model of two schools" (
  opening_size: OpeningSize,
  actions: Actions,
) with scenarios {
  set_time_limit(5m)
  play(() => {
    oak = blank_oak()
    elm = Cast(oak.planner, invited("bo"), usual_profile("Elm"))
    set_district_departures(oak.planner, at_two_steps(1, 1))
    name_year(oak.planner, 2027)
    casts = [oak, elm]

    var models = [Model {}, Model {}], district: Few = 1
    var records = List<List<(List<Count>, List<Int>)>>()
    for (which, action) in opening[..opening_size] + actions {
      (cast, other) = (casts[Int(which)], casts[1 - Int(which)])
      edit model = models[Int(which)]
      match action {
        :next(places) => {
          is_waiting = model.stage is :handed_in
          (who, request) = if is_waiting {
            (Who.planner, Request.accept)
          } else {
            (Who.principal, Request.hand_in(places, :usual))
          }

          asker = if is_waiting { cast.planner } else { cast.principal }
          expect ask_server(cast, asker, request, model.grades) == model.ask(who, request, district)
        }
        :ask(who, request) => {
          asker = [cast.principal, other.principal, cast.planner][Int(who)]
          expect ask_server(cast, asker, request, model.grades) == model.ask(who, request, district)
        }
        :district_departures(leaving) => {
          set_district_departures(cast.planner, at_two_steps(leaving, leaving))
          district = leaving
        }
        :own_departures(leaving) => {
          set_own_departures(cast.planner, cast.school_id, leaving.map(it => at_every_step(it)))
          model.own_departures = leaving.map(it => List.filled(model.grades - 1, it))
        }
        :set_in_lottery(is_in) => {
          cast.planner.send(Server.schools.set_in_lottery(cast.school_id, is_in))
          model.is_in_lottery = is_in
        }
        :toggle_last_grade => {
          (grades, is_with_school) = (5 - model.grades, model.stage is :draft | :returned)
          expect set_grades(cast, grades) == is_with_school
          if is_with_school { model.regrade(grades, district) }
        }
        :close_year => {
          seen = public_list(models, district)
          is_ready = not seen.is_empty()
            and not models.any(it => it.is_in_lottery and it.stage is :handed_in)
          expect cast.planner.post_call(cast.closing()).status() == if is_ready { 200 } else { 400 }
          if is_ready {
            records.push(seen)
            for edit closed in models { closed = closed.in_next_year(district) }
          }
        }
        :crash => {
          kill()
          start([])
        }
      }

      compare_directory(casts, models, district)
      compare_closing(cast.planner, models, district)
      for i, record in records { compare_record(2027 + i, record) }
      for i, each_model in models { compare_sheet(casts[i], each_model, district) }
    }
  })
}

// The history is kept for ever and sent with its sheet, so a school that could add to it at will
// could fill the server, and keep a planner from opening the sheet.
test "whatever a school keeps sending by itself, its sheet and history stop growing"
    with scenarios {
  set_time_limit(2m)
  play(() => {
    cast = blank_oak()
    if each(false, true) {
      expect ask_server(cast, cast.principal, :hand_in(0, :usual), 3)
      expect ask_server(cast, cast.planner, each(:accept, :send_back), 3)
    }

    own: [Request] = [:save(1, :usual), :hand_in(2, :usual), :take_back, :discard]
    round = [own[each(0..4)], own[each(0..4)]]
    var sizes = List<Size>()
    for rounds in [55, 5] {
      for _ in 0..rounds {
        for request in round { _ = ask_server(cast, cast.principal, request, 3) }
      }

      sizes.push(cast.planner.post_call(Server.sheets.open(cast.school_id)).body.size)
    }

    expect sizes[1] == sizes[0]
  })
}
