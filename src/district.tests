import random
import test_tabs { BrowserTab, css }
import time
import server/scenarios { TestClient, anonymous, wait }
import ../share/departures { Departures }
import ../share/forecast { Count }
import ../share/grades { Grade }
import ../share/samples { at_every_step, at_two_steps, from_kindergarten }
import ./main { play }
import ./places
import ./schools { SchoolDepartures }
import ./testing/cast { Cast }
import ./testing/clients { invited, signed_in }
import ./testing/planning { add_school, regrade, set_district_departures, set_own_departures }
import ./testing/sample_schools { alder_and_birch, blank_oak }

with scenarios

test "a planner sets the departures and the due date" with test_tabs {
  play(() => {
    admin = signed_in("admin")
    tab = admin.open_tab("/district")
    tab.type("Departures after Kindergarten", "-1")
    tab.type("Sheets are due on", "2027-03-15")
    tab.click("Save")
    expect tab.is_visible("Enter a whole number from 0 to 9,999.")
    tab.type("Departures after Kindergarten", "3")
    tab.click("Save")

    saved = admin.send(Server.district.settings())
    expect saved.departures.map(row => row.leaving) == [0, 3, 0, 0, 0, 0, 0, 0, 0, 0, 0, 0, 0, 0]
    expect saved.due == time.Date.of(2027, 3, 15)
  })
}

test "a school's own departures start from the district's, and can be dropped" with test_tabs {
  play(() => {
    admin = signed_in("admin")
    set_district_departures(admin, at_two_steps(2, 3))
    oak = add_school(admin, "Oak")
    tab = admin.open_tab("/schools/{oak}")
    tab.click("This school has its own numbers")
    tab.type("Departures after Grade 1", "7")
    tab.click("Save departures")
    SchoolDepartures { are_own, rows } = admin.send(Server.schools.settings(oak)).departures
    expect are_own and rows[1].leaving == 2 and rows[2].leaving == 7

    tab.click("This school has its own numbers")
    tab.click("Save departures")
    expect not admin.send(Server.schools.settings(oak)).departures.are_own
  })
}

test "a principal can't change the departures" {
  play(() => {
    (ann, oak) = (invited("ann").0, add_school(signed_in("admin"), "Oak"))
    expect ann.send(
      Server.district.save(Edit.of(Settings(District {}), Settings(District {})))
    ) fails e and e.kind is :forbidden
    usual = SchoolDepartures { are_own: false, rows: Departures.zero().rows() }
    expect ann.send(Server.schools.set_departures(oak, Edit.of(usual, SchoolDepartures {
      ..usual,
      are_own: true,
    }))) fails e and e.kind is :forbidden
  })
}

// ## A school that gains a grade

// Birch was given its own number, 2, while the district expected 6. The district now expects 1.
fn birch_with_own_number() -> Cast {
  birch = blank_oak().with_small_school("Birch")
  set_district_departures(birch.planner, at_every_step(6))
  set_own_departures(birch.planner, birch.school_id, at_two_steps(2, 6, elsewhere: 6))
  set_district_departures(birch.planner, at_every_step(1))
  birch
}

// The departures that a sheet is checked with, between each of its grades and the next.
fn step_departures(cast: Cast) -> List<Count> {
  review = cast.sheet()
  taught = review.figures.grades()
  taught[..taught.size - 1].map(grade => review.departures.after(grade))
}

test "a step that a school gains starts at the district's number, and is then its own" {
  play(() => {
    birch = birch_with_own_number()
    regrade(birch.planner, birch.school_id, :kindergarten, :grade_2)
    expect birch.hand_in(from_kindergarten([(20, 30, 0), (20, 30, 6), (20, 24, 0)])) fails e
      and e.message == "The most that Grade 1 can offer is 5."
    expect step_departures(birch) == [2, 1]
    birch.hand_in(from_kindergarten([(20, 30, 0), (20, 30, 5), (20, 24, 0)]))

    set_district_departures(birch.planner, at_every_step(3))
    expect step_departures(birch) == [2, 1]
    birch.send_back()
    regrade(birch.planner, birch.school_id, :kindergarten, :grade_1)
    regrade(birch.planner, birch.school_id, :pre_k, :grade_2)
    expect step_departures(birch) == [3, 2, 3]
  })
}

test "a form that's being typed in doesn't bring back a gained step's old number" with test_tabs {
  play(() => {
    birch = birch_with_own_number()
    tab = birch.planner.open_tab("/schools/{birch.school_id}")
    tab.type("Departures after Kindergarten", "4")
    tab.type("Last grade taught", "grade_2")
    tab.click("Save details")
    wait(5s)
    expect tab.value("Departures after Grade 1") == "1"
    tab.click("Save departures")
    expect step_departures(birch) == [4, 1]
  })
}

test "what was typed for a step goes with it, and doesn't come back if the step does"
    with test_tabs {
  play(() => {
    birch = birch_with_own_number()
    tab = birch.planner.open_tab("/schools/{birch.school_id}")
    tab.type("Departures after Kindergarten", each("4", "many"))
    for highest in [Grade.kindergarten, Grade.grade_1] {
      regrade(birch.planner, birch.school_id, :kindergarten, highest)
      wait(5s)
    }

    expect tab.value("Departures after Kindergarten") == "1"
    tab.click("Save departures")
    expect tab.is_visible("The departures are saved.") and step_departures(birch) == [1]
  })
}

test "a gained step's number can be changed straight away, in the same screen" with test_tabs {
  play(() => {
    birch = birch_with_own_number()
    tab = birch.planner.open_tab("/schools/{birch.school_id}")
    tab.type("First grade taught", "pre_k")
    tab.click("Save details")
    expect tab.value("Departures after Pre-K") == "1"
    tab.type("Departures after Pre-K", "5")
    tab.click("Save departures")
    expect step_departures(birch) == [5, 2]
  })
}

// ## Two planners at once

const step_fields: [Str] = ["Departures after Kindergarten", "Departures after Grade 1"]
const own_switch = "This school has its own numbers"

type Screen = district | school

// A planner's tab, on the District screen or on a school's.
data Desk { tab: BrowserTab, screen: Screen }

fn Desk.new(planner: TestClient, screen: Screen, school_id: Str) -> Desk {
  address = if screen is :district { "/district" } else { "/schools/{school_id}" }
  Desk { tab: planner.open_tab(address), screen }
}

fn Desk.save(self) {
  @tab.click(if @screen is :district { "Save" } else { "Save departures" })
}

fn Desk.numbers(self) -> List<Text> { step_fields.map(field => @tab.value(field)) }

fn two_desks(alder: Cast, screen: Screen) -> (Desk, Desk) {
  (pat, _) = invited("pat", :planner)
  (Desk(alder.planner, screen, alder.school_id), Desk(pat, screen, alder.school_id))
}

test "two planners who change different steps keep each other's numbers" with test_tabs {
  play(() => {
    ((alder, birch), screen) = (alder_and_birch(), each(Screen.district, Screen.school))
    if screen is :school {
      set_own_departures(alder.planner, alder.school_id, at_every_step(4))
    }

    (first, second) = two_desks(alder, screen)
    first.tab.type(step_fields[0], "9")
    second.tab.type(step_fields[1], "1")
    second.save()
    wait(5s)
    expect first.numbers() == ["9", "1"]
    if each(true, false) { first.save() } else { first.tab.press_in(step_fields[0], "enter") }
    expect first.tab.count(css(".field-error, .form-error")) == 0

    expected = at_two_steps(9, 1, elsewhere: 4)
    expect alder.sheet().departures == expected
    expect birch.sheet().departures == if screen is :district { expected } else { at_every_step(4) }
    listed = anonymous().send(Server.places.directory()).schools[0]
    expect listed.places.map(line => line.in_doubt) == [0, 1, 0]
  })
}

test "a planner who changed the same step is shown the other's number, and chooses for that alone"
    with test_tabs {
  play(() => {
    ((alder, _), screen) = (alder_and_birch(), each(Screen.district, Screen.school))
    if screen is :school {
      set_own_departures(alder.planner, alder.school_id, at_every_step(4))
    }

    (first, second) = two_desks(alder, screen)
    first.tab.type(step_fields[0], "9")
    second.tab.type(step_fields[0], "6")
    second.tab.type(step_fields[1], "1")
    second.save()
    wait(each(0s, 5s))
    for _ in 0..2 {
      first.save()
      expect first.tab.screen().contains("This changed to “6”") and step_departures(alder) == [6, 1]
    }

    (choice, kept) = each<(Str, Count)>(("Keep mine", 9), ("Use theirs", 6))
    first.tab.click(choice)
    first.save()
    expect step_departures(alder) == [kept, 1]
  })
}

test "another planner's due date is kept, and is asked about if both changed it" with test_tabs {
  play(() => {
    (alder, _) = alder_and_birch()
    ((first, second), has_both) = (two_desks(alder, :district), each(false, true))
    first.tab.type(step_fields[0], "9")
    if has_both { first.tab.type("Sheets are due on", "2027-03-22") }
    second.tab.type("Sheets are due on", "2027-03-26")
    second.save()
    wait(5s)
    first.save()
    expect first.tab.is_visible("Keep mine") == has_both
    expect step_departures(alder) == if has_both { [4, 4] } else { [9, 4] }
    expect alder.planner.send(Server.district.settings()).due == time.Date.of(2027, 3, 26)
  })
}

test "a planner who has typed over a number is shown it, even if it's put back as it first was"
    with test_tabs {
  play(() => {
    (first, second) = two_desks(alder_and_birch().0, :district)
    first.tab.type(step_fields[1], "2")
    for number in ["1", "4"] {
      second.tab.type(step_fields[0], number)
      second.save()
      wait(5s)
      first.tab.type(step_fields[0], "9")
      expect first.beside(0) == "Saved: {number}"
    }
  })
}

test "a planner who gives a school its own numbers keeps what another has just saved"
    with test_tabs {
  play(() => {
    ((alder, _), (pat, _)) = (alder_and_birch(), invited("pat", :planner))
    first = Desk(alder.planner, :school, alder.school_id)
    second = Desk(pat, each(:district, :school), alder.school_id)
    first.tab.click(own_switch)
    first.tab.type(step_fields[0], "9")
    if second.screen is :school { second.tab.click(own_switch) }
    second.tab.type(step_fields[1], "1")
    second.save()
    wait(5s)
    first.save()
    expect step_departures(alder) == [9, 1]
  })
}

test "a school's screen follows the district's numbers, and asks nothing if none was typed"
    with test_tabs {
  play(() => {
    (alder, _) = alder_and_birch()
    desk = Desk(alder.planner, :school, alder.school_id)
    for leaving in [1, 2, 3] {
      if leaving == 3 { desk.tab.click(own_switch) }
      set_district_departures(alder.planner, at_every_step(leaving))
      wait(5s)
    }

    desk.save()
    set_district_departures(alder.planner, at_every_step(4))
    expect step_departures(alder) == [3, 3]
  })
}

test "a planner who is typing is told when another turns the school's own numbers off"
    with test_tabs {
  play(() => {
    (alder, _) = alder_and_birch()
    set_own_departures(alder.planner, alder.school_id, at_two_steps(each(4, 2), 4, elsewhere: 4))
    (first, second) = two_desks(alder, :school)
    first.tab.type(step_fields[0], "9")
    second.tab.click(own_switch)
    second.save()
    wait(each(0s, 5s))
    first.save()
    expect first.tab.screen().contains("has changed since") and not first.tab.is_checked(own_switch)
    expect step_departures(alder) == [4, 4]

    first.tab.click(own_switch)
    expect first.numbers() == ["4", "4"]
    first.save()
    saved = alder.planner.send(Server.schools.settings(alder.school_id)).departures
    expect saved.are_own and step_departures(alder) == [4, 4]
  })
}

test "departures are refused unless they have each grade's row, in order" {
  var rows = List.filled_by(Grade.all.size, i => Departures.zero().rows()[i])
  expect DepartureRows.of(rows) is not none
  if each(true, false) { rows.swap(1, 2) } else { rows.truncate(13) }
  expect DepartureRows.of(rows) is none
}

// Each seed takes about ten seconds, so for a longer search, allow more of them.
type Seed = Int where 0 <= it <= 11

type Gap = Int where 0 <= it <= 1

type Move =
  | enter(Gap, Count)
  | clear(Gap)
  | save
  | enter_and_save(Gap, Count)
  | answer(Bool)  // whether to keep their own
  | flip_switch
  | reload

// Generated lists seldom get as far as a question and its answer, so moves are drawn at these odds.
fn any_move(edit rng: random.Rng) -> Move {
  (gap, number) = (Gap(rng.below(2)), Count(3 + rng.below(4)))
  match rng.below(20) {
    0..=4 => :enter(gap, number)
    5..=8 => :enter_and_save(gap, number)
    9..=11 => :save
    12..=16 => :answer(rng.chance(0.7))
    17 => :clear(gap)
    18 => :flip_switch
    else => :reload
  }
}

fn Desk.has_fields(self) -> Bool { @tab.count(css(".departure-fields")) > 0 }

fn Desk.beside(self, gap: Gap) -> Text {
  position = gap + if @screen is :district { 2 } else { 1 }
  @tab.texts(css(".departure-fields > :nth-child({position}) small")).join(" ")
}

// What a step's field has, and what's written under it.
fn Desk.shown(self, gap: Gap) -> (Text, Text) {
  if @has_fields() { (@tab.value(step_fields[gap]), @beside(gap)) } else { ("", "") }
}

// A move that needs a field turns the school's own numbers on if there's none.
fn Desk.make(self, move: Move, edit entered: List<Count?>) {
  match move {
    :enter(gap, number) | :enter_and_save(gap, number) if @has_fields() => {
      @tab.type(step_fields[gap], "{number}")
      entered[gap] = number
      if move is :enter_and_save(_, _) { @save() }
    }
    :clear(gap) if @has_fields() => @tab.type(step_fields[gap], "")
    :answer(is_mine) => {
      choice = if is_mine { "Keep mine" } else { "Use theirs" }
      first = css(".departure-fields > :has(button):not(:has(button) ~ *) button", text: choice)
      if @tab.count(css("button", text: choice)) == 1 {
        @tab.click(choice)
      } else if @tab.count(first) == 1 {
        @tab.click(first)
      }
    }
    :save => @save()
    :reload => @tab.reload()
    else => if @screen is :school { @tab.click(own_switch) }
  }
}

test "whatever two planners do, a step only changes to what one entered with its number on screen" (
  seed: Seed,
) with test_tabs {
  set_time_limit(5m)
  play(() => {
    ((alder, birch), (pat, _)) = (alder_and_birch(), invited("pat", :planner))
    screens =
      each<(Screen, Screen)>((:district, :district), (:school, :school), (:school, :district))
    if screens.0 is :school and seed % 2 == 1 {
      set_own_departures(pat, alder.school_id, at_two_steps(5, 4, elsewhere: 4))
    }

    desks = [Desk(alder.planner, screens.0, alder.school_id), Desk(pat, screens.1, alder.school_id)]

    // Birch has no numbers of its own, so its sheet has the district's.
    casts = desks.map(desk => if desk.screen is :district { copy birch } else { copy alder })
    var entered = List.filled(2, List<Count?>.filled(2, none))
    var rng = random.new(seed)
    for _ in 0..60 {
      mover = rng.below(2)
      (desk, cast) = (desks[mover], casts[mover])
      (before, shown) = (copy cast.sheet().departures, [desk.shown(0), desk.shown(1)])
      desk.make(any_move(edit rng), edit entered[mover])
      after = copy cast.sheet().departures
      for gap, (field, beside) in shown {
        (was, now) = (before.by_grade[gap + 1], after.by_grade[gap + 1])

        // Turning a school's own numbers off is the one way to drop them unseen.
        if now == was or not desk.has_fields() { continue }
        expect entered[mover][gap] == now
        expect field == "{was}" or beside.contains("{was}")
      }

      if rng.chance(0.5) { wait(5s) }
    }

    // A form that refused everything would pass so far. Here it has to save or ask about a step.
    wait(5s)
    if not desks[0].has_fields() or desks[0].numbers().has("") { return }
    desks[0].save()
    for gap in 0..2 {
      if desks[0].beside(gap).contains("Keep mine") { return }
    }

    expect desks[0].numbers() == casts[0].sheet().departures.by_grade[1..3].map(it => "{it}")
    expect desks[0].tab.count(css(".field-error, .form-error")) == 0
  })
}
