import calls { Edit, Seen }
import server/access_test { Customer }
import server/request_search
import server/scenarios { TestClient, anonymous }
import server/two_worlds
import ../share/departures { Departures }
import ../share/grades
import ../share/samples { at_every_step, at_two_steps, proposing }
import ./main { play }
import ./people
import ./school { Profile }
import ./schools
import ./testing/cast { Cast }
import ./testing/clients { id_of, invited, signed_in }
import ./testing/planning {
  name_year, regrade, set_district_departures, set_own_departures, usual_profile,
}
import ./testing/sample_schools { blank_oak }

// This fails if a user can see or change what's another's, or use what's only for staff. It finds
// each export by itself.
test "each route keeps users apart" with scenarios {
  set_time_limit(5m)
  access_test.run(play, set_up_users, [
    :shared("/_calls/account/join"),
    :shared("/_calls/reset/*"),
    :shared("/places.csv"),
    :shared("/years/:year/places.csv"),
    :shared("/_calls/places/directory"),
    :shared("/_calls/places/closed"),
  ])
}

// A proof says nothing of a request that panics, and doesn't cover the guarded rule about names.
// Each seed takes several seconds, so for a longer search, give `each` more of them.
test "no request breaks a rule or gets a 500" with scenarios {
  set_time_limit(5m)

  // Joining is always refused, and a reset takes a code from a mail. Each has its own scenes.
  except: [Str] = ["POST /_calls/account/join", "POST /_calls/reset/set_password"]
  request_search.run(play, each(0, 1, 2, 3), set_up_for_search, except: except)
}

// The access test lets a `:shared` route send anything. This one plays a scene twice, changing only
// a secret, and fails if any route then sends an outsider something different.
test "only staff can tell what a member's email address is" with scenarios {
  set_time_limit(5m)
  two_worlds.run(play, worlds => {
    (cast, (bo, _)) = (blank_oak(), invited("bo"))
    (admin, outsiders) = (cast.planner, [bo, anonymous(), copy cast.principal])
    _ = worlds.secretly_either(
      owner: admin,
      outsiders: outsiders,
      () => admin.post_call(Server.people.invite("Cy", "cy@example.com", :principal)),
      () => admin.post_call(Server.people.invite("Cy", "cyd@example.com", :principal)),
    )

    // Cy shares Ann's school, so a decision about its sheet has Cy's address close at hand.
    cy = admin.send(Server.people.list()).first_where(it => it.name == "Cy")
      else panic("not listed")
    admin.send(Server.schools.add_principal(cast.school_id, cy.id))
    cast.hand_in(proposing(1, 1, 1))
    seen = Seen.of(cast.sheet())
    for outsider in outsiders { cast.try_deciding(outsider, seen) }

    expect cast.sheet().stage is :draft
    set_up_revision(cast, "Elm")
  })
}

// List what a lower role may use after `except`, so that a route that's added later is refused too.
const only_for_admins = """
  /_calls/people/* except /_calls/people/list /_calls/people/invite /_calls/people/withdraw
  /_calls/people/set_disabled
  """

// This is called for each of two users, on one server. If the test can't make an export work, it
// prints a line to add here, and a release waits for that.
fn set_up_users(name: Str) -> Customer {
  (admin, signed_out) = (signed_in("admin"), invited("old-{name}").0)
  expect signed_out.post("/_calls/sign_out", "").status() == 204
  ((clerk, _), (leaver, leaver_id)) =
    (invited("clerk-{name}", :planner), invited("left-{name}", :planner))
  cast = Cast(admin, invited(name), usual_profile("{name} school"))
  cast.hand_in(proposing(1, 1, 1))
  set_up_revision(cast, "{name} annex")
  set_up_upper_schools(admin, name)
  Customer {
    people: [cast.principal],
    staff: [copy admin, copy clerk],  // They may see every user's data.
    staff_only: [
      "/_calls/people/*", "/_calls/schools/*", "/_calls/district/*", "/_calls/decisions/accept",
      "/_calls/decisions/send_back", "/_calls/school_year/*",
    ],
    refused: [(signed_out, "/_calls/account/my_name"), (clerk, only_for_admins)],
    leavers: [(leaver, admin.new_call(Server.people.set_disabled(leaver_id, true)))],
  }
}

// The search replays parts of this in other orders, so it takes a sheet through every stage.
fn set_up_for_search(name: Str) -> Customer {
  planner = signed_in("admin")
  cast = Cast(planner, invited(name), usual_profile("{name} school"))
  set_own_departures(planner, cast.school_id, at_two_steps(1, 0))
  set_district_departures(planner, at_every_step(2))
  regrade(planner, cast.school_id, :pre_k, :grade_1)
  regrade(planner, cast.school_id, :kindergarten, :grade_2)
  cast.hand_in(proposing(1, 1, 1))
  cast.take_back()
  cast.hand_in(proposing(2, 1, 1))
  cast.send_back()
  cast.publish(proposing(3, 1, 1))
  cast.save_draft(proposing(5, 1, 1))
  cast.discard()
  cast.hand_in(proposing(4, 1, 1))

  // A replayed change only goes through if the value is as it was, so these end where they began.
  set_district_departures(planner, at_every_step(0))
  for year in [2027, 2028, 2027] { name_year(planner, year) }

  // Chance seldom changes a role, or withdraws an invitation that's still open.
  planner.send(Server.people.invite("new-{name}", "new-{name}@example.com", :principal))
  invitee_id = id_of(planner, "new-{name}")
  planner.send(Server.people.set_role(invitee_id, :planner))
  planner.send(Server.people.withdraw(invitee_id))
  Customer { people: [cast.principal], staff: [planner] }
}

// Gives the principal another school, which has a revision to discard.
fn set_up_revision(first: Cast, name: Str) {
  cast = first.with_school(usual_profile(name))
  cast.publish(proposing(1, 1, 1))
  cast.save_draft(proposing(2, 1, 1))
  cast.discard()
  cast.save_draft(proposing(3, 1, 1))
}

// The test changes one input at a time, so by itself it can't raise a first grade past the last, or
// make up a number of departures for every grade.
fn set_up_upper_schools(planner: TestClient, name: Str) {
  for lowest in grades.between(:grade_6, :grade_12) {
    profile = Profile {
      name: "{name} from {lowest.label}",
      neighborhood: "",
      lowest,
      highest: :grade_12,
    }

    id = planner.send(Server.schools.add(profile))
    _ = planner.send(Server.schools.set_profile(id, Edit.of(profile, Profile {
      ..profile,
      neighborhood: "Harbor",
    })))

    set_own_departures(planner, id, none)
    set_own_departures(planner, id, Departures.zero())
  }
}
