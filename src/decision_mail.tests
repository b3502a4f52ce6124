import server/scenarios { becomes_true, checkpoint, kill, last_as_reply, set_peer, start, wait }
import ../share/figures { Figures }
import ../share/samples { proposing }
import ./main { play }
import ./people
import ./schools
import ./testing/clients { invited }
import ./testing/sample_schools { blank_oak }

test "a school's principals are mailed each decision, and nobody else is" with scenarios {
  play(() => {
    (cast, _) = (blank_oak(), invited("bo"))
    cast.hand_in(proposing(1, 1, 1))
    (since, outcome) = (checkpoint(), each(Outcome.accepted, Outcome.returned))
    cast.planner.send(if outcome is :accepted { cast.accepting() } else { cast.returning() })
    wait(1m)

    mails = since.outgoing_calls("MAIL ann@example.com")
    expect mails.size == 1 and since.outgoing_calls("MAIL bo@example.com").is_empty()
    expect last_as_reply(mails).contains("The sheet for Oak was {outcome.name}.")
    expect last_as_reply(mails).contains("https://app.example/sheets/{cast.school_id}")
  })
}

test "a mail that's still waiting is dropped for someone who has left the school" with scenarios {
  play(() => {
    cast = blank_oak()
    _ = cast.add_principal("bo")
    cast.hand_in(proposing(1, 1, 1))
    set_peer("smtp", :down)
    since = checkpoint()
    cast.accept()
    wait(5s)

    cast.planner.send(
      each(
        Server.schools.remove_principal(cast.school_id, cast.principal_id),
        Server.people.set_disabled(cast.principal_id, true),
        Server.people.set_role(cast.principal_id, :planner),
      )
    )

    // Bo's mail was queued with Ann's, and shows that hers would have outlasted all of this.
    kill()
    start([])
    set_peer("smtp", :ok)
    expect becomes_true(15m, () => since.outgoing_calls("MAIL bo@example.com").size == 1)
    wait(30m, jumps: 30)
    expect since.outgoing_calls("MAIL").size == 1
  })
}

test "a school's note and a planner's reason stay out of the mail and the log" with scenarios {
  play(() => {
    (cast, since) = (blank_oak(), checkpoint())
    cast.hand_in(Figures { ..proposing(1, 1, 1), note: "The annex leaks." })
    cast.send_back("Count the hall too.")
    wait(1m)
    expect since.places_reached("The sheet for Oak") == [:mail("ann@example.com")]
    expect since.places_reached(each("annex leaks", "Count the hall")).is_empty()
  })
}
