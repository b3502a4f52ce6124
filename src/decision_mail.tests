import server/scenarios { checkpoint, last_as_reply, wait }
import ./decisions { accepting, returning }
import ./main { play }
import ./people { invited }
import ./sheets { Cast, proposing }

test "a school's principals are mailed each decision, and nobody else is" with scenarios {
  play(() => {
    (cast, _) = (Cast(), invited("bo"))
    cast.hand_in(proposing(1, 1, 1))
    (since, outcome) = (checkpoint(), each(Outcome.accepted, Outcome.returned))
    cast.planner.send(if outcome is :accepted { accepting(cast) } else { returning(cast) })
    wait(1m)

    mails = since.outgoing_calls("MAIL ann@example.com")
    expect mails.size == 1 and since.outgoing_calls("MAIL bo@example.com").is_empty()
    expect last_as_reply(mails).contains("The sheet for Oak was {outcome.name}.")
    expect last_as_reply(mails).contains("https://app.example/sheets/{cast.school_id}")
  })
}
