// Refuses a hand-in from a screen that has missed a return, by counting the sheet's returns.
import calls
import server/private_rows { Private }
import ./access { Folder }
import ./sheet { Event }
import ./state { State }

// The history is never rewritten, so a screen with as many returns as it has showed the latest.
pub fn check_shown(db: State, folder: Folder, shown: Int) {
  spec returned = times_returned(db, folder.id)
  claim if folder.is_own() { fails == (returned > 0 and shown != returned) }

  reasons = return_reasons(db, folder)
  if reasons.first() is some(latest) and shown != reasons.size {
    fail calls.invalid("This sheet has been returned. Before you hand it in, read why: {latest}")
  }
}

// The reason for each of the sheet's returns in the open year, with the newest first.
fn return_reasons(db: State, folder: Folder) -> List<Text> {
  claim if folder.is_own() { result.size == times_returned(db, folder.id) }

  (id, closes) = (folder.id, db.years.closes)
  var reasons = List<Text>()
  var steps = db.history.all().under(id).reversed()
  prove returns_among(steps.rows_left(), id, closes)
    == returns_among(db.history.contents(), id, closes)
  prove returns_among(steps.rows_left(), id, closes).size() == times_returned(db, id)
  loop {
    invariant if folder.is_own() {
      reasons.size + returns_among(steps.rows_left(), id, closes).size() == times_returned(db, id)
    }

    spec left = steps.rows_left()
    row = steps.next() else {
      prove returns_among(left, id, closes) == SpecMap<(Text, Text), Private<Event>>()
      break
    }

    stored = row.value()
    proof one_step_fewer(left, steps.rows_left(), row.key(), id, closes)
    event = folder.step(stored)
    if event.step is :returned and event.closes == closes { reasons.push(event.note) }
  }

  reasons
}

// ## The same count, for claims, and its proof

pub spec fn times_returned(db: State, id: Str) -> Int {
  returns_among(db.history.contents(), id, db.years.closes).size()
}

spec fn returns_among(
  steps: SpecMap<(Text, Text), Private<Event>>,
  id: Str,
  closes: Int,
) -> SpecMap<(Text, Text), Private<Event>> {
  steps.filter((key, stored) => {
    key.0 == id
      and stored.read(private_rows.read_as(id)) is some(event)
      and event.step is :returned
      and event.closes == closes
  })
}

// Passing a step leaves one return fewer if it was one, and otherwise as many.
proof fn one_step_fewer(
  steps: SpecMap<(Text, Text), Private<Event>>,
  rest: SpecMap<(Text, Text), Private<Event>>,
  key: (Text, Text),
  id: Str,
  closes: Int,
) {
  claim if rest == steps.without(key) {
    returns_among(rest, id, closes).size() + Int(returns_among(steps, id, closes).has(key))
      == returns_among(steps, id, closes).size()
  }

  if rest == steps.without(key) {
    before = returns_among(steps, id, closes)
    prove before.without(key).size() + Int(before.has(key)) == before.size()
    prove returns_among(rest, id, closes) == before.without(key)
    prove returns_among(rest, id, closes).size() == before.without(key).size()
  }
}
