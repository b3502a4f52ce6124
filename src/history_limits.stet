// A sheet's history is kept for ever, so a school mustn't be able to add to it without end. Once it
// has handed its sheet in, it can only do so again after a decision or a take-back, and it can only
// begin another revision after an acceptance or a discard. So limiting take-backs and discards is
// enough, and never stops a hand-in.
import ./sheet { Event, Step }

pub const max_take_backs = 50
pub const max_discards = 50

// Here and below, `history` has the newest step first.
pub fn may_take_back(history: [Event]) -> Bool {
  times_since_decision(history, :taken_back) < max_take_backs
}

pub fn may_discard(history: [Event]) -> Bool {
  times_since_decision(history, :revision_discarded) < max_discards
}

// Counts from the planner's last decision or the year's start.
fn times_since_decision(history: [Event], step: Step) -> Int {
  var times = 0
  for event in history {
    if event.step is :accepted | :returned | :year_closed { break }
    if event.step == step { times += 1 }
  }

  times
}
