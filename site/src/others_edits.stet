// Lets one press of Save go through when another planner has changed only other parts of a form.
//
// After someone else's save, a form stops the first handler that reads its Edit, even if it has
// nothing to ask. So a Save button's `on.click` passes `form` to one of these, which need do
// nothing more. The submit that follows is then only stopped by a part that both have changed. Each
// form has its own, since `form` can't be passed to a generic function.
import calls { Edit }
import ../../src/district { Settings }
import ../../src/schools { SchoolDepartures }

pub fn take_in_for_district(_change: Edit<Settings>) {}

// Skip this while the school's own numbers are off, so that a planner who was typing is told if
// someone else has turned them off.
pub fn take_in_for_school(_change: Edit<SchoolDepartures>) {}
