// Where a sheet stands, as people are told it. The ones that need a planner come first.

pub table Status | label: Str        | tone: Literal {
  handed_in      | "Awaiting review" | "primary"
  returned       | "Returned"        | "warning"
  not_started    | "Not started"     | "neutral"
  draft          | "Draft"           | "hue-4"
  revising       | "Being revised"   | "hue-4"
  accepted       | "Accepted"        | "success"
}

pub fn Status.is_with_school(self) -> Bool { self is not :handed_in | :accepted }
