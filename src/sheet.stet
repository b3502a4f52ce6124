// What's saved about a school's sheet.
import ../share/figures { Figures, GradePlaces }

// A sheet stays `returned` while it's being corrected. Changing an accepted one makes it a draft,
// and discarding that makes it accepted again.
pub type Stage = draft | handed_in | returned | accepted

pub data Sheet {
  figures: Figures = Figures {},
  stage: Stage = :draft,
  handed_in_by: Text = "",
  before_revision: Figures? = none,  // Read this through `last_accepted`.
  is_untouched: Bool = false,        // A close made it, and no principal has saved it since.
}

// The figures that the public places were accepted on.
pub fn Sheet.last_accepted(self) -> Figures? {
  if @stage is :accepted { @figures } else { @before_revision }
}

// The places that were last accepted. They're kept apart from the sheet, so that visitors can go on
// seeing them during a revision, and never need to be shown a private row.
pub data Offer { places: List<GradePlaces>, accepted_at: Moment }

pub type Step =
  | handed_in
  | taken_back
  | returned
  | accepted
  | revision_begun
  | year_closed
  | revision_discarded

// One step in a sheet's history. `places` is the sheet's total at the time, and `closes` counts the
// years that had closed before it.
pub data Event { step: Step, by_id: Text, at: Moment, places: Int, note: Text, closes: Size = 0 }
