// What's saved about a school's sheet.
import ../share/figures { Figures }

// A sheet stays `returned` while it's being corrected. Changing an accepted one makes it a draft.
pub type Stage = draft | handed_in | returned | accepted

pub data Sheet { figures: Figures = Figures {}, stage: Stage = :draft, handed_in_by: Text = "" }
