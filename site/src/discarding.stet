// Asking a principal whether to discard a revision, and doing so.
import calls { Seen }
import drafts
import widgets/dialog
import widgets/toasts
import ../../share/figures { Figure, Figures }
import ../../src/revisions
import ../../src/sheets { OpenSheet }

// `typed` is what the form shows. Returns whether the revision was discarded.
pub fn ask_to_discard(sheet: OpenSheet, typed: Figures) -> Bool {
  (asked, closes) = (copy sheet.review, sheet.years.closes)
  var detail = "The saved changes and any unsaved typing will be lost. "
    + "The sheet goes back to its accepted figures and note."
  hidden = hidden_by_typing(asked.figures, typed)
  if not hidden.is_empty() {
    detail.add(" Where you've typed, the saved revision has: {hidden.join("; ")}.")
  }

  if not await dialog.confirm(
    "Discard this revision?",
    detail: detail,
    accept: "Discard it",
    decline: "Keep it",
    is_destructive: true,
  ) {
    return false
  }

  // What was typed in another tab would otherwise come back in the next revision.
  typing = drafts.all.filter(draft => draft.has_form)

  // allow(unchecked-edit): `asked` is what they were asked about, however it has changed since.
  await Server.revisions.discard(Seen.of(asked), closes)
  for draft in typing { drafts.discard(draft) }
  toasts.show("The revision is discarded.", kind: :success)
  true
}

// A field that's been typed in doesn't show what another principal has since saved there, and
// nobody discards figures that they weren't shown.
fn hidden_by_typing(saved: Figures, typed: Figures) -> List<Text> {
  var hidden = List<Text>()
  for entry in saved.entries {
    shown = typed.entries.first_where(it => it.grade == entry.grade)
    for figure in Figure.all {
      if entry.get(figure) is some(count) and shown?.get(figure) != count {
        hidden.push("{entry.grade.label} {field_name(figure)}, {count}")
      }
    }
  }

  if saved.note != typed.note and not saved.note.is_blank() {
    hidden.push("the note “{saved.note}”")
  }

  hidden
}

table field_name(figure: Figure) -> Str {
  :enrolled => "enrolled"
  :capacity => "room capacity"
  :places   => "new places"
}
