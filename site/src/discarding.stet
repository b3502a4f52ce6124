// Asking a principal whether to discard a revision, and doing so.
import calls { Seen }
import drafts
import widgets/dialog
import widgets/toasts
import ../../src/revisions
import ../../src/sheets { OpenSheet }

// Returns whether the revision was discarded.
pub fn ask_to_discard(sheet: OpenSheet) -> Bool {
  (asked, closes) = (copy sheet.review, sheet.years.closes)
  if not await dialog.confirm(
    "Discard this revision?",
    detail: "The saved changes and any unsaved typing will be lost. The sheet goes back to its accepted figures and note.",
    accept: "Discard it",
    decline: "Keep it",
    is_destructive: true,
  ) {
    return false
  }

  // What was typed in another tab would otherwise come back in the next revision.
  typing = drafts.all.filter(draft => draft.has_form)

  // allow(unchecked-edit): `asked` is what they were asked about, however it has changed since.
  await Server.revisions.discard(Seen.of(asked), closes)
  for draft in typing { drafts.discard(draft) }
  toasts.show("The revision is discarded.", kind: :success)
  true
}
