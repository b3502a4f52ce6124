// The buttons that accept a sheet, return it or take it back.
import calls
import icons { Icon }
import widgets/dialog
import widgets/toasts
import ../../src/decisions { Reason }
import ../../src/sheets { OpenSheet }

pub view Decisions(sheet: OpenSheet) {
  live review = sheet.review
  live closes = sheet.years.closes
  live decision = calls.deciding_on(@review)
  live is_sound = @review.figures.fault(@review.departures) is none
  var is_returning = false

  fn accept() {
    places = @review.figures.total_places().with_noun("place", "places")
    detail = "Visitors will see {places} at {sheet.profile.name} straight away."
    if not await dialog.confirm(
      "Accept this sheet?",
      detail: detail,
      accept: "Accept and publish",
    ) {
      return
    }

    await Server.decisions.accept(@decision.seen, closes_shown: @closes)
    toasts.show("The places are published.", kind: :success)
  }

  if sheet.may_edit {
    if @review.stage is :handed_in {
      <button on.click={await Server.decisions.take_back(@decision.seen, closes_shown: @closes)}>
        "Take back"
      </button>
    }
  } else if @review.stage is :handed_in | :accepted {
    <button on.click={@is_returning = true}><Icon name={icons.undo_2}/>"Return"</button>
    if @review.stage is :handed_in and sheet.may_accept {
      <button class="primary" disabled={not @is_sound} on.click={await accept()}>
        <Icon name={icons.check}/>"Accept"
      </button>
    }
  }

  if @is_returning {
    <ReturnDialog
      is_published={sheet.published is not none}
      on.send={
        await Server.decisions.send_back(@decision.seen, value, closes_shown: @closes)
        @is_returning = false
      }
      on.close={@is_returning = false}
    />
  }
}

view ReturnDialog(is_published: Bool, on.send: Reason, on.close) {
  fn send(reason: Reason) { await on.send(reason) }

  <dialog.AlertDialog aria-label="Return this sheet" on.close={on.close()}>
    <h2>"Return this sheet"</h2>
    <form on.submit={await send(form)}>
      <label>"What has to change?" <textarea name="reason" autofocus></textarea></label>
      if is_published {
        <p class="muted">"Visitors keep seeing the places that were last accepted."</p>
      }
      <footer>
        <button type="button" on.click={on.close()}>"Cancel"</button>
        <button class="primary">"Return to the school"</button>
      </footer>
    </form>
  </dialog.AlertDialog>
}
