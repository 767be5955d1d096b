// A request's verdict, and the buttons that act on it. Each sends the terms that were shown, and
// the server checks everything again.
import calls
import widgets/dialog
import widgets/toasts
import ../../share/periods { Period }
import ../../share/wording
import ../../src/decisions
import ../../src/request { Note }
import ../../src/requests
import ../../src/review { Review }
import ./layout { DialogButtons }
import ./verdict { VerdictPanel }

// `children` are drawn between the verdict and the buttons.
pub view RequestActions(shown: Review, children: view()) {
  live decision = calls.deciding_on(shown.summary.terms)

  // While the Decline dialog is open, this is the note that it starts with.
  var declining: Text? = none

  fn approve() {
    await Server.decisions.approve(@decision.seen)
    toasts.show("{shown.summary.name}'s leave is approved.", kind: :success)
  }

  fn withdraw() {
    if await dialog.confirm("Withdraw this request?", accept: "Withdraw it", decline: "Keep it") {
      await Server.requests.withdraw(@decision.seen)
    }
  }

  fn cancel() {
    detail = "The allowance gets {wording.days(shown.summary.cost)} back."
    if await dialog.confirm(
      "Cancel this leave?",
      detail,
      accept: "Cancel it",
      decline: "Keep it",
      is_destructive: true,
    ) {
      await Server.decisions.cancel(@decision.seen)
    }
  }

  fn put_back() {
    await Server.decisions.put_back(@decision.seen)
    toasts.show("The leave has been put back.", kind: :success)
  }

  // Only its owner can move a request, so a manager passes the suggestion on instead.
  action use_suggestion(period: Period) {
    skip if running

    dates = wording.period(period)
    if not shown.may_change {
      @declining = "Could you take {dates} instead?"
    } else if await dialog.confirm("Ask for {dates} instead?", accept: "Move request") {
      await Server.requests.move_to(@decision.seen, period)
    }
  }

  if shown.verdict is some(verdict) {
    <VerdictPanel verdict={verdict} on.pick={use_suggestion(value)}/>
  }
  children()
  if shown.may_decide or shown.may_change or shown.may_cancel or shown.may_put_back {
    <div class="row">
      if shown.may_decide {
        <button
          class="primary"
          disabled={not shown.summary.problems.is_empty()}
          on.click={await approve()}
        >
          "Approve"
        </button>
        <button on.click={@declining = ""}>"Decline"</button>
      }
      if shown.may_change { <button on.click={await withdraw()}>"Withdraw"</button> }
      if shown.may_cancel { <button on.click={await cancel()}>"Cancel leave"</button> }
      if shown.may_put_back { <button on.click={await put_back()}>"Put it back"</button> }
    </div>
  }
  if @declining is some(note) {
    <DeclineDialog
      name={shown.summary.name}
      note={note}
      on.decline={await Server.decisions.decline(@decision.seen, value.note)}
      on.close={@declining = none}
    />
  }
}

data Reason { note: Note }

view DeclineDialog(name: Str, note: Str, on.decline: Reason, on.close) {
  <dialog.Dialog aria-label="Decline this request" on.close={on.close()}>
    <h2>"Decline {name}'s request"</h2>
    <form
      on.submit={
        // allow(unchecked-edit): The note starts as a suggestion, and replaces nothing that's saved.
        await on.decline(form)
        on.close()
      }
    >
      <label>"Say why, or what would work" <textarea name="note" value={note}></textarea></label>
      <DialogButtons accept="Decline it" on.close={on.close()}/>
    </form>
  </dialog.Dialog>
}
