// The form that asks for leave. It checks the dates as they're chosen.
import calls
import time { Date }
import widgets/toasts
import ../../share/periods { Period }
import ../../share/wording
import ../../src/planner
import ../../src/requests
import ./day_picker { DayPicker }
import ./layout { Field }
import ./verdict { VerdictPanel }

pub view PlannerForm(today: Date) {
  var first: Date? = none
  var last: Date? = none
  var note = ""  // The Proposal can't hold this, since it goes away while a date is half typed.
  live chosen = if @first is some(first) and @last is some(last) and first <= last {
    some(Period { first, last })
  } else {
    none
  }

  fn choose(dates: Period?) { (@first, @last) = (dates?.first, dates?.last) }

  fn start_over() {
    choose(none)
    @note = ""
  }

  <DayPicker today={today} chosen={@chosen} on.choose={choose(value)}/>
  <div class="pair">
    <Field label="First day" type="date" value={edit @first}/>
    <Field label="Last day" type="date" value={edit @last}/>
  </div>
  if @chosen is some(dates) {
    <Proposal dates={dates} note={edit @note} on.pick={choose(value)} on.sent={start_over()}/>
  } else if @first is not none and @last is not none {
    <p class="alert warning">"The last day can't be before the first."</p>
  }
}

view Proposal(dates: Period, edit note: Text, on.pick: Period, on.sent) {
  live latest = Server.planner.try_dates(dates)

  // The last verdict stays while the next is on its way, so that the form doesn't jump.
  live shown = calls.keep_previous(@latest)

  verdict = @shown.value else return
  is_short = not verdict.problems.is_empty()

  <VerdictPanel verdict={verdict} on.pick={on.pick(value)}/>
  <form
    class="send"
    on.submit={
      sent = await Server.requests.ask(dates, is_short, form)
      toasts.show("You've asked for {wording.period(sent.period)}.", kind: :success)
      await on.sent()
    }
  >
    <Field
      label="Note for your manager"
      name="note"
      value={edit @note}
      placeholder="Optional"
      autocomplete="off"
    />
    <button class.primary={not is_short} disabled={not verdict.may_ask or @shown.is_stale}>
      if is_short and verdict.may_ask { "Ask anyway" } else { "Send request" }
    </button>
  </form>
}
