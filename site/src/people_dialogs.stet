// The forms that invite someone, and set their allowance and their week.
import calls
import editing { Draft }
import widgets/dialog
import ../../src/balances { Grant }
import ../../src/people { ListedPerson }
import ../../src/schedules
import ./layout { DialogButtons, Field }
import ./week_summary { WeekSummary }

pub view InviteDialog(year: Int, on.close) {
  <dialog.Dialog aria-label="Invite someone" on.close={on.close()}>
    <h2>"Invite someone"</h2>
    <p class="muted">"They'll get an email with a link to choose their password."</p>
    <form
      on.submit={
        await Server.people.invite(form)
        on.close()
      }
    >
      <Field label="Their name" name="name" required autocomplete="off"/>
      <Field label="Their email" name="email" type="email" required autocomplete="off"/>
      <div class="pair">
        <Field label="Days off in {year}" name="days" type="number" required/>
        <Field label="Days in each later year" name="later_days" type="number" required/>
      </div>
      <DialogButtons accept="Send invitation" on.close={on.close()}/>
    </form>
  </dialog.Dialog>
}

pub view AllowanceDialog(person: ListedPerson, on.close) {
  live saved = Grant {
    year: person.this_year.year,
    days: person.this_year.allowance,
    later_days: person.next_year.allowance,
  }

  var draft = Draft.of(@saved)

  <dialog.Dialog aria-label="Allowance" on.close={on.close()}>
    <h2>"{person.name}'s allowance"</h2>
    <p class="muted">"Unused days don't carry over by themselves. Add any to {@saved.year}'s."</p>
    <form
      edits={edit @draft}
      key={person.id}
      on.submit={
        await Server.balances.set_allowance(person.id, form)
        on.close()
      }
    >
      <div class="pair">
        <Field label="Days off in {@saved.year}" type="number" value={edit @draft.days} required/>
        <Field
          label="Days in each later year"
          type="number"
          value={edit @draft.later_days}
          required
        />
      </div>
      <DialogButtons accept="Save" on.close={on.close()}/>
    </form>
  </dialog.Dialog>
}

pub view WeekDialog(person: ListedPerson, on.close) {
  live decision = calls.deciding_on(person.weeks)
  live week = person.weeks.current

  <dialog.Dialog aria-label="Working week" on.close={on.close()}>
    <h2>"{person.name}'s working week"</h2>
    <WeekSummary weeks={person.weeks}/>
    <form
      on.submit={
        await Server.schedules.set_week(@decision.seen, form)
        on.close()
      }
    >
      <fieldset name="week">
        <legend>"Days worked"</legend>
        <div class="row" style.--gap="0.5rem 0.875rem">
          <label><input type="checkbox" name="week.monday" checked={@week.monday}/>"Mon"</label>
          <label><input type="checkbox" name="week.tuesday" checked={@week.tuesday}/>"Tue"</label>
          <label>
            <input type="checkbox" name="week.wednesday" checked={@week.wednesday}/>"Wed"
          </label>
          <label><input type="checkbox" name="week.thursday" checked={@week.thursday}/>"Thu"</label>
          <label><input type="checkbox" name="week.friday" checked={@week.friday}/>"Fri"</label>
        </div>
      </fieldset>
      <Field label="From" name="first" type="date" value={person.today} required/>
      <p class="muted">
        "This replaces whatever was planned from that day on. Their allowance stays as it is."
      </p>
      <DialogButtons accept="Save" on.close={on.close()}/>
    </form>
  </dialog.Dialog>
}
