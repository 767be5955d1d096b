// The forms that invite someone and set their allowance.
import editing { Draft }
import widgets/dialog
import ../../src/balances { Grant }
import ../../src/people { ListedPerson }
import ./layout { DialogButtons, Field }

pub view InviteDialog(year: Int, on.close) {
  <dialog.Dialog aria-label="Invite someone" on.close={on.close()}>
    <h2>"Invite someone"</h2>
    <p class="muted">"They'll get an email with a link to choose their password."</p>
    <form
      on.submit={
        await Server.people.invite(form)
        on.close()
      }
    >
      <Field label="Their name" name="name" required autocomplete="off"/>
      <Field label="Their email" name="email" type="email" required autocomplete="off"/>
      <div class="pair">
        <Field label="Days off in {year}" name="days" type="number" required/>
        <Field label="Days in each later year" name="later_days" type="number" required/>
      </div>
      <DialogButtons accept="Send invitation" on.close={on.close()}/>
    </form>
  </dialog.Dialog>
}

pub view AllowanceDialog(person: ListedPerson, on.close) {
  live saved = Grant {
    year: person.this_year.year,
    days: person.this_year.allowance,
    later_days: person.next_year.allowance,
  }

  var draft = Draft.of(@saved)

  <dialog.Dialog aria-label="Allowance" on.close={on.close()}>
    <h2>"{person.name}'s allowance"</h2>
    <p class="muted">"Unused days don't carry over by themselves. Add any to {@saved.year}'s."</p>
    <form
      edits={edit @draft}
      key={person.id}
      on.submit={
        await Server.balances.set_allowance(person.id, form)
        on.close()
      }
    >
      <div class="pair">
        <Field label="Days off in {@saved.year}" type="number" value={edit @draft.days} required/>
        <Field
          label="Days in each later year"
          type="number"
          value={edit @draft.later_days}
          required
        />
      </div>
      <DialogButtons accept="Save" on.close={on.close()}/>
    </form>
  </dialog.Dialog>
}
