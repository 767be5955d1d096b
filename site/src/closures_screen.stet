// The days on which the workplace is shut. Everyone can see them, and managers change them.
import icons { Icon }
import widgets/dialog
import ../../share/wording
import ../../src/closures { ListedClosure }
import ./layout { DialogButtons, Field, Shell }
import ./request_parts { DateTile }

view ClosuresScreen() at "/closures" in Shell {
  live overview = await Server.closures.overview()
  live upcoming = @overview.closures.filter(it => it.period.last >= @overview.today)
  live earlier = @overview.closures.filter(it => it.period.last < @overview.today).reversed()
  var is_adding = false

  // The dialog is drawn here, so that it stays if another manager's change moves its row to "Past".
  var ending_id: Text? = none

  <title>"Closures"</title>
  <header>
    <hgroup>
      <h1>"Closures"</h1>
      <p>"A closed day costs no leave, and no team needs cover on it."</p>
    </hgroup>
    if @overview.may_add {
      <button class="primary" on.click={@is_adding = true}>
        <Icon name={icons.plus}/>"New closure"
      </button>
    }
  </header>
  if @upcoming.is_empty() {
    <div class="empty">
      <Icon name={icons.calendar_off}/>
      <h2>"No closures coming up"</h2>
      <p>"Public holidays and shutdowns go here."</p>
    </div>
  }
  <ul class="list upcoming">
    for closure in @upcoming {
      <ClosureRow closure={closure} on.end_early={@ending_id = closure.id}/>
    }
  </ul>
  if not @earlier.is_empty() {
    <details>
      <summary>"Past ({@earlier.size})"</summary>
      <ul class="list earlier">
        for closure in @earlier { <ClosureRow closure={closure}/> }
      </ul>
    </details>
  }
  if @is_adding { <NewClosureDialog on.close={@is_adding = false}/> }
  if @overview.closures.first_where(it => it.id == @ending_id) is some(closure) {
    <EndEarlyDialog closure={closure} on.close={@ending_id = none}/>
  }
}

view ClosureRow(closure: ListedClosure, on.end_early) {
  live dates = wording.period(closure.period)

  fn remove() {
    (id, question) = (copy closure.id, "Remove {closure.name}?")
    detail =
      "Its days will cost leave again, even in leave that's approved, and teams will need cover."
    if await dialog.confirm(question, detail, accept: "Remove", is_destructive: true) {
      await Server.closures.remove(id)
    }
  }

  <li>
    <DateTile day={closure.period.first}/>
    <div class="about">
      <strong>{closure.name}</strong>
      <small>"{@dates} · {wording.weekdays(closure.period)}"</small>
    </div>
    if closure.may_end_early { <button on.click={on.end_early()}>"End it early"</button> }
    if closure.may_remove {
      <button
        class="ghost icon"
        aria-label="Remove {closure.name}, {@dates}"
        data-tip="Remove"
        on.click={await remove()}
      >
        <Icon name={icons.trash_2}/>
      </button>
    }
  </li>
}

view NewClosureDialog(on.close) {
  <dialog.Dialog aria-label="Add a closure" on.close={on.close()}>
    <h2>"Add a closure"</h2>
    <p class="muted">"Leave that's already approved for these days stops costing anything."</p>
    <form
      on.submit={
        _ = await Server.closures.add(form)
        on.close()
      }
    >
      <Field label="Name" name="name" placeholder="Easter" required autofocus autocomplete="off"/>
      <div class="pair">
        <Field label="First day" name="first" type="date" required/>
        <Field label="Last day" name="last" type="date" required/>
      </div>
      <DialogButtons accept="Add closure" on.close={on.close()}/>
    </form>
  </dialog.Dialog>
}

view EndEarlyDialog(closure: ListedClosure, on.close) {
  <dialog.Dialog aria-label="End a closure early" on.close={on.close()}>
    <h2>"End {closure.name} early"</h2>
    <p>"Closed {wording.period(closure.period)}."</p>
    <p class="muted">
      "The days that reopen will cost leave again, even in leave that's approved, and teams will need cover."
    </p>
    <form
      on.submit={
        await Server.closures.end_early(closure.id, form)
        on.close()
      }
    >
      <Field label="New last day" name="last" type="date" required autofocus/>
      <DialogButtons accept="Save" on.close={on.close()}/>
    </form>
  </dialog.Dialog>
}
