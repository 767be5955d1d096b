// A person's own name and password, and for a manager, the workplace's time zone.
import editing { Draft }
import text_search
import widgets/combobox
import widgets/toasts
import ../../src/account
import ../../src/workplace { TimeZones }
import ./layout { Field, Shell }

view AccountScreen() at "/account" in Shell {
  live me = await Server.account.me()

  <title>"Settings"</title>
  <div class="stack settings">
    <h1>"Settings"</h1>
    <NameForm name={@me.name}/>
    if @me.is_manager { <WorkplaceSettings/> }
    <PasswordForm/>
  </div>
}

view NameForm(name: account.UserName) {
  var draft = Draft.of(name)

  <form
    class="card"
    edits={edit @draft}
    key={1}
    on.submit={
      await Server.account.rename(form)
      toasts.show("Your name has been saved.", kind: :success)
    }
  >
    <Field label="Your name" value={edit @draft} required autocomplete="name"/>
    <footer><button>"Save name"</button></footer>
  </form>
}

view WorkplaceSettings() {
  live zones = Server.workplace.time_zones()

  if @zones is some(zones) { <TimeZoneForm zones={zones}/> }
}

view TimeZoneForm(zones: TimeZones) {
  var draft = Draft.of(zones.chosen)
  live matches =
    zones.all.filter(name => text_search.contains(name, @draft.text().replace(" ", "_")))

  <form
    class="card"
    edits={edit @draft}
    key={1}
    on.submit={
      await Server.workplace.set_time_zone(form)
      toasts.show("The time zone has been saved.", kind: :success)
    }
  >
    <div class="stack" style.--gap="0.375rem">
      <label for="zone">"Time zone"</label>
      <combobox.Combobox
        id="zone"
        form-part={edit @draft}
        text={@draft.text()}
        options={@matches}
        on.input={@draft.set(value)}
        on.pick={@draft.set(value)}
      >
        view row(name) { {name} }
      </combobox.Combobox>
      <small class="muted">"For the whole workplace. Leave begins at midnight here."</small>
    </div>
    <footer><button>"Save time zone"</button></footer>
  </form>
}

view PasswordForm() {
  <form
    class="card"
    on.submit={
      await Server.account.change_password(form)
      form.reset()
      toasts.show("Your password has been changed.", kind: :success)
    }
  >
    <Field
      label="Current password"
      name="old_password"
      type="password"
      required
      autocomplete="current-password"
    />
    <Field
      label="New password"
      name="new_password"
      type="password"
      required
      autocomplete="new-password"
    />
    <footer><button>"Change password"</button></footer>
  </form>
}
