// The forms that add a team and edit one.
import editing { Draft }
import text_search
import widgets/combobox { Option }
import widgets/dialog
import ../../src/teams { Details, ListedTeam, Profile }
import ./layout { DialogButtons, Field }

pub view NewTeamDialog(people: [Profile], on.close) {
  var draft = Draft<Details>.blank()

  <dialog.Dialog aria-label="Add a team" on.close={on.close()}>
    <h2>"Add a team"</h2>
    <form
      edits={edit @draft}
      key={1}
      on.submit={
        _ = await Server.teams.add(form)
        on.close()
      }
    >
      <TeamFields team={edit @draft} people={people}/>
      <DialogButtons accept="Add team" on.close={on.close()}/>
    </form>
  </dialog.Dialog>
}

pub view EditTeamDialog(team: ListedTeam, people: [Profile], on.close) {
  var draft = Draft.of(team.details)

  <dialog.Dialog aria-label="Edit team" on.close={on.close()}>
    <h2>"Edit team"</h2>
    <form
      edits={edit @draft}
      key={team.id}
      on.submit={
        await Server.teams.update(team.id, form)
        on.close()
      }
    >
      <TeamFields team={edit @draft} people={people}/>
      <DialogButtons accept="Save" on.close={on.close()}/>
    </form>
  </dialog.Dialog>
}

view TeamFields(edit team: Draft<Details>, people: [Profile]) {
  var search = ""
  live chosen = @team.members.map(member => option_for(member.text(), people))
  live offered = people.filter(person => text_search.contains(person.name, @search)).map(option_of)

  <Field label="Team name" value={edit @team.name} placeholder="Front desk" required autofocus/>
  <div class="stack" style.--gap="0.375rem">
    <label for="members">"Members"</label>
    <combobox.MultiSelect
      id="members"
      form-part={edit @team.members}
      chosen={@chosen}
      options={@offered}
      no_options="Nobody else matches. Invite people on the People screen."
      on.search={@search = value}
      on.change={@team.members.set(value.map(option => option.value))}
    >
      view row(option) { <Choice option={option} people={people}/> }
      view chip(option) { <Choice option={option} people={people}/> }
    </combobox.MultiSelect>
  </div>
  <Field
    label="Minimum present on weekdays"
    type="number"
    min="1"
    value={edit @team.minimum}
    required
  />
}

view Choice(option: Option, people: [Profile]) {
  if people.first_where(person => person.id == option.value) is some(person) {
    <span>{person.name}<span class="email">{person.email}</span></span>
  } else {
    {option.label}
  }
}

// A screen reader says the label, as in a chip's Remove button.
fn option_of(person: Profile) -> Option {
  Option { value: person.id, label: "{person.name}, {person.email}" }
}

fn option_for(id: Str, people: [Profile]) -> Option {
  person = people.first_where(it => it.id == id)
  person.map(option_of) else Option { value: id, label: "Someone who has left" }
}
