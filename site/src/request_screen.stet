// One request: whether it passes, who would be left, and what has happened to it so far.
import locale
import time { Date }
import ../../share/wording
import ../../src/chart { Chart }
import ../../src/request { Status }
import ../../src/review { Event, Review }
import ./layout { Shell }
import ./request_actions { RequestActions }
import ./request_parts { DateTile, RelianceWarnings, RivalWarning, StageBadge }
import ./wall_chart { WallChart, present_on }

view RequestScreen(id: Text) at "/requests/{id}" in Shell {
  live own = await Server.review.show(id)

  if @own is some(shown) { <Details shown={shown}/> } else { <ManagersDetails id={id}/> }
}

// The verdict and its warnings come in one reply, so neither is drawn without the other.
view ManagersDetails(id: Text) {
  live latest = Server.review.show_to_manager(id)

  if @latest is some(shown) {
    <Details shown={shown}/>
  } else if @latest.failure is some(error) {
    <div class="empty"><h1>{error.message}</h1></div>
  }
}

view Details(shown: Review) {
  live summary = shown.summary
  live period = @summary.terms.period

  <title>"{@summary.name}, {wording.period(@period)}"</title>
  <div class="row heading">
    <DateTile day={@period.first}/>
    <hgroup>
      <h1>{wording.period(@period)}</h1>
      <p>"{@summary.name} · {wording.weekdays(@period)} · {wording.days(@summary.cost)}"</p>
      if shown.email is some(email) { <p class="email">{email}</p> }
    </hgroup>
    <StageBadge stage={@summary.stage}/>
  </div>
  <div class="card stack">
    <History events={shown.history}/>
    <RequestActions shown={shown}>
      <RelianceWarnings reliances={shown.reliances}/>
      for rival in shown.rivals { <RivalWarning rival={rival}/> }
    </RequestActions>
  </div>
  if shown.chart is some(drawn) {
    <div class="stack left">
      <h2>
        if @summary.stage is :waiting { "Who would be left" } else { "Who will be left" }
      </h2>
      if drawn.groups.is_empty() {
        <p class="muted">"{@summary.name} isn't in a team, so no minimum applies."</p>
      } else {
        <ThinnestDays drawn={drawn} days={shown.working_days}/>
        <WallChart drawn={drawn}/>
      }
    </div>
  }
}

view History(events: [Event]) {
  <ol class="history">
    for i, step in events key i {
      <li>
        <strong>"{step.name} {verb(step.status, events[..i].last()?.status)}"</strong>
        <span class="muted">" on {locale.moment_date(step.at)}"</span>
        if not step.note.is_blank() { <q>{step.note}</q> }
      </li>
    }
  </ol>
}

table verb(status: Status, previous: Status?) -> Str {
  :waiting   | none            => "asked"
  :waiting   | _               => "moved it"
  :approved  | some(:canceled) => "put it back"
  :approved  | _               => "approved it"
  :declined  | _               => "declined it"
  :withdrawn | _               => "withdrew it"
  :canceled  | _               => "canceled it"
}

// For each team, names those who are present on whichever of the `days` has the fewest.
view ThinnestDays(drawn: Chart, days: [Date]) {
  live positions = List.filled_by(drawn.days.size, i => i).filter(i => days.has(drawn.days[i]))

  <dl class="thinnest">
    for i, group in drawn.groups key i {
      counted = @positions.filter_map(position => some((try group.present[position], position)))
      (fewest, worst) = counted.min() else continue
      minimum = group.minimum else continue
      <div>
        <dt>{group.name}</dt>
        <dd class.danger={fewest < minimum}>"Down to {fewest}, and needs {minimum}"</dd>
        <dd class="muted">"{wording.day(drawn.days[worst])}: {present_on(group, worst)}"</dd>
      </div>
    }
  </dl>
}
