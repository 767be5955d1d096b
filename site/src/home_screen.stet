// The first screen, which has a person's own balance and requests.
import ../../share/wording
import ../../src/account
import ../../src/summaries { OwnYear, Summary }
import ./layout { Shell }
import ./planner_form { PlannerForm }
import ./request_parts { DateTile, Problems, StageBadge }
import ./week_summary { WeekSummary }

view HomeScreen() at "/" in Shell {
  live mine = await Server.summaries.mine()
  live me = await Server.account.me()

  <title>"My leave"</title>
  <h1>"My leave"</h1>
  if @me.has_to_set_up { <FirstSteps/> }
  <div class="home">
    <section class="card balances" aria-label="Your balance">
      for year in @mine.years key year.balance.year { <YearBalance year={year}/> }
      <div class="own-week">
        <strong>"Your week"</strong>
        <WeekSummary weeks={@mine.weeks}/>
        <a class="end" href="/closures">"All closures"</a>
      </div>
    </section>
    <section class="card stack planner">
      <hgroup>
        <h2>"Plan time off"</h2>
        <p>"Pick your first day, and then your last. Only your working days cost leave."</p>
      </hgroup>
      <PlannerForm today={@mine.today}/>
    </section>
    <section class="stack requests">
      <h2>"Coming up"</h2>
      if @mine.upcoming.is_empty() { <p class="muted">"You have no leave planned yet."</p> }
      <ul class="upcoming">
        for summary in @mine.upcoming { <RequestRow summary={summary}/> }
      </ul>
      if not @mine.earlier.is_empty() {
        <details>
          <summary>"Past and canceled ({@mine.earlier.size})"</summary>
          <ul class="earlier">
            for summary in @mine.earlier { <RequestRow summary={summary}/> }
          </ul>
        </details>
      }
    </section>
  </div>
}

view FirstSteps() {
  <div class="first-steps">
    <h2>"Set up your workplace"</h2>
    <ol>
      <li><a href="/account">"Choose your name and time zone"</a></li>
      <li><a href="/people">"Invite your people"</a></li>
      <li><a href="/teams">"Put them in teams"</a></li>
    </ol>
  </div>
}

view YearBalance(year: OwnYear) {
  live balance = year.balance

  <div class="year">
    <p>
      <strong>{wording.days(@balance.left)}</strong>
      " left of {@balance.allowance} in {@balance.year}"
    </p>
    <div class="bar" aria-hidden="true">
      <span class="away" style.flex-grow="{@balance.approved}"></span>
      <span class="waiting" style.flex-grow="{min(year.waiting, @balance.left)}"></span>
      <span style.flex-grow="{max(@balance.left - year.waiting, 0)}"></span>
    </div>
    <ul class="legend">
      <li><i class="away"></i>"{@balance.approved} approved"</li>
      <li><i class="waiting"></i>"{year.waiting} waiting"</li>
    </ul>
  </div>
}

view RequestRow(summary: Summary) {
  <li class="request">
    <DateTile day={summary.terms.period.first}/>
    <div>
      <a href="/requests/{summary.id}">{wording.period(summary.terms.period)}</a>
      <small class="about">
        {wording.days(summary.cost)}
        if summary.note != "" { " · {summary.note}" }
      </small>
    </div>
    <StageBadge stage={summary.stage}/>
    if not summary.problems.is_empty() {
      <div class="problems"><Problems problems={summary.problems}/></div>
    }
  </li>
}
