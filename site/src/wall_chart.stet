// Draws each team's members with bars for their leave, under a count of those who are present.
import time { Date }
import ../../share/wording
import ../../src/calendar { Closure }
import ../../src/chart { Chart, Group, Presence, Row }
import ./closure_legend { ClosureLegend }

pub view WallChart(drawn: Chart) {
  <div class="scroller" tabindex="0" role="region" aria-label="Who is away on each weekday">
    <table class="wall" style.--days="{drawn.days.size}">
      <thead>
        <tr>
          <td></td>
          for i, day in drawn.days key day {
            <th
              scope="col"
              class.monday={day.weekday() == 1}
              aria-label={wording.day(day)}
              aria-current={if day == drawn.today { "date" }}
            >
              <small class="month">
                if i == 0 or drawn.days[i - 1].month != day.month { {wording.month(day)} }
              </small>
              <small>{wording.weekday(day).first_bytes(1)}</small>
              <span>"{day.day}"</span>
            </th>
          }
        </tr>
        if not drawn.closures.is_empty() { <ClosureNames drawn={drawn}/> }
      </thead>
      for i, group in drawn.groups key i {
        <tbody>
          <Counts group={group} drawn={drawn}/>
          for j, row in group.rows key j { <Bars row={row} days={drawn.days}/> }
        </tbody>
      }
    </table>
  </div>
  <ul class="legend">
    if is_drawn(drawn, :proposed) { <li><i class="proposed"></i>"This request"</li> }
    <li><i class="away"></i>"Away"</li>
    <li><i class="waiting"></i>"Waiting for an answer"</li>
    if is_drawn(drawn, :not_worked) { <li><i class="not-worked"></i>"Doesn't work that day"</li> }
    <li><i class="tight"></i>"At the minimum"</li>
    <li><i class="short"></i>"Below the minimum"</li>
  </ul>
  <ClosureLegend closures={drawn.closures}/>
  if drawn.days.any(day => day < drawn.today) {
    <p class="muted">"Past days are drawn with today's teams, so they aren't counted."</p>
  }
}

fn is_drawn(drawn: Chart, presence: Presence) -> Bool {
  drawn.groups.any(group => group.rows.any(row => row.days.has(presence)))
}

fn closure_on(drawn: Chart, day: Date) -> Closure? {
  drawn.closures.first_where(closure => closure.period.has(day))
}

// Each name runs across its closure's days. A long one is cut short, and the legend has all of it.
view ClosureNames(drawn: Chart) {
  <tr class="closure-names">
    <td></td>
    for day in drawn.days key day {
      if closure_on(drawn, day) is some(closure) {
        closed = drawn.days.filter(it => closure.period.has(it))
        if closed.first() != day { continue }
        <td class="closed" colspan="{closed.size}" data-tip={closure.name}>{closure.name}</td>
      } else {
        <td class.monday={day.weekday() == 1}></td>
      }
    }
  </tr>
}

view Counts(group: Group, drawn: Chart) {
  <tr class="counts">
    <th scope="rowgroup">
      "{group.name} "
      if group.minimum is some(minimum) { <small>"needs {minimum}"</small> }
    </th>
    for i, day in drawn.days key day {
      is_closed = closure_on(drawn, day) is not none
      <td class.monday={day.weekday() == 1} class.closed={is_closed}>
        if is_closed {
          <span class="sr-only">"Closed"</span>
        } else if group.minimum is some(minimum) and group.present[i] is some(count) {
          <span
            class="count"
            class.tight={count == minimum}
            class.short={count < minimum}
            data-tip="{wording.day(day)}: {present_on(group, i)}"
          >
            "{count}"
          </span>
        }
      </td>
    }
  </tr>
}

// Names those who are present on the chart's day at this position.
pub fn present_on(group: Group, position: Int) -> Text {
  here = group.rows.filter(row => row.days.get(position) is some(:present | :waiting))
  if here.is_empty() { "Nobody" } else { wording.list(here.map(row => row.name)) }
}

view Bars(row: Row, days: [Date]) {
  <tr>
    <th scope="row">{row.name}</th>
    for i, day in days key day {
      presence = row.days.get(i) else continue
      <td
        class.monday={day.weekday() == 1}
        class.closed={presence is :closed}
        class.not-worked={presence is :not_worked}
      >
        said = "{row.name} {phrase(presence)} {wording.month_and_day(day)}"
        if presence is :away | :waiting | :proposed {
          <span
            class="bar {presence.name}"
            class.starts={row.days.get(i - 1) != presence}
            class.ends={row.days.get(i + 1) != presence}
          >
            <span class="sr-only">{said}</span>
          </span>
        } else if presence is :not_worked {
          <span class="sr-only">{said}</span>
        }
      </td>
    }
  </tr>
}

table phrase(presence: Presence) -> Str {
  :present               => "is present on"
  :away                  => "is away on"
  :waiting               => "has asked for"
  :proposed              => "would be away on"
  :not_worked or :closed => "doesn't work on"
}
