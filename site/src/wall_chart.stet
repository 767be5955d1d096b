// Draws each team's members with bars for their leave, under a count of those who are present.
import time { Date }
import ../../share/wording
import ../../src/chart { Chart, Group, Presence, Row }

pub view WallChart(drawn: Chart) {
  <div class="scroller" tabindex="0" role="region" aria-label="Who is away on each weekday">
    <table class="wall" style.--days="{drawn.days.size}">
      <thead>
        <tr>
          <td></td>
          for i, day in drawn.days key day {
            <th
              scope="col"
              class.monday={day.weekday() == 1}
              aria-label={wording.day(day)}
              aria-current={if day == drawn.today { "date" }}
            >
              <small class="month">
                if i == 0 or drawn.days[i - 1].month != day.month { {wording.month(day)} }
              </small>
              <small>{wording.weekday(day).first_bytes(1)}</small>
              <span>"{day.day}"</span>
            </th>
          }
        </tr>
      </thead>
      for i, group in drawn.groups key i {
        <tbody>
          <Counts group={group} days={drawn.days}/>
          for j, row in group.rows key j { <Bars row={row} days={drawn.days}/> }
        </tbody>
      }
    </table>
  </div>
  <ul class="legend">
    if drawn.groups.any(group => group.rows.any(row => row.days.has(:proposed))) {
      <li><i class="proposed"></i>"This request"</li>
    }
    <li><i class="away"></i>"Away"</li>
    <li><i class="waiting"></i>"Waiting for an answer"</li>
    <li><i class="tight"></i>"At the minimum"</li>
    <li><i class="short"></i>"Below the minimum"</li>
  </ul>
}

view Counts(group: Group, days: [Date]) {
  <tr class="counts">
    <th scope="rowgroup">
      "{group.name} "
      if group.minimum is some(minimum) { <small>"needs {minimum}"</small> }
    </th>
    for i, day in days key day {
      <td class.monday={day.weekday() == 1}>
        if group.minimum is some(minimum) and group.present.get(i) is some(count) {
          <span
            class="count"
            class.tight={count == minimum}
            class.short={count < minimum}
            data-tip="{wording.day(day)}: {present_on(group, i)}"
          >
            "{count}"
          </span>
        }
      </td>
    }
  </tr>
}

// Names those who are present on the chart's day at this position.
pub fn present_on(group: Group, position: Int) -> Text {
  here = group.rows.filter(row => row.days.get(position) is some(:present | :waiting))
  if here.is_empty() { "Nobody" } else { wording.list(here.map(row => row.name)) }
}

view Bars(row: Row, days: [Date]) {
  <tr>
    <th scope="row">{row.name}</th>
    for i, day in days key day {
      <td class.monday={day.weekday() == 1}>
        if row.days.get(i) is some(presence) and presence is not :present {
          <span
            class="bar {presence.name}"
            class.starts={row.days.get(i - 1) != presence}
            class.ends={row.days.get(i + 1) != presence}
          >
            <span class="sr-only">
              "{row.name} {phrase(presence)} {wording.month_and_day(day)}"
            </span>
          </span>
        }
      </td>
    }
  </tr>
}

table phrase(presence: Presence) -> Str {
  :present  => "is present on"
  :away     => "is away on"
  :waiting  => "has asked for"
  :proposed => "would be away on"
}
