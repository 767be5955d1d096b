// Two months to pick a run of days from. It marks the person's own leave, the days that they don't
// work or that are closed, and those on which a team can't spare them.
import calls
import icons { Icon }
import time { Date, YearMonth }
import ../../share/periods { Period, is_weekday, plannable }
import ../../share/wording
import ../../src/calendar { Closure }
import ../../src/planner { Mark, MarkedDay }
import ./closure_legend { ClosureLegend }

pub view DayPicker(today: Date, chosen: Period?, on.choose: Period) {
  var month = today.year_month()

  // After one click this is that day, and the next click gives the other end.
  var anchor: Date? = none
  live next_month = @month.plus_months(1) else @month
  live in_view = Period.between(@month.first_day(), @next_month.last_day())
  live latest = Server.planner.marked_days(@in_view)
  live marked = calls.keep_previous(@latest)
  live marks = @marked.value else []

  fn pick(day: Date) {
    if @anchor is some(start) and chosen == Period.between(start, start) {
      @anchor = none
      on.choose(Period.between(start, day))
    } else {
      @anchor = day
      on.choose(Period.between(day, day))
    }
  }

  // Dates that were typed or suggested may be in another month.
  task show_chosen {
    restart on chosen

    dates = chosen else return
    if plannable(today).has(dates.first) and not dates.overlaps(@in_view) {
      @month = dates.first.year_month()
    }
  }

  <div class="picker">
    <button
      class="ghost icon back"
      aria-label="Previous month"
      disabled={@month <= today.year_month()}
      on.click={@month = @month.plus_months(-1) else @month}
    >
      <Icon name={icons.chevron_left}/>
    </button>
    <button
      class="ghost icon forward"
      aria-label="Next month"
      disabled={not plannable(today).has(@next_month.first_day())}
      on.click={@month = @next_month}
    >
      <Icon name={icons.chevron_right}/>
    </button>
    for shown in [@month, @next_month] key "{shown}" {
      <Month month={shown} today={today} chosen={chosen} marked={@marks} on.pick={pick(value)}/>
    }
  </div>
  <ul class="legend">
    <li><i class="away"></i>"Your leave"</li>
    <li><i class="waiting"></i>"Waiting for an answer"</li>
    <li><i class="needed"></i>"A team needs you"</li>
    if @marks.any(it => it.mark is :not_worked) {
      <li><i class="not-worked"></i>"You don't work"</li>
    }
  </ul>
  <ClosureLegend closures={closures_in(@marks)}/>
}

fn closures_in(marked: [MarkedDay]) -> List<Closure> {
  var found = List<Closure>()
  for it in marked {
    if it.mark is :closed(closure) { found.push_unique(closure) }
  }

  found
}

view Month(month: YearMonth, today: Date, chosen: Period?, marked: [MarkedDay], on.pick: Date) {
  <div class="month">
    <h3>"{time.month_names[month.month - 1]} {month.year}"</h3>
    for name in wording.weekday_names { <small aria-hidden="true">{name.first_bytes(2)}</small> }
    for day in month.first_day().through(month.last_day()) key day {
      mark = copy marked.first_where(it => it.day == day)?.mark
      is_working = is_weekday(day) and mark is not some(:closed(_) | :not_worked)
      <button
        class="plain day"
        class.closed={mark is some(:closed(_))}
        class.not-worked={mark is some(:not_worked)}
        class.away={mark is some(:away)}
        class.waiting={mark is some(:waiting)}
        class.needed={mark is some(:needed(_))}
        style.grid-column="{day.weekday()}"
        aria-label={label(day, mark)}
        aria-pressed={chosen is some(dates) and dates.has(day) and is_working}
        aria-current={if day == today { "date" }}
        data-tip={mark.map(describe)}
        disabled={not (is_working and plannable(today).has(day))}
        on.click={on.pick(day)}
      >
        "{day.day}"
      </button>
    }
  </div>
}

fn label(day: Date, mark: Mark?) -> Text {
  if mark is some(known) { "{wording.day(day)}: {describe(known)}" } else { wording.day(day) }
}

fn describe(mark: Mark) -> Text {
  match mark {
    :closed(closure) => "Closed for {closure.name}"
    :not_worked => "You don't work"
    :away => "Your leave"
    :waiting => "Waiting for an answer"
    :needed(teams) => "{wording.list(teams)} can't spare you"
  }
}
