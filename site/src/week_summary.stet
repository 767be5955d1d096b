// Someone's week, with a line for each change that's planned.
import ../../share/wording
import ../../src/schedules { Outlook }

pub view WeekSummary(weeks: Outlook) {
  <div class="week">
    <span>{wording.week(weeks.current)}</span>
    for change in weeks.planned key change.first {
      <small class="muted">
        "{wording.week(change.week)} from {wording.full_date(change.first)}"
      </small>
    }
  </div>
}
