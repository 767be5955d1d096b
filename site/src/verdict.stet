// Says whether some dates pass, what they cost, and which others would work.
import icons { Icon }
import ../../share/periods { Period }
import ../../share/wording
import ../../src/planner { Verdict }
import ./request_parts { Problems }

pub view VerdictPanel(verdict: Verdict, on.pick: Period) {
  live passes = verdict.problems.is_empty()

  <div class="verdict" class.passes={@passes} role="status">
    if @passes {
      <p class="finding success">
        <Icon name={icons.circle_check}/><strong>"Every team keeps its minimum."</strong>
      </p>
      for charge in verdict.charges key charge.year {
        <p class="charge">
          "Costs {wording.days(charge.cost)} in {charge.year}, which leaves {charge.left - charge.cost}."
        </p>
      }
    }
    <Problems problems={verdict.problems}/>
    if verdict.suggestions is some(suggestions) {
      <Suggestions periods={suggestions} on.pick={on.pick(value)}/>
    }
  </div>
}

view Suggestions(periods: [Period], on.pick: Period) {
  if periods.is_empty() {
    <p class="lead">"No other dates of that length work, this year or next."</p>
    return
  }
  <p class="lead">"The nearest dates that work"</p>
  <div class="suggestions">
    for period in periods.sorted_by(it => it.first) key period.first {
      <button type="button" aria-label={wording.period(period)} on.click={on.pick(period)}>
        <strong>{wording.period(period)}</strong>
        <small>{wording.weekdays(period)}</small>
      </button>
    }
  </div>
}
