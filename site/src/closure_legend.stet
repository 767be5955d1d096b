// Names the closures that a calendar or a chart has in view.
import ../../share/wording
import ../../src/calendar { Closure }

pub view ClosureLegend(closures: [Closure]) {
  if closures.is_empty() { return }
  <ul class="legend closures">
    for closure in closures key closure.period.first {
      <li><i class="closed"></i>"{closure.name}: closed {wording.without_year(closure.period)}"</li>
    }
  </ul>
}
