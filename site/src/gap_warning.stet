// Tells a manager about the teams that are short already.
import ./request_parts { Problems }

pub view GapWarning(gaps: [Text]) {
  if gaps.is_empty() { return }
  <div class="gaps">
    <Problems problems={gaps}/>
    <p>"To fill a gap, add someone to the team, change someone's week, or cancel some leave."</p>
  </div>
}
