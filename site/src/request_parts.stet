// The pieces that show a request, wherever it's listed.
import icons { Icon }
import time { Date }
import ../../share/wording
import ../../src/cover { Reliance }
import ../../src/review { Rival }
import ../../src/summaries { Stage }

pub table stage_label(stage: Stage) -> Str {
  :waiting   => "Waiting"
  :expired   => "Expired"
  :approved  => "Approved"
  :under_way => "Away now"
  :taken     => "Taken"
  :declined  => "Declined"
  :withdrawn => "Withdrawn"
  :canceled  => "Canceled"
}

pub view StageBadge(stage: Stage) {
  <span
    class="badge"
    class.warning={stage is :waiting}
    class.success={stage is :approved | :under_way}
    class.danger={stage is :declined | :expired}
  >
    {stage_label(stage)}
  </span>
}

// A leaf from a desk calendar.
pub view DateTile(day: Date) {
  <span class="date-tile" aria-hidden="true"><small>{wording.month(day)}</small>"{day.day}"</span>
}

pub view Problems(problems: [Text]) {
  for problem in problems {
    <p class="finding danger"><Icon name={icons.triangle_alert}/><span>{problem}</span></p>
  }
}

pub view RelianceWarnings(reliances: [Reliance]) {
  for reliance in reliances key reliance.team {
    who = if reliance.names.size == 1 {
      "who hasn't accepted their invitation"
    } else {
      "who haven't accepted their invitations"
    }

    <p class="finding warning reliance">
      <Icon name={icons.user_x}/>
      <span>"{reliance.team} would be short without {wording.list(reliance.names)}, {who}."</span>
    </p>
  }
}

pub view RivalWarning(rival: Rival) {
  <p class="finding warning rival">
    <Icon name={icons.scale}/>
    <span>
      "Approving this would leave no cover for "
      <a href="/requests/{rival.id}">"{rival.name}'s request for {wording.period(rival.period)}"</a>
      "."
    </span>
  </p>
}
