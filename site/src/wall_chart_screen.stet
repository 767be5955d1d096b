// Four weeks of the wall chart.
import icons { Icon }
import time { Date }
import ../../share/wording
import ../../src/chart
import ./layout { Shell }
import ./wall_chart { WallChart }

view WallChartScreen(edit start: Date? = none) at "/calendar" in Shell {
  live weeks = await Server.chart.weeks(@start)

  <title>"Who's away"</title>
  <header>
    <hgroup>
      <h1>"Who's away"</h1>
      <p>"{wording.period(@weeks.shown)}. The numbers say how many of each team are present."</p>
    </hgroup>
    <div class="row">
      <button
        class="icon"
        aria-label="Earlier"
        disabled={@weeks.earlier is none}
        on.click={@start = @weeks.earlier}
      >
        <Icon name={icons.chevron_left}/>
      </button>
      <button on.click={@start = none}>"Today"</button>
      <button
        class="icon"
        aria-label="Later"
        disabled={@weeks.later is none}
        on.click={@start = @weeks.later}
      >
        <Icon name={icons.chevron_right}/>
      </button>
    </div>
  </header>
  <div class="stack"><WallChart drawn={@weeks.chart}/></div>
}
