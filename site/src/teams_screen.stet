// The manager's list of teams.
import ../../src/teams
import ./layout { Shell }

view TeamsScreen() at "/teams" in Shell {
  live listed = await Server.teams.list()

  <title>"Teams"</title>
  <h1>"Teams"</h1>
  if @listed.is_empty() { <p class="empty">"No teams yet"</p> }
  for entry in @listed { <p>{entry.details.name}</p> }
}
