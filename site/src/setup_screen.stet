// Where an organizer lists what players can choose from.
import ../../src/teams
import ./layout { Shell }
import ./team_setup { TeamSetup }

view SetupScreen() at "/setup" in Shell {
  live teams = await Server.teams.list()

  <title>"Setup"</title>
  <h1>"Setup"</h1>
  <TeamSetup teams={@teams}/>
}
