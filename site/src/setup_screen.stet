// Where an organizer lists what players can choose from.
import ../../src/styles
import ../../src/teams
import ./layout { Shell }
import ./style_setup { StyleSetup }
import ./team_setup { TeamSetup }

view SetupScreen() at "/setup" in Shell {
  live teams = await Server.teams.list()
  live styles = await Server.styles.list()

  <title>"Setup"</title>
  <hgroup>
    <h1>"Setup"</h1>
    <p>"Players can order as soon as there's a team and a style."</p>
  </hgroup>
  <div class="columns">
    <TeamSetup teams={@teams}/>
    <StyleSetup styles={@styles}/>
  </div>
}
