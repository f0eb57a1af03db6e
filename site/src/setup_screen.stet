// Where an organizer lists what players can choose from.
import ../../src/account
import ../../src/styles
import ../../src/teams
import ./layout { Shell }
import ./style_setup { StyleSetup }
import ./team_setup { TeamSetup }

view SetupScreen() at "/setup" in Shell {
  live teams = await Server.teams.list()
  live styles = await Server.styles.list()
  live is_organizer = await Server.account.is_organizer()

  <title>"Setup"</title>
  if not @is_organizer {
    <h1>"You don't have permission to do that."</h1>
    return
  }
  <hgroup>
    <h1>"Setup"</h1>
    <p>"Players can order as soon as there's a team and a style."</p>
  </hgroup>
  <div class="columns">
    <TeamSetup teams={@teams}/>
    <StyleSetup styles={@styles}/>
  </div>
}
