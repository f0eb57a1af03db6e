// The organizer's table of everyone in the league.
import calls
import fields
import icons { Icon }
import extra/data_table { DataTable, column }
import widgets/dialog
import widgets/menus
import ../../src/players { ListedPlayer }
import ./layout { Shell }
import ./player_forms { NewPlayer, PlayerEditor }

// The table sorts and searches by these fields.
pub data PlayerRow { id: Text, name: Text, email: Text, old_number: Int? }

pub PlayerRow is fields.Fields

fn PlayerRow.new(player: ListedPlayer) -> PlayerRow {
  PlayerRow {
    id: player.id,
    name: player.details.name,
    email: if player.details.email is some(address) { "{address}" } else { "" },
    old_number: player.details.old_number,
  }
}

view PlayersScreen() at "/players" in Shell {
  live players = await Server.players.list()
  live columns = [
    column("name", "Player", also_shows: ["email"]),
    column("old_number", "Last season"),
    data_table.actions_column("Actions"),
  ]
  live table = data_table.table(
    @players.map(player => PlayerRow(player)),
    row => row.id,
    @columns,
    default_sort: "name",
  )
  var is_adding = false

  <title>"Players"</title>
  <header>
    <hgroup>
      <h1>"Players"</h1>
      <p>"Record the number that each returning player wore last season."</p>
    </hgroup>
    <button class="primary" on.click={@is_adding = true}>
      <Icon name={icons.user_plus}/>
      "Add players"
    </button>
  </header>
  <DataTable table={@table} label="Players">
    view cell(row, field) {
      player = @players.first_where(it => it.id == row.id) else return
      match field {
        "name" => <div class="who">{row.name}<small class="muted">{contact(player)}</small></div>
        "actions" => <PlayerMenu player={player}/>
        else => "{@table.cell_text(row, field)}"
      }
    }
  </DataTable>
  if @is_adding { <NewPlayer on.close={@is_adding = false}/> }
}

fn contact(player: ListedPlayer) -> Text {
  address = player.details.email else return "No account"
  if player.has_account { "{address}" } else { "{address} (hasn't joined)" }
}

view PlayerMenu(player: ListedPlayer) {
  live name = player.details.name
  live decision = calls.deciding_on(player)
  var is_editing = false

  fn remove() {
    if await dialog.confirm("Remove {@name}?", accept: "Remove", is_destructive: true) {
      await Server.players.remove(@decision.seen)
    }
  }

  <menus.Menu class="ghost icon" aria-label="Actions for {@name}">
    view label() { <Icon name={icons.ellipsis}/> }
    <menus.MenuItem on.click={@is_editing = true}>"Edit player"</menus.MenuItem>
    if not player.has_account {
      <menus.MenuItem on.click={await remove()}>"Remove player"</menus.MenuItem>
    }
  </menus.Menu>
  if @is_editing {
    <PlayerEditor player={player} on.close={@is_editing = false}/>
  }
}
