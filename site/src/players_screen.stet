// The organizer's table of everyone in the league.
import calls
import fields
import icons { Icon }
import extra/data_table { DataTable, FilterOption, column }
import widgets/dialog
import widgets/menus
import ../../share/status { Status }
import ../../src/players { ListedPlayer, PlayerEntry }
import ./layout { Shell, StatusBadge }
import ./link_dialog { LinkDialog }
import ./player_forms { NewPlayer, PlayerEditor }

// The table sorts, filters and searches by these fields.
pub data PlayerRow {
  id: Text,
  name: Text,
  email: Text,
  team: Text,
  status: Status,
  number: Int?,
  old_number: Int?,
}

pub PlayerRow is fields.Fields

fn PlayerRow.new(entry: PlayerEntry) -> PlayerRow {
  (details, standing) = (entry.player.details, entry.standing)
  PlayerRow {
    id: entry.player.id,
    name: details.name,
    email: entry.player.address else "",
    team: standing.team,
    status: standing.status,
    number: standing.number,
    old_number: details.old_number,
  }
}

view PlayersScreen() at "/players" in Shell {
  live entries = await Server.players.list()
  live statuses = Status.all.map(status => FilterOption { value: status.name, label: status.label })
  live columns = [
    column("name", "Player", also_shows: ["email"]),
    column("team", "Team", filter: true),
    column("status", "Status", options: @statuses),
    column("number", "Number"),
    column("old_number", "Last season"),
    data_table.actions_column("Actions"),
  ]
  live table = data_table.table(
    @entries.map(entry => PlayerRow(entry)),
    row => row.id,
    @columns,
    default_sort: "name",
  )
  live joined = @entries.map(entry => entry.player).filter(player => player.has_account)
  var is_adding = false

  // A row's dialogs are drawn here, since someone else's change can take the row off the page.
  var editing_id: Text? = none
  var linking_id: Text? = none

  <title>"Players"</title>
  <header>
    <hgroup>
      <h1>"Players"</h1>
      <p>
        "Record the number that each returning player wore last season, and order for those who can't."
      </p>
    </hgroup>
    <a class="button ghost" href="/people">"People and roles"</a>
    <button class="primary" on.click={@is_adding = true}>
      <Icon name={icons.user_plus}/>
      "Add players"
    </button>
  </header>
  <DataTable table={@table} label="Players">
    view cell(row, field) {
      player = player_with_id(@entries, row.id) else return
      match field {
        "name" => <div class="who">
          <a href="/players/{row.id}">{row.name}</a><small class="muted">{contact(player)}</small>
        </div>
        "status" => <StatusBadge status={row.status}/>
        "number" => if row.number is some(number) { <b class="digits">"{number}"</b> }
        "actions" => <PlayerMenu
          player={player}
          status={row.status}
          on.edit_player={@editing_id = row.id}
          on.link={@linking_id = row.id}
        />
        else => "{@table.cell_text(row, field)}"
      }
    }
  </DataTable>
  if @is_adding { <NewPlayer on.close={@is_adding = false}/> }
  if player_with_id(@entries, @editing_id) is some(player) {
    <PlayerEditor player={player} on.close={@editing_id = none}/>
  }
  if player_with_id(@entries, @linking_id) is some(player) {
    <LinkDialog player={player} joined={@joined} on.close={@linking_id = none}/>
  }
}

fn player_with_id(entries: [PlayerEntry], id: Text?) -> ListedPlayer? {
  entries.first_where(entry => entry.player.id == id)?.player
}

fn contact(player: ListedPlayer) -> Text {
  address = player.address else return "No account"
  if player.has_account { "{address}" } else { "{address} (hasn't joined)" }
}

view PlayerMenu(player: ListedPlayer, status: Status, on.edit_player, on.link) {
  live name = player.details.name
  live decision = calls.deciding_on(player)

  fn remove() {
    if await dialog.confirm("Remove {@name}?", accept: "Remove", is_destructive: true) {
      await Server.players.remove(@decision.seen)
    }
  }

  <menus.Menu class="ghost icon" aria-label="Actions for {@name}">
    view label() { <Icon name={icons.ellipsis}/> }
    <menus.MenuItem on.click={on.edit_player()}>"Edit player"</menus.MenuItem>
    if status is not :printed {
      <menus.MenuLink href="/players/{player.id}/order">
        if status is :not_ordered { "Order for them" } else { "Change their order" }
      </menus.MenuLink>
    }
    <menus.MenuLink href="/payments/{player.id}">"Their payments"</menus.MenuLink>
    if not player.has_account {
      <menus.MenuItem on.click={on.link()}>"Link to an account"</menus.MenuItem>
    }
    if not player.has_account and status is :not_ordered {
      <menus.MenuItem on.click={await remove()}>"Remove player"</menus.MenuItem>
    }
  </menus.Menu>
}
