// What everyone has paid and owes, and which organizer has the money.
import browser { File }
import fields
import icons { Icon }
import extra/data_table { DataTable, column }
import ../../share/money { Balance, pesos }
import ../../src/book
import ../../src/payments { Overview, Takings }
import ./book_file
import ./layout { Shell }
import ./settle_dialog { SettleDialog }
import ./statement { BalanceStats }

// A player or a team. The tables sort and search by these fields.
pub data BalanceRow {
  id: Text,
  name: Text,
  team: Text,
  price: Int,
  paid: Int,
  due: Int,
  credit: Int,
}

pub BalanceRow is fields.Fields

fn BalanceRow.new(id: Str, name: Str, balance: Balance, team: Str = "") -> BalanceRow {
  Balance { price, paid, due, credit } = balance
  BalanceRow { id, name, team, price, paid, due, credit }
}

const no_order = "No order"

fn balance_columns() -> List<data_table.Column> {
  [("price", "Price"), ("paid", "Paid"), ("due", "Due"), ("credit", "Credit")].map(
    ((field, label)) => column(field, label, numeric: true, cell_class: "figure", searchable: false)
  )
}

fn one_page(row_count: Int) -> data_table.Query {
  data_table.Query { page_size: max(1, row_count) }
}

fn balance_text(row: BalanceRow, field: Str) -> Text {
  match field {
    "price" => pesos(row.price)
    "paid" => pesos(row.paid)
    "due" => pesos(row.due)
    "credit" => pesos(row.credit)
    else => panic("there are four figures")
  }
}

view PaymentsScreen() at "/payments" in Shell {
  live overview = await Server.payments.overview()
  live down_payment = await Server.payments.down_payment()

  fn download() {
    lines = await Server.book.lines()
    Files.download(File([book_file.as_csv(lines)], "payments.csv"))
  }

  <title>"Payments"</title>
  <header>
    <hgroup>
      <h1>"Payments"</h1>
      <p>
        "Choose a player to record a payment or a refund. The "
        <a href="/setup">"down payment"</a>
        " is {@down_payment}%."
      </p>
    </hgroup>
    <button on.click={await download()}><Icon name={icons.download}/>"Spreadsheet"</button>
  </header>
  <BalanceStats balance={@overview.league}/>
  <PlayerBalances overview={@overview}/>
  <TeamBalances overview={@overview}/>
  <OrganizerTakings organizers={@overview.organizers}/>
}

view PlayerBalances(overview: Overview) {
  var is_owing_only = false
  live rows = overview.players
    .filter(player => player.balance.due > 0 or not @is_owing_only)
    .map(player => {
      team = overview.teams.first_where(it => it.id == player.team_id)?.name else no_order
      BalanceRow(player.id, player.name, player.balance, team: team)
    })

  live columns = [
    column("name", "Player"),
    column("team", "Team", filter: true, cell_class: "card-top"),
  ] + balance_columns()
  live table = data_table.table(@rows, row => row.id, @columns, default_sort: "name")

  <section class="players">
    <header>
      <h2>"Players"</h2>
      <label><input type="checkbox" checked={edit @is_owing_only}/>"Only those who owe"</label>
    </header>
    <DataTable table={@table} label="Players">
      view cell(row, field) {
        match field {
          "name" => <a class="row-link" href="/payments/{row.id}">{row.name}</a>
          "team" => "{row.team}"
          else => "{balance_text(row, field)}"
        }
      }
    </DataTable>
  </section>
}

view TeamBalances(overview: Overview) {
  live rows = overview.teams.map(team => BalanceRow(team.id, team.name, team.balance))
    + [BalanceRow("", no_order, overview.no_order)]
  live columns = [column("name", "Team")]
    + balance_columns()
    + [data_table.actions_column("Actions", width: 130)]
  live table = data_table.table(@rows, row => row.id, @columns, one_page(@rows.size))
  var settling_id: Text? = none

  <section class="teams">
    <h2>"Teams"</h2>
    <data_table.Table table={@table} label="Teams">
      view cell(row, field) {
        match field {
          "name" => "{row.name}"
          "actions" => if row.due > 0 {
            <button
              class="small"
              aria-label="Settle team {row.name}"
              on.click={@settling_id = row.id}
            >
              "Settle team"
            </button>
          }
          else => "{balance_text(row, field)}"
        }
      }
    </data_table.Table>
  </section>
  if overview.teams.first_where(it => it.id == @settling_id) is some(team) {
    <SettleDialog
      team={team}
      members={overview.players.filter(player => player.team_id == team.id)}
      on.close={@settling_id = none}
    />
  }
}

pub data TakingsRow { id: Text, name: Text, cash: Int, gcash: Int }

pub TakingsRow is fields.Fields

view OrganizerTakings(organizers: List<Takings>) {
  live rows = organizers.map(it => TakingsRow {
    id: it.account_id,
    name: it.name,
    cash: it.cash,
    gcash: it.gcash,
  })

  live columns = [
    column("name", "Organizer", cell_class: "wrap"),
    column("cash", "Cash", numeric: true),
    column("gcash", "GCash", numeric: true),
  ]
  live table = data_table.table(@rows, row => row.id, @columns, one_page(@rows.size))

  <section class="organizers">
    <hgroup>
      <h2>"Organizers"</h2>
      <p>"The payments that each one recorded, less their refunds."</p>
    </hgroup>
    <data_table.Table table={@table} label="Organizers" cards={false}>
      view cell(row, field) {
        match field {
          "cash" => "{pesos(row.cash)}"
          "gcash" => "{pesos(row.gcash)}"
          else => "{row.name}"
        }
      }
    </data_table.Table>
  </section>
}
