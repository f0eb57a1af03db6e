// The whole league's money, for the organizers' Payments screen.
import calls { Edit }
import unicode
import server/backend { Staff }
import server/http { Request }
import ../share/money { Balance, Method, Percent }
import ./account
import ./balances
import ./roles { Role }
import ./state { BookEntry, State, database }
import ./teams

// `team_id` is none for a player with no order.
pub data PlayerBalance { key id: Text, name: Text, team_id: Text?, balance: Balance }
pub data TeamBalance { key id: Text, name: Text, balance: Balance }

// The payments that an organizer recorded, less their refunds.
pub data Takings { key account_id: Text, name: Text, cash: Int, gcash: Int }

pub data Overview {
  players: List<PlayerBalance>,
  teams: List<TeamBalance>,
  no_order: Balance,
  league: Balance,
  organizers: List<Takings>,
}

export query overview(_: Staff, request: Request) -> Overview {
  organizers = database.members().list().items.filter(it => it.role >= Role.organizer.rank())
  organizer_ids = organizers.map(member => copy member.id)
  database.read(request, db => add_up(db, organizer_ids))
}

export query down_payment(_: Staff, db: State) -> Percent { db.down_payment }

export mutation set_down_payment(_: Staff, edit db: State, change: Edit<Percent>) -> Percent {
  db.down_payment = change.over(db.down_payment)
  db.down_payment
}

fn add_up(db: State, organizer_ids: [Text]) -> Overview {
  players = db.players.all().to_list().map(((id, player)) => PlayerBalance {
    id,
    name: player.name,
    team_id: balances.team_id(db, id),
    balance: balances.of_player(db, id),
  })

  Overview {
    teams: teams.by_name(db).map(team => TeamBalance {
      id: team.id,
      name: team.details.name,
      balance: total(players.filter(player => player.team_id == team.id)),
    }),
    no_order: total(players.filter(player => player.team_id is none)),
    league: total(players),
    organizers: takings(db, organizer_ids),
    players,
  }
}

// Each figure is added up by itself, so one player's credit never lowers another's due.
fn total(players: [PlayerBalance]) -> Balance {
  Balance {
    price: players.sum(player => player.balance.price),
    paid: players.sum(player => player.balance.paid),
    due: players.sum(player => player.balance.due),
    credit: players.sum(player => player.balance.credit),
  }
}

// Someone who has recorded an entry keeps their line, even if they're no longer an organizer.
fn takings(db: State, organizer_ids: [Text]) -> List<Takings> {
  entries = db.book.all().values()
  var account_ids = Set.of(organizer_ids)
  for entry in entries { account_ids.add(entry.recorded.account_id) }

  var lines = List<Takings>()
  for account_id in account_ids {
    lines.push(Takings {
      account_id,
      name: account.name_of(db, account_id),
      cash: taken_by(entries, account_id, :cash),
      gcash: taken_by(entries, account_id, :gcash),
    })
  }

  lines.sorted_by(line => unicode.name_key(line.name))
}

fn taken_by(entries: [BookEntry], account_id: Str, method: Method) -> Int {
  entries.sum(entry => {
    if entry.recorded.account_id == account_id and entry.method == method {
      entry.value()
    } else {
      0
    }
  })
}
