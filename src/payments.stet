// The whole league's money, for the organizers' Payments screen.
import calls { Edit }
import unicode
import server/backend { Staff }
import server/http { Request }
import ../share/money { Balance, Method, Percent }
import ./account
import ./balances { league_paid, paid_in_book }
import ./roles { Role }
import ./state { BookEntry, State, database }
import ./teams

// `team_id` is none for a player with no order.
pub data PlayerBalance { key id: Text, name: Text, team_id: Text?, balance: Balance }
pub data TeamBalance { key id: Text, name: Text, balance: Balance }

// The payments that an organizer recorded, less their refunds.
pub data Takings { key account_id: Text, name: Text, cash: Int, gcash: Int }

pub data Overview {
  players: List<PlayerBalance>,
  teams: List<TeamBalance>,
  no_order: Balance,
  league: Balance,
  organizers: List<Takings>,
}

export query overview(_: Staff, request: Request) -> Overview {
  organizers = database.members().list().items.filter(it => it.role >= Role.organizer.rank())
  organizer_ids = organizers.map(member => copy member.id)
  database.read(request, db => add_up(db, organizer_ids))
}

export query down_payment(_: Staff, db: State) -> Percent { db.down_payment }

export mutation set_down_payment(_: Staff, edit db: State, change: Edit<Percent>) -> Percent {
  db.down_payment = change.over(db.down_payment)
  db.down_payment
}

fn add_up(db: State, organizer_ids: [Text]) -> Overview {
  // Every peso is with one player, and with one organizer.
  claim if has_payers(db) { result.league.paid == league_paid(db) }
  claim result.league.paid == result.players.sum(player => player.balance.paid)
  claim result.organizers.sum(line => line.cash + line.gcash) == league_paid(db)
  claim every player in result.players { player.balance.paid == paid_in_book(db, player.id) }

  // One player's credit never lowers another's due.
  claim result.league.due == result.players.sum(it => max(0, it.balance.price - it.balance.paid))

  players = db.players.all().to_list().map(((id, player)) => PlayerBalance {
    id,
    name: player.name,
    team_id: balances.team_id(db, id),
    balance: balances.of_player(db, id),
  })

  spec ids = players.map(player => player.id)
  prove ids.all_distinct(id => id)
  proof sum_by_owner(db.book.entries(), ids, row => row.1.player_id, row => row.1.value())
  prove players.sum(player => player.balance.paid) == ids.sum(id => paid_in_book(db, id))
  prove if has_payers(db) {
    every row in db.book.entries() { ids.has(row.1.player_id) }
  }

  Overview {
    teams: teams.by_name(db).map(team => TeamBalance {
      id: team.id,
      name: team.details.name,
      balance: total(players.filter(player => player.team_id == team.id)),
    }),
    no_order: total(players.filter(player => player.team_id is none)),
    league: total(players),
    organizers: takings(db, organizer_ids),
    players,
  }
}

// Each figure is added up by itself, so one player's credit never lowers another's due.
fn total(players: [PlayerBalance]) -> Balance {
  Balance {
    price: players.sum(player => player.balance.price),
    paid: players.sum(player => player.balance.paid),
    due: players.sum(player => player.balance.due),
    credit: players.sum(player => player.balance.credit),
  }
}

// Someone who has recorded an entry keeps their line, even if they're no longer an organizer.
fn takings(db: State, organizer_ids: [Text]) -> List<Takings> {
  claim result.sum(line => line.cash + line.gcash) == league_paid(db)

  entries = db.book.all().to_list().map(row => row.1)
  account_ids = without_repeats(organizer_ids + entries.map(entry => entry.recorded.account_id))
  lines = account_ids.map(account_id => Takings {
    account_id,
    name: account.name_of(db, account_id),
    cash: taken_by(entries, account_id, :cash),
    gcash: taken_by(entries, account_id, :gcash),
  })

  proof sum_by_owner(
    entries,
    account_ids,
    entry => entry.recorded.account_id,
    entry => entry.value(),
  )
  prove every line in lines {
    line.cash + line.gcash == entries.sum(entry => if entry.recorded.account_id == line.account_id {
      entry.value()
    } else {
      0
    })
  }

  prove every entry in entries { account_ids.has(entry.recorded.account_id) }
  prove lines.sum(line => line.cash + line.gcash) == entries.sum(entry => entry.value())
  lines.sorted_by(line => unicode.name_key(line.name))
}

fn without_repeats(ids: [Text]) -> List<Text> {
  claim result.all_distinct(id => id) and every id in ids { result.has(id) }

  var kept = List<Text>()
  for id in ids {
    if not kept.has(id) { kept.push(id) }
  }

  kept
}

fn taken_by(entries: [BookEntry], account_id: Str, method: Method) -> Int {
  entries.sum(entry => {
    if entry.recorded.account_id == account_id and entry.method == method {
      entry.value()
    } else {
      0
    }
  })
}

// ## What the claims mean

// The invariants in rules.stet keep this true.
spec fn has_payers(db: State) -> Bool {
  every row in db.book.entries() { db.players.row(row.1.player_id) is not none }
}

// Adding up each owner's items counts every item that has one of these owners, once.
proof fn sum_by_owner<T: Exact>(
  items: [T],
  owners: [Text],
  owner_of: fn(T) -> Text,
  value: fn(T) -> Int,
) {
  require owners.all_distinct(id => id)
  claim owners.sum(id => items.sum(item => if owner_of(item) == id { value(item) } else { 0 }))
    == items.sum(item => if owners.has(owner_of(item)) { value(item) } else { 0 })

  if owners.size > 0 {
    sum_by_owner(items, owners[..owners.size - 1], owner_of, value)
  }
}
