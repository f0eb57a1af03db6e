// How far along a player's jersey is, what became of each of their wishes, and what they've paid.
import server/backend { User }
import ../share/kit { Style }
import ../share/money { Percent }
import ../share/numbers { Number }
import ../share/outlook { Outlook }
import ./access
import ./batches { Line }
import ./book { Statement }
import ./lineup
import ./orders { OrderDetails, PlacedOrder }
import ./rosters
import ./state { Order, State }
import ./teams { ListedTeam }

pub data PlayerProgress {
  player_id: Text,
  name: Text,
  old_number: Number?,
  stage: Stage,
  statement: Statement,
  down_payment: Percent,
}

pub type Stage = not_ordered | waiting(WaitingOrder) | sent(SentJersey)

// `number` is none if the order is held. `position` counts from 1, among the team's waiting orders.
pub data WaitingOrder {
  placed: PlacedOrder,
  team: ListedTeam,
  style: Style,
  number: Number?,
  position: Int,
  outlook: Outlook,
}

pub data SentJersey { line: Line, batch: Int, sent_at: Moment, pickup_note: Text }

export query mine(user: User, db: State) -> PlayerProgress {
  describe(db, user, access.own_player_id(db, user))
}

export query of_player(user: User, db: State, player_id: Text) -> PlayerProgress {
  describe(db, user, player_id)
}

fn describe(db: State, user: User, player_id: Str) -> PlayerProgress {
  player = access.player(db, user, player_id)
  stage = stage_of(db, player_id)
  PlayerProgress {
    player_id,
    name: player.name,
    old_number: player.old_number,
    stage,
    statement: book.statement(db, player_id),
    down_payment: db.down_payment,
  }
}

fn stage_of(db: State, player_id: Str) -> Stage {
  if db.orders.get(player_id) is some(order) { return :waiting(waiting(db, player_id, order)) }
  (key, jersey) = db.jerseys.find(it => it.player, player_id) else return :not_ordered
  batch = db.batch_of(jersey)
  :sent(SentJersey {
    line: batches.sent_line(db, key, jersey),
    batch: jersey.batch,
    sent_at: batch.sent_at,
    pickup_note: batch.pickup_note,
  })
}

fn waiting(db: State, player_id: Str, order: Order) -> WaitingOrder {
  line = lineup.of_team(db, order.team_id)
  at = line.find_where(entry => entry.player_id == player_id) else panic("it's in its team's line")
  WaitingOrder {
    placed: PlacedOrder { player_id, details: OrderDetails(order) },
    team: ListedTeam(order.team_id, access.team(db, order.team_id)),
    style: access.style(db, order.style_id),
    number: line[at].number,
    position: at + 1,
    outlook: rosters.outlook_of(db, order.team_id, player_id, line[at].request.old_number),
  }
}
