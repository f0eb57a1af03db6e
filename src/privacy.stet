// Proves that no query which a player may call depends on the players' email addresses, or on
// anyone else's money. Nothing calls this code. Sizes and wishes are in the orders that those
// queries walk, where a proof can't follow a change, so access.tests and rosters.tests cover them.
import server/backend { User }
import server/private_rows { Private }
import ../share/outlook { Outlook }
import ./account
import ./balances
import ./book
import ./progress { PlayerProgress }
import ./roles { Role }
import ./rosters { Roster }
import ./state { BookEntry, State }
import ./styles { ListedStyle }
import ./teams { ListedTeam }

// Every query that reads the tables and doesn't take `Staff`. Add a case for each new one.
pub type Query =
  | my_name
  | my_progress
  | progress_of(player_id: Text)
  | all_rosters
  | roster_of(team_id: Text)
  | outlook_for(player_id: Text, team_id: Text)
  | all_teams
  | all_styles

type Reply =
  | name(Text)
  | progress(PlayerProgress)
  | rosters(List<Roster>)
  | roster(Roster)
  | outlook(Outlook)
  | teams(List<ListedTeam>)
  | styles(List<ListedStyle>)

type Outcome<E> = replied(Reply) | refused(E)

fn reply_to(db: State, user: User, asked: Query) -> Reply {
  match asked {
    :my_name => :name(account.my_name(user, db))
    :my_progress => :progress(progress.mine(user, db))
    :progress_of(player_id) => :progress(progress.of_player(user, db, player_id))
    :all_rosters => :rosters(rosters.list(user, db))
    :roster_of(team_id) => :roster(rosters.of_team(user, db, team_id))
    :outlook_for(player_id, team_id) => :outlook(rosters.outlook_for(user, db, player_id, team_id))
    :all_teams => :teams(teams.list(user, db))
    :all_styles => :styles(styles.list(user, db))
  }
}

fn outcome<E>(ask: fn() -> Reply fails E) -> Outcome<E> {
  :replied(ask() catch refusal { return :refused(refusal) })
}

// Setting, changing or clearing an address makes no difference to any reply or refusal.
pub fn address_changes_no_reply(
  edit db: State,
  user: User,
  asked: Query,
  player_id: Str,
  other_address: Text?,
) -> ProofOnly<Bool> fails nothing {
  claim result

  before = outcome(() => reply_to(db, user, asked))
  match other_address {
    some(address) => db.emails.put(player_id, Private(player_id, address))
    none => db.emails.remove(player_id)
  }

  after = outcome(() => reply_to(db, user, asked))
  proof_only(identical(before, after))
}

// Nor does recording or voiding someone else's entry, for anyone who isn't an organizer.
pub fn others_entry_changes_no_reply(
  edit db: State,
  user: User,
  asked: Query,
  entry_id: Text,
  entry: BookEntry,
) -> ProofOnly<Bool> fails nothing {
  proved require user.role < Role.organizer.rank()
  proved require db.players.row(entry.player_id)?.account_id != user.id
  proved require if db.book.row(entry_id) is some(was) { was.player_id == entry.player_id }
  claim result

  before = outcome(() => reply_to(db, user, asked))
  db.book.put(entry_id, entry)
  prove every id: Text {
    if id != entry.player_id {
      identical(balances.rows_of(db, id), balances.rows_of(old db, id))
    }
  }

  prove every id: Text {
    if id != entry.player_id
        and book.statement(old db, id) returns one
        and book.statement(db, id) returns other {
      identical(one, other)
    }
  }

  after = outcome(() => reply_to(db, user, asked))
  proof_only(identical(before, after))
}
