// What the server saves. rules.stet has the rules that every change has to follow.
part rules

import sha256
import unicode
import server/members
import server/private_rows { Private }
import server/saved_state
import server/store
import ../share/kit { Colors, ShirtSize, Style }
import ../share/money { Amount, Kind, Method, Note, Percent }
import ../share/names { PlayerName, PrintedName, TeamOrStyleName }
import ../share/numbers { Number, Wishes }
import ./account
import ./balances
import ./lineup
import ./notices
import ./roles { Role }

pub data Team { name: TeamOrStyleName, colors: Colors }
pub data SavedStyle { style: Style }

// Every account has a player. An organizer can also list someone who hasn't joined.
pub data Player { name: PlayerName, old_number: Number? = none, account_id: Text? = none }

pub data PlayerIndexes { account: store.Index<Text> }

pub PlayerIndexes is store.Indexes<Text, Player> {
  fn add_keys(edit self, _id: Text, player: Player) {
    if player.account_id is some(account_id) { @account.add_unique(account_id) }
  }
}

// `address` can't be unique, since an older release could save two spellings of one address.
pub data EmailIndexes { address: store.Index<[u8; 32]>, spelling: store.Index<[u8; 32]> }

pub EmailIndexes is store.Indexes<Text, Private<Text>> {
  fn add_keys(edit self, _player_id: Text, email: Private<Text>) {
    @address.add(address_key(email.read_for_index(@address)))
    @spelling.add_unique(spelling_key(email.read_for_index(@spelling)))
  }
}

// Any code can read an index's keys, so they're hashes.
fn address_key(address: Str) -> [u8; 32] { sha256.sha256(as_signed_in(address)) }

fn spelling_key(address: Str) -> [u8; 32] {
  sha256.sha256("{as_signed_in(address)} {address.lower_ascii()}")
}

// Gives the same text for addresses that sign-in takes for one. It ignores case and how an accent
// is written. But unlike Unicode, it tells the four characters below from s, K, ; and `. So must
// this, or the owner of one such address would become the other's player.
fn as_signed_in(address: Str) -> Text {
  var escaped = ""
  for c in address.chars {
    if c is '\u{17f}' | '\u{212a}' | '\u{37e}' | '\u{1fef}' {
      escaped.add("@{Int(c)}@")
    } else {
      escaped.push_char(c)
    }
  }

  unicode.nfc(unicode.fold_simple(unicode.nfc(escaped)))
}

// An order that's waiting to be sent to print. A lower `place` signed up earlier.
pub data Order {
  team_id: Text,
  style_id: Text,
  size: ShirtSize,
  printed_name: PrintedName,
  wishes: Wishes,
  place: Int,
}

pub data OrderIndexes { team: store.Index<Text>, style: store.Index<Text> }

pub OrderIndexes is store.Indexes<Text, Order> {
  fn add_keys(edit self, _player_id: Text, order: Order) {
    @team.add(order.team_id)
    @style.add(order.style_id)
  }
}

// A jersey that has been sent to print. It has its own copy of all that the printer was told, since
// the team and the style may be edited later.
pub data Jersey {
  player_id: Text,
  batch: Int,
  team_name: TeamOrStyleName,
  colors: Colors,
  style: Style,
  size: ShirtSize,
  lettering: Text,
}

pub data JerseyIndexes { player: store.Index<Text>, batch: store.Index<Int> }

pub JerseyIndexes is store.Indexes<(Text, Number), Jersey> {
  fn add_keys(edit self, _key: (Text, Number), jersey: Jersey) {
    @player.add_unique(jersey.player_id)
    @batch.add(jersey.batch)
  }
}

pub type PickupNote = Text where it.char_count() <= 200, "Keep the note to 200 characters."

// `sent_by` is the organizer's name. `pickup_note` is blank until the jerseys are back.
pub data Batch { sent_at: Moment, sent_by: Text, pickup_note: PickupNote = "" }

// Which organizer did something, and when.
pub data Signature { account_id: Text, at: Moment }

pub data BookEntry {
  player_id: Text,
  kind: Kind,
  amount: Amount,
  method: Method,
  note: Note,
  recorded: Signature,
  voided: Signature? = none,
}

// What it adds to its player's paid.
pub fn BookEntry.value(self) -> Int {
  // Every sum of money goes by this, in the claims too, so only this one would notice a slip.
  claim result.abs() == if @voided is none { @amount } else { 0 }
  claim (result < 0) == (@kind is :refund and @voided is none)

  if @voided is not none { return 0 }
  if @kind is :payment { @amount } else { -@amount }
}

pub data BookIndexes { player: store.Index<Text> }

pub BookIndexes is store.Indexes<Text, BookEntry> {
  fn add_keys(edit self, _id: Text, entry: BookEntry) { @player.add(entry.player_id) }
}

pub type State {
  pub teams: store.Table<Text, Team> = store.Table(),                                     // by id
  pub styles: store.Table<Text, SavedStyle> = store.Table(),                              // by id
  pub players: store.Table<Text, Player, store.InMemory, PlayerIndexes> = store.Table(),  // by id

  // By player id. Whoever joins with one of these addresses becomes that player.
  pub emails: store.Table<Text, Private<Text>, store.InMemory, EmailIndexes> = store.Table(),

  // by player id
  pub orders: store.Table<Text, Order, store.InMemory, OrderIndexes> = store.Table(),
  pub last_place: Int = 0,

  // By team id and number, so that a team can't have two jerseys with the same number.
  pub jerseys: store.Table<(Text, Number), Jersey, store.InMemory, JerseyIndexes> = store.Table(),
  pub batches: store.Table<Int, Batch> = store.Table(),  // by number, from 1

  // By id. A running number would tell a player when others have paid.
  pub book: store.Table<Text, BookEntry, store.InMemory, BookIndexes> = store.Table(),
  pub down_payment: Percent = 0,
}

pub State is store.Tables

// Whether a change has left a table as it was.
pub inline fn is_unchanged<K: store.SavedKey, V: Equal + Copy + Owned, In: store.Place<V>, By: store.Indexes<K, V>>(
  before: store.Table<K, V, In, By>,
  after: store.Table<K, V, In, By>,
) -> Bool {
  after.all_changes(before, (_, _, _) => false)  // Any row that has changed fails this test.
}

pub const database = saved_state.Database<State>.new()

// Users sign in with an email address that they've shown is theirs. Their session is in a cookie.
pub const store_options: saved_state.Options = saved_state.Options {
  members: members.Options {
    token_transport: :cookie,
    names: :confirmed_emails,
    // So that an admin who leaves can be removed by another.
    top_role: Role.admin.rank(),
  },
}

// These two give a player's id.
pub fn State.player_with_account(self, account_id: Str) -> Text? {
  @players.find(it => it.account, account_id)?.0
}

// If two players were saved with this address, it's the one who spells it this way.
pub fn State.player_with_email(self, address: Str) -> Text? {
  if @emails.find(it => it.spelling, spelling_key(address)) is some((id, _)) { return id }
  copy @emails.all_with_key(it => it.address, address_key(address)).keys().first()
}

// Takes the place at the back of the line.
pub fn State.next_place(edit self) -> Int {
  @last_place += 1
  @last_place
}

// No two orders share a place, and the next place is behind them all.
pub spec fn State.has_one_line(self) -> Bool {
  every id: Text {
    if @orders.row(id) is some(order) {
      order.place <= @last_place and every other: Text {
        if @orders.row(other)?.place == order.place { other == id }
      }
    }
  }
}

pub proof fn new_league_has_one_line() { claim State {}.has_one_line() }

pub fn State.name_of_player(self, id: Str) -> Text {
  @players.get(id)?.name else panic("a player who has ordered or paid is never removed")
}

// The rules and the routes both call these five, so only their claims would notice a slip in one.
pub fn State.has_jersey(self, player_id: Str) -> Bool {
  claim result == any key: (Text, Number) { @jerseys.row(key)?.player_id == player_id }

  @jerseys.count_by(it => it.player, player_id) > 0
}

pub fn State.has_ordered(self, player_id: Str) -> Bool {
  claim result == (@orders.row(player_id) is not none or @has_jersey(player_id))

  @orders.has(player_id) or @has_jersey(player_id)
}

pub fn State.has_members(self, team_id: Str) -> Bool {
  claim result
    == ((any id: Text { @orders.row(id)?.team_id == team_id })
      or any number: Number { @jerseys.row((team_id, number)) is not none })

  @orders.count_by(it => it.team, team_id) > 0 or @jerseys.count_under(team_id) > 0
}

pub fn State.is_on_order(self, style_id: Str) -> Bool {
  claim result == any id: Text { @orders.row(id)?.style_id == style_id }

  @orders.count_by(it => it.style, style_id) > 0
}

pub fn State.has_entries(self, player_id: Str) -> Bool {
  claim result == any id: Text { @book.row(id)?.player_id == player_id }

  @book.count_by(it => it.player, player_id) > 0
}

pub fn State.batch_of(self, jersey: Jersey) -> Batch {
  @batches.get(jersey.batch) else panic("a jersey is saved with its batch")
}
