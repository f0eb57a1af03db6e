// Emails a player when someone else's doing changes where they stand, or what they've paid.
// Otherwise a player could be left out of a batch and never know. notice_wording.stet has the
// words.
part notice_wording

import error
import json { Json }
import smtp
import server/jobs
import server/mail
import server/saved_state { Tx }
import ../share/money { Balance, pesos }
import ../share/status { Status, advice_when_held, reminder_to_pay }
import ./balances
import ./mail_settings { Mailer }
import ./standings { Standing }
import ./state { State, database, is_unchanged }

// What a player is to be told about. The words are worked out as it's sent, so they're never stale.
data News {
  player_id: Text,
  has_moved: Bool = false,
  was_left_out: Bool = false,
  has_new_paid: Bool = false,
}

News is Json { is_saved = true }

// Each player has one job at most, which they own.
data Notices {}

Notices is jobs.Queue {
  name = "notices"
  Value = News

  // An older release saved just the id of a player who had moved.
  fn read(saved: jobs.SavedJson) -> News {
    if saved.text().starts_with("\{") { return saved.read<News>() }
    News { player_id: saved.text(), has_moved: true }
  }
}

// A notice waits this long, so that a flurry of changes makes one email.
const quiet_time = 2m

// This is called for every change, so a mutation that's added later can't forget to.
pub fn add_for_change(before: State, after: State, edit tx: Tx) {
  for Change { account_id, earlier_id, news } in changes(before, after) {
    // A job that can't be read is replaced, so that it doesn't stop the change.
    job = Notices {}.first_for(tx, earlier_id) catch _ { none }
    waiting = job?.value else News { player_id: earlier_id }
    merged = if account_id == tx.user_id { waiting.without(news) } else { waiting.plus(news) }
    Notices {}.remove_for(edit tx, earlier_id)
    Notices {}.remove_for(edit tx, news.player_id)
    if not merged.is_empty() { Notices {}.add(edit tx, news.player_id, merged) }
  }
}

fn News.is_empty(self) -> Bool { not (@has_moved or @was_left_out or @has_new_paid) }

fn News.plus(self, later: News) -> News {
  News {
    player_id: later.player_id,
    has_moved: @has_moved or later.has_moved,
    was_left_out: @was_left_out or later.was_left_out,
    has_new_paid: @has_new_paid or later.has_new_paid,
  }
}

// Someone who made a change has seen where it leaves them, so earlier news of that kind is dropped.
fn News.without(self, own: News) -> News {
  News {
    player_id: own.player_id,
    has_moved: @has_moved and not own.has_moved,
    was_left_out: @was_left_out and not own.has_moved,
    has_new_paid: @has_new_paid and not own.has_new_paid,
  }
}

// `earlier_id` is the player that the account had before.
data Change { account_id: Text, earlier_id: Text, news: News }

// This goes by account, since a link can give one another player, along with that player's order.
fn changes(before: State, after: State) -> List<Change> {
  same_standings = is_unchanged(before.orders, after.orders)
    and is_unchanged(before.players, after.players)
    and is_unchanged(before.batches, after.batches)
  same_book = is_unchanged(before.book, after.book)
  if same_standings and same_book { return [] }

  // This runs before the rules, which are about to refuse such a change by name.
  if lacks_a_row(after) { return [] }

  var changed = List<Change>()
  (earlier, later) = if same_standings {
    (Map<Text, Standing>(), Map<Text, Standing>())
  } else {
    (standings.all(before), standings.all(after))
  }

  for row in after.players.all() {
    (player_id, some(account_id)) = (row.key(), row.value().account_id) else continue
    earlier_id = before.player_with_account(account_id) else continue
    news = News {
      player_id,
      has_moved: earlier.get(earlier_id) != later.get(player_id),
      was_left_out: later.get(player_id)?.status == some(:waiting)
        and has_new_batch(before, after, player_id),
      has_new_paid: (not same_book or earlier_id != player_id)
        and balances.paid(before, earlier_id) != balances.paid(after, player_id),
    }

    if not news.is_empty() { changed.push(Change { account_id, earlier_id, news }) }
  }

  changed
}

// Whether this change sent jerseys for the team that the player is waiting on.
fn has_new_batch(before: State, after: State, player_id: Str) -> Bool {
  if after.batches.size() == before.batches.size() { return false }
  team_id = after.orders.get(player_id)?.team_id else return false
  after.jerseys.count_under(team_id) > before.jerseys.count_under(team_id)
}

fn lacks_a_row(db: State) -> Bool {
  db.orders.all().keys().any(player_id => not db.players.has(player_id))
    or db.jerseys.all().values().any(jersey => not db.batches.has(jersey.batch))
}

// Runs until the server stops. `account_mail.send_links` logs what's wrong with the settings.
pub fn send_all() {
  mailer = mail_settings.mailer() catch _ { return }
  site_url = mail_settings.site_url() catch _ { return }
  Notices {}.run_calls(database, :one_peer, job => send(mailer, site_url, job))
}

fn send(mailer: Mailer, site_url: Href, job: jobs.Job<News>) {
  waited = Clock.now() - job.added_at
  if waited < quiet_time { fail jobs.again_in(quiet_time - waited) }

  db = database.state()
  account_id = db.players.get(job.value.player_id)?.account_id else return
  member = database.members().get(account_id) else return
  Wording { subject, text } = wording(db, job.value)
  if member.disabled { return }

  address =
    smtp.Address.parse_international(member.name) else fail jobs.give_up(error.other("bad address"))
  message = smtp.Mail {
    sender: smtp.Mailbox { name: "Liga Jerseys", address: mailer.sender },
    to: [smtp.Mailbox { name: "", address }],
    subject,
    text: "{text}\n\n{site_url}\n",
  }

  with mail.Transport = mailer.relay { jobs.require_sent(mail.try_send("", message)) }
}
