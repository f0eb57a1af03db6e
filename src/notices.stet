// Emails a player when someone else's doing changes where they stand. Otherwise a player could be
// held out of a batch and never know.
import error
import smtp
import server/jobs
import server/mail
import server/saved_state { Tx }
import ../share/status { advice_when_held }
import ./balances
import ./mail_settings { Mailer }
import ./standings { Standing }
import ./state { State, database }

// A job is a player's id. What to say is worked out as it's sent, so it's never stale.
data Notices {}

Notices is jobs.Queue { name = "notices" }

// A notice waits this long, so that a flurry of changes makes one email.
const quiet_time = 2m

// This is called for every change, so a mutation that's added later can't forget to.
pub fn add_for_change(before: State, after: State, edit tx: Tx) {
  for (account_id, player_id) in moved_accounts(before, after) {
    // Someone who made the change has seen where it leaves them, so earlier news is dropped too.
    Notices {}.remove_for(edit tx, player_id)
    if account_id != tx.user_id { Notices {}.add(edit tx, player_id, player_id) }
  }
}

// Gives each account's id and its player's. This goes by account, since a link can give one another
// player, along with that player's order.
fn moved_accounts(before: State, after: State) -> List<(Text, Text)> {
  is_same = after.orders.all_changes(before.orders, (_, _, _) => false)
    and after.players.all_changes(before.players, (_, _, _) => false)
    and after.batches.all_changes(before.batches, (_, _, _) => false)
  if is_same { return [] }

  // This runs before the rules, which are about to refuse such a change by name.
  if lacks_a_row(after) { return [] }

  var moved = List<(Text, Text)>()
  (earlier, later) = (standings.all(before), standings.all(after))
  for row in after.players.all() {
    account_id = row.value().account_id else continue
    earlier_id = before.player_with_account(account_id) else continue
    if earlier.get(earlier_id) != later.get(row.key()) { moved.push((account_id, row.key())) }
  }

  moved
}

fn lacks_a_row(db: State) -> Bool {
  db.orders.all().keys().any(player_id => not db.players.has(player_id))
    or db.jerseys.all().values().any(jersey => not db.batches.has(jersey.batch))
}

// Runs until the server stops. `account_mail.send_links` logs what's wrong with the settings.
pub fn send_all() {
  mailer = mail_settings.mailer() catch _ { return }
  site_url = mail_settings.site_url() catch _ { return }
  Notices {}.run_calls(database, :one_peer, job => send(mailer, site_url, job))
}

fn send(mailer: Mailer, site_url: Href, job: jobs.Job<Text>) {
  waited = Clock.now() - job.added_at
  if waited < quiet_time { fail jobs.again_in(quiet_time - waited) }

  db = database.state()
  account_id = db.players.get(job.value)?.account_id else return
  member = database.members().get(account_id) else return
  standing = standings.all(db).get(job.value) else Standing {}
  (subject, text) = wording(standing, balances.still_needed(db, job.value))
  if member.disabled { return }

  address =
    smtp.Address.parse_international(member.name) else fail jobs.give_up(error.other("bad address"))
  message = smtp.Mail {
    sender: smtp.Mailbox { name: "Liga Jerseys", address: mailer.sender },
    to: [smtp.Mailbox { name: "", address }],
    subject,
    text: "{text}\n\n{site_url}\n",
  }

  with mail.Transport = mailer.relay { jobs.require_sent(mail.try_send("", message)) }
}

// Gives a subject and a text. The text names the team, since an organizer may have changed it.
fn wording(standing: Standing, still_needed: Int) -> (Text, Text) {
  if standing.status is :not_ordered {
    return (
      "Your order has been canceled",
      "Your order has been canceled, so no jersey will be printed for you. You can order again.",
    )
  }

  team = standing.team
  number = standing.number
    else return (
      "Your jersey is held",
      "Your three numbers for {team} are taken, so your jersey is held. {advice_when_held(still_needed)}",
    )

  if not standing.pickup_note.is_blank() {
    (
      "Your jersey is ready",
      "Your number {number} jersey for {team} is ready. {standing.pickup_note}",
    )
  } else if standing.status is :printed {
    (
      "Number {number} is yours",
      "Your jersey for {team} has been sent to print, with number {number}.",
    )
  } else {
    (
      "Your number is now {number}",
      "Your number for {team} is now {number}. It's final once it's sent to print.",
    )
  }
}
