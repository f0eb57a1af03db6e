// Ties accounts to players.
import server/backend { Tx }
import server/private_rows { Private }
import ./account { UserName }
import ./state { Player, State }

// Gives an account its player. If an organizer has listed one with this address, that's who they
// are, old number and all. Only the address's owner can get the account, since its code is mailed.
pub fn enroll(edit db: State, edit tx: Tx, account_id: Str, name: UserName, email: Str) {
  if db.player_with_account(account_id) is not none { return }  // They've been invited again.
  if db.player_with_email(email) is some(id) {
    _ = db.players.update(id, player => { player.account_id = account_id })
    return
  }

  id = tx.new_id()
  db.players.insert(id, Player { name, account_id })
  db.emails.insert(id, Private(id, Text(email)))
}

// The player stays on the organizer's list, with any order that was placed for them.
pub fn forget_account(edit db: State, account_id: Str) {
  id = db.player_with_account(account_id) else return
  _ = db.players.update(id, player => { player.account_id = none })
}
