// The rules that every change has to follow, whichever mutation, job or sign-up made it. If one is
// broken, nothing is saved. `stet prove` shows that no route can break those that say `keeps_rule`.
part of state

pub State is saved_state.Stored {
  keeps_members = true
  keeps_jobs = true
  staff_role = Role.organizer.rank()  // The lowest rank for an export that takes `Staff`.

  fn rules(before: State, after: State, edit tx: saved_state.Tx) {
    State { teams, styles, players, emails } = after
    is_organizer = tx.role >= Role.organizer.rank()

    same_setup = teams.all_changes(before.teams, (_, _, _) => false)
      and styles.all_changes(before.styles, (_, _, _) => false)
    kept_setup =
      tx.keeps_rule("only an organizer can change the teams and styles", is_organizer or same_setup)
    proved require kept_setup

    same_old_numbers = players.all_changes(before.players, (_, old_player, new_player) => {
      old_player?.old_number == new_player?.old_number
    })

    kept_old_numbers = tx.keeps_rule(
      "only an organizer can record last season's numbers",
      is_organizer or same_old_numbers,
    )
    proved require kept_old_numbers

    is_joining = players.all_changes(before.players, (id, _, player) => {
      player?.account_id == tx.user_id and has_own_address(after, tx, id)
    }) and emails.all_changes(before.emails, (id, _, _) => not before.players.has(id))

    tx.guard_rule(
      "someone who joins only becomes the player who has their address",
      is_organizer or is_joining,
    )
  }
}

fn has_own_address(db: State, tx: saved_state.Tx, player_id: Str) -> Bool {
  tx.members.get(tx.user_id) is some(member) and db.player_with_email(member.name) == player_id
}
