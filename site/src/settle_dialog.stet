// Where an organizer records that a sponsor has paid all that a team owes.
import calls
import widgets/dialog
import widgets/toasts
import ../../share/money { pesos }
import ../../src/book { Due, TeamDues }
import ../../src/payments { PlayerBalance, TeamBalance }
import ./book_screen { MethodAndNote }

pub view SettleDialog(team: TeamBalance, members: List<PlayerBalance>, on.close) {
  live dues = members
    .filter(member => member.balance.due > 0)
    .map(member => Due { player_id: member.id, amount: member.balance.due })
  live decision = calls.deciding_on(TeamDues { team_id: team.id, dues: @dues })

  <dialog.Dialog aria-label="Settle team" on.close={on.close()}>
    <form
      on.submit={
        total = await Server.book.settle_team(@decision.seen, form)
        toasts.show("Recorded {pesos(total)} for {team.name}.", kind: :success)
        on.close()
      }
    >
      <h2>"Settle {team.name}"</h2>
      <p class="muted">"This records a payment for each member who owes."</p>
      <ul class="list dues">
        for member in members {
          <li><div>{member.name}</div><span class="number">{pesos(member.balance.due)}</span></li>
        }
        <li>
          <div><b>"Total"</b></div><b class="number">{pesos(@dues.sum(due => due.amount))}</b>
        </li>
      </ul>
      <MethodAndNote/>
      <footer>
        <button class="primary" disabled={@dues.is_empty()}>"Record payments"</button>
        <button type="button" on.click={on.close()}>"Cancel"</button>
      </footer>
    </form>
  </dialog.Dialog>
}
