// Where an organizer checks the next batch and sends it.
import locale
import router
import ../../share/money { pesos }
import ../../src/batches { AbsentPlayer, HeldPlayer, ListedBatch, UnpaidPlayer }
import ../../src/people
import ./layout { Shell }
import ./send_button { SendButton }
import ./team_sheet { DisabledMark, TeamSheet, Totals, by_team, jersey_count, team_ids }
import ./ticks { team_ticks }

view PrintingScreen() at "/printing" in Shell {
  live next = await Server.batches.next()
  live sent = await Server.batches.list()
  live people = await Server.people.list()
  live disabled = @people.filter(it => it.is_disabled).filter_map(it => it.waiting_player_id)

  live ticks = team_ticks(team_ids(@next.lines))
  live chosen = @next.lines.filter(line => @ticks.team_ids.has(line.team.id))

  fn open_sent_batch(number: Int) {
    @ticks.forget_unticked()
    router.push("/printing/{number}")
  }

  <title>"Printing"</title>
  <header>
    <hgroup>
      <h1>"Batch {@sent.size + 1}"</h1>
      <p>"Sending makes these numbers final, and gives you the sheet for the printer."</p>
    </hgroup>
    // With this key, a change on a team is forgotten once that team is unticked.
    <SendButton
      key={@ticks.team_ids.join(" ")}
      next={@next}
      chosen={@chosen}
      on.sent={open_sent_batch(value)}
    />
  </header>
  <div class="desk">
    <div class="stack">
      if @next.lines.is_empty() and not @next.unpaid.is_empty() {
        <p class="empty">
          "No jerseys are ready. Each will appear here once it has its down payment."
        </p>
      } else if @next.lines.is_empty() {
        <p class="empty">"No jerseys are waiting. New orders will gather here."</p>
      } else {
        <Totals lines={@chosen}/>
      }
      for group in by_team(@next.lines) key group.team.id {
        <TeamSheet group={group} disabled_ids={@disabled}>
          <label>
            <input
              type="checkbox"
              aria-label="Include {group.team.details.name}"
              checked={@ticks.team_ids.has(group.team.id)}
              on.change={@ticks.set(group.team.id, checked)}
            />
            "Include"
          </label>
        </TeamSheet>
      }
    </div>
    <aside class="stack">
      if not @next.unpaid.is_empty() {
        <UnpaidPlayers players={@next.unpaid} disabled_ids={@disabled}/>
      }
      if not @next.held.is_empty() {
        <HeldPlayers players={@next.held} disabled_ids={@disabled}/>
      }
      if not @next.absent.is_empty() { <AbsentPlayers players={@next.absent}/> }
      <SentBatches batches={@sent}/>
    </aside>
  </div>
}

view UnpaidPlayers(players: List<UnpaidPlayer>, disabled_ids: List<Text>) {
  <section class="unpaid">
    <h2>"Left out as unpaid"</h2>
    <p class="muted">
      "They keep their place in line, and wait until they've made the down payment."
    </p>
    <ul class="list">
      for player in players {
        <li>
          <div>
            <a href="/payments/{player.id}">{player.name}</a>
            <small>"{player.team} · needs {pesos(player.still_needed)} more"</small>
            if disabled_ids.has(player.id) { <DisabledMark/> }
          </div>
        </li>
      }
    </ul>
  </section>
}

view HeldPlayers(players: List<HeldPlayer>, disabled_ids: List<Text>) {
  <section class="held">
    <h2>"Held out"</h2>
    <p class="muted">
      "Their three wishes are taken, so they wait until one comes free or they choose again."
    </p>
    <ul class="list">
      for player in players {
        <li>
          <div>
            <a href="/players/{player.id}">{player.name}</a>
            <small>"{player.team} · wanted {player.wishes.map(wish => "{wish}").join(", ")}"</small>
            if disabled_ids.has(player.id) { <DisabledMark/> }
          </div>
        </li>
      }
    </ul>
  </section>
}

view AbsentPlayers(players: List<AbsentPlayer>) {
  <section class="absent">
    <h2>"Returning, with no order"</h2>
    <p class="muted">
      "If a teammate's jersey is printed with their old number, they can't get it back."
    </p>
    <ul class="list">
      for player in players {
        <li>
          <div><a href="/players/{player.id}">{player.name}</a></div>
          <b class="digits">"{player.old_number}"</b>
        </li>
      }
    </ul>
  </section>
}

view SentBatches(batches: List<ListedBatch>) {
  <section class="sent">
    <h2>"Sent so far"</h2>
    if batches.is_empty() { <p class="muted">"Nothing has been sent to print yet."</p> }
    <ul class="list">
      for batch in batches {
        <li>
          <div>
            <a href="/printing/{batch.number}">"Batch {batch.number}"</a>
            <small>
              "{jersey_count(batch.jersey_count)} · {locale.moment_date(batch.sent_at)}"
            </small>
          </div>
        </li>
      }
    </ul>
  </section>
}
