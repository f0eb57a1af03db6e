// The teams, and who wears what on each.
import ../../share/names { lettering }
import ../../share/status { Status }
import ../../src/rosters { Member, Roster }
import ./jersey { Jersey }
import ./layout { Shell, StatusBadge }

view TeamsScreen() at "/teams" in Shell {
  live all = await Server.rosters.list()

  <title>"Teams"</title>
  <h1>"Teams"</h1>
  if @all.is_empty() {
    <p class="empty">"The organizer hasn't listed any teams yet."</p>
  }
  <ul class="team-cards">
    for roster in @all key roster.team.id { <li><TeamCard roster={roster}/></li> }
  </ul>
}

view TeamCard(roster: Roster) {
  live details = roster.team.details
  live taken = roster.members.filter_map(member => member.number)

  <a class="card team-card" href="/teams/{roster.team.id}" aria-label={@details.name}>
    <div class="court">
      <Jersey
        colors={@details.colors}
        pattern={:side_panels}
        lettering={lettering(@details.name)}
        aria-hidden="true"
      />
    </div>
    <h2>{@details.name}</h2>
    <p class="muted">{head_count(roster.members)}</p>
    <p class="taken">{@taken.map(number => "{number}").join(" · ")}</p>
  </a>
}

fn head_count(members: [Member]) -> Text {
  if members.is_empty() { return "No orders yet" }
  var counts = List<Text>()
  for status in Status.all.reversed() {
    count = members.count(member => member.status == status)
    if count > 0 { counts.push("{count} {status.label.lower_ascii()}") }
  }

  counts.join(", ")
}

view TeamScreen(id: Text) at "/teams/{id}" in Shell {
  live roster = await Server.rosters.of_team(id)

  <title>{@roster.team.details.name}</title>
  <hgroup>
    <h1>{@roster.team.details.name}</h1>
    <p>{head_count(@roster.members)}</p>
  </hgroup>
  if @roster.members.is_empty() { <p class="empty">"Every number from 0 to 99 is free."</p> }
  <ul class="locker-room">
    for i, member in @roster.members key i {
      <li class.held={member.status is :held}>
        <Jersey
          colors={member.colors}
          cut={member.style.cut}
          pattern={member.style.pattern}
          lettering={member.lettering}
          number={member.number}
          unknown="?"
        />
        <b>{member.name}</b>
        <StatusBadge status={member.status}/>
      </li>
    }
  </ul>
  if @roster.members.any(member => member.status is not :printed) {
    <p class="muted">
      "A number can still change until it's sent to print. A held player's three wishes are taken, so they wait until one comes free or they choose again."
    </p>
  }
}
