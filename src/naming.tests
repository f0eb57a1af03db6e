import calls { Edit }
import server/scenarios { anonymous }
import ./account { signed_in }
import ./main { play }
import ./players { PlayerDetails, add_player, player_named }
import ./people

with scenarios

type Entrance = joining | inviting | listing | editing

// Returns the server's status. The name is put straight in the request, since a page might not
// send it.
fn enter(entrance: Entrance, name: Str) -> Int {
  (organizer, stand_in) = (signed_in("admin"), Text("Stand-in"))
  var call = match entrance {
    :joining =>
      anonymous().new_call(Server.account.join(stand_in, "jun@example.com", "a-password", none))
    :inviting => organizer.new_call(Server.people.invite(stand_in, "jun@example.com", :player))
    :listing => organizer.new_call(Server.players.add(PlayerDetails { name: stand_in }))
    :editing => {
      id = add_player(organizer, "Jun")
      organizer.new_call(
        Server.players.update(
          id,
          Edit.of(PlayerDetails { name: "Jun" }, PlayerDetails { name: stand_in }),
        )
      )
    }
  }

  call.body = call.body.replace(stand_in, name)
  call.send().status()
}

test "a player's name is refused if it shows nothing" {
  entrance = each(Entrance.all)
  (name, status) = each(("\u{3164}", 400), ("\u{200b}\u{3164}", 400), ("José", 200), ("李明", 200))
  play(() => { expect enter(entrance, name) == status })
}
