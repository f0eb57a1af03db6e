// The batches that an organizer sends to the printer. This file has what its three parts share.
// access.tests tries the routes in this order, and can't test a sheet if sending comes before it.
part batches/next, batches/sent, batches/sending

import calls { Edit, Seen }
import json { Json }
import unicode
import server/backend { Staff, Tx }
import ../share/kit { ShirtSize, Style }
import ../share/names { lettering }
import ../share/numbers { Number, Wishes }
import ./access
import ./account
import ./balances { lacks_down_payment }
import ./lineup { Entry }
import ./state { Batch, Jersey, PickupNote, State }
import ./teams { ListedTeam, TeamDetails }

// One jersey, as the printer is to make it.
pub data Line {
  key player_id: Text,
  player: Text,
  team: ListedTeam,
  style: Style,
  size: ShirtSize,
  lettering: Text,
  number: Number,
}

fn in_printing_order(lines: [Line]) -> List<Line> {
  claim is_permutation(result, lines)

  lines.sorted_by(line => (unicode.name_key(line.team.details.name), line.number))
}

spec fn says_the_same(line: Line, jersey: Jersey) -> Bool {
  jersey.player_id == line.player_id
    and jersey.team_name == line.team.details.name
    and jersey.colors == line.team.details.colors
    and jersey.style == line.style
    and jersey.size == line.size
    and jersey.lettering == line.lettering
}
