// The styles of jersey that an organizer offers.
import calls { Edit, Seen }
import server/backend { Staff, Tx, User }
import ../share/kit { Style }
import ../share/names
import ./access
import ./state { SavedStyle, State }

pub data ListedStyle { key id: Text, style: Style }

// The oldest comes first, which is usually the league's main style.
export query list(_user: User, db: State) -> List<ListedStyle> { all(db) }

fn all(db: State) -> List<ListedStyle> {
  db.styles.all().map(row => ListedStyle { id: row.key(), style: row.value().style })
}

export mutation add(_: Staff, edit db: State, edit tx: Tx, style: Style) -> Text {
  id = tx.new_id()
  save(edit db, id, style)
  id
}

export mutation update(_: Staff, edit db: State, id: Text, change: Edit<Style>) -> Style {
  style = change.over(access.style(db, id))
  save(edit db, id, style)
  style
}

export mutation remove(_: Staff, edit db: State, seen: Seen<ListedStyle>) {
  id = seen.value.id
  seen.check_unchanged(ListedStyle { id, style: access.style(db, id) })
  if db.is_on_order(id) {
    fail calls.invalid("Players have ordered this style. Change their orders first.")
  }

  db.styles.remove(id)
}

// The printer's sheet knows a style by its name.
fn save(edit db: State, id: Str, style: Style) {
  others = all(db).filter(listed => listed.id != id).map(listed => Text(listed.style.name))
  names.check_team_or_style(style.name, db.styles.get(id)?.style.name, others, "style")
  db.styles.put(id, SavedStyle { style })
}
