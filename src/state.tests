// These tests break each rule on purpose. The mutations never do, so nothing else would notice if
// one were weakened or removed.

const organizer = Role.organizer.rank()
const sando = Style { name: "Sando", cut: :sleeveless, pattern: :plain, price: 450 }

fn team_named(name: TeamName) -> Team { Team { name, colors: Colors { body: :red, trim: :white } } }

fn sample_state() -> State {
  var sample = State {}
  sample.teams.insert("tigers", team_named("Tigers"))
  sample
}

// Returns whether the rules let `user_id` make this edit to the sample.
fn is_allowed(user_id: Str, role: Int = 0, make_edit: fn(edit State)) -> Bool {
  before = sample_state()
  var after = copy before, tx = saved_state.fake_tx(user_id, Moment.epoch(), role)
  make_edit(edit after)
  saved_state.run_rules(before, after, edit tx)
  tx.broken_rule is none
}

test "only staff can set someone else's name" {
  expect is_allowed("ann", current => current.names.put("ann", "Ann"))
  expect not is_allowed("bo", current => current.names.put("ann", "Ann"))
  expect is_allowed("bo", organizer, current => current.names.put("ann", "Ann"))
}

test "only an organizer can change the teams and styles" {
  id = each("tigers", "new")
  expect is_allowed("ann", organizer, current => current.teams.put(id, team_named("Eagles")))
  expect not is_allowed("ann", current => current.teams.put(id, team_named("Eagles")))
  expect is_allowed("ann", organizer, current => current.styles.put(id, SavedStyle {
    style: sando,
  }))

  expect not is_allowed("ann", current => current.styles.put(id, SavedStyle { style: sando }))
}
