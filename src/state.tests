// These tests break each rule in `State.rules` on purpose. The routes never do, so nothing else
// would notice if a rule were weakened or removed.

type Caller = stranger | member | chair

// Returns the name of the rule that refuses this edit, or none if it's allowed.
fn refusal(before: State, caller: Caller, make_edit: fn(edit State)) -> Text? {
  user_id = if caller == :stranger { "" } else { caller.name }
  var after = copy before
  var tx =
    saved_state.fake_tx(user_id, Moment.epoch(), if caller == :chair { chair_role } else { 0 })
  make_edit(edit after)
  saved_state.run_rules(before, after, edit tx)
  tx.broken_rule.map(rule => "{rule.text()}")
}

fn one_form(form: Str) -> Table { Map.of_pairs([("NFET", [form])]) }

fn add_entry(edit state: State, id: Str, form: Str) {
  state.dictionary.put(id, Entry { class: :neuter, table: one_form(form) })
}

test "only the committee changes its work" {
  expect refusal(State {}, :member, state => add_entry(edit state, "d", "öl")) is none
  expect refusal(State {}, :stranger, state => add_entry(edit state, "d", "öl"))
    == "only the committee changes its work"
}
