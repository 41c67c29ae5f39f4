// These tests, and those in state/, break each rule in `State.rules` on purpose. The routes never
// do, so nothing else would notice if a rule were weakened or removed. The shared helpers are here.
import ./fixtures {
  compound_of_form, edition, from_stem, line, one_form, put_entry, put_pattern, put_vowel_change,
  put_word, stamp,
}
import ./spelling { Letters }

type Caller = stranger | member | chair

// Returns the name of the rule that refuses this edit, or none if it's allowed.
fn refusal(before: State, caller: Caller, make_edit: fn(edit State)) -> Text? {
  user_id = if caller == :stranger { "" } else { caller.name }
  var after = copy before
  var tx =
    saved_state.fake_tx(user_id, Moment.epoch(), if caller == :chair { chair_role } else { 0 })
  make_edit(edit after)
  saved_state.run_rules(before, after, edit tx)
  tx.broken_rule.map(rule => "{rule.text()}")
}

type Work =
  | entry
  | vowel_change
  | pattern
  | word
  | acceptance
  | correction
  | last_correction
  | corrected_word

fn change_work(edit state: State, work: Work) {
  match work {
    :entry => put_entry(edit state, "d", "öl")
    :vowel_change => put_vowel_change(edit state)
    :pattern => put_pattern(edit state, [line("NFET", "i")])
    :word => put_word(edit state, "w", from_stem("vín"))
    :acceptance => state.acceptances.remove("w")
    :correction => put_correction(edit state, 1, :proposed)
    :last_correction => state.last_correction += 1
    :corrected_word => state.corrected_words.put((1, "w"), 1)
  }
}

test "only the committee changes its work" {
  work = each(Work.all)
  expect refusal(ready_to_release(), :member, state => change_work(edit state, work)) is none
  expect refusal(ready_to_release(), :stranger, state => change_work(edit state, work))
    == "only the committee changes its work"
}

test "only the chair corrects or removes an existing word" {
  rule = "only the chair corrects or removes an existing word"
  var before = State {}
  put_entry(edit before, "d", "öl")
  expect refusal(before, :chair, state => put_entry(edit state, "d", "vín")) is none
  expect refusal(before, :member, state => put_entry(edit state, "d", "vín")) == rule
  expect refusal(before, :member, state => state.dictionary.remove("d")) == rule
}

// The compound "c" is made of the word "w" and the entry "d", and has an exception.
fn with_compound() -> State {
  var state = State {}
  put_pattern(edit state, [line("NFET", "")])
  put_word(edit state, "w", from_stem("öl"))
  put_entry(edit state, "d", "glas")
  put_word(edit state, "c", compound_of_form("w", "NFET", "d"), one_form("ölkrús"))
  state
}

fn accept(edit state: State, id: Str, form: Str) {
  candidate = Candidate { edition: edition(form), makeup: state.makeup_of(id) }
  state.acceptances.put(id, Acceptance(candidate, stamp()))
}

// The word "w" is accepted as "öl".
fn ready_to_release() -> State {
  var state = State {}
  put_pattern(edit state, [line("NFET", "")])
  put_word(edit state, "w", from_stem("öl"))
  accept(edit state, "w", "öl")
  state
}

fn glass_parts() -> List<Part> {
  [Part { text: "öl", cell: "NFET", source: "w" }, Part { text: "glas", source: "d" }]
}

fn put_correction(edit state: State, number: Int, stage: Stage, ending: Letters = "i") {
  endings: Endings = [line("NFET", ending)]
  change: GrammarEdit = :pattern(PatternEdit { name: "p", class: :neuter, endings, revision: 1 })
  state.corrections.put(number, Correction { reason: "a slip", change, stage })
  state.last_correction = max(state.last_correction, number)
}
