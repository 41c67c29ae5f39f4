// These tests break each rule in `State.rules` on purpose. The routes never do, so nothing else
// would notice if a rule were weakened or removed.
import ./fixtures {
  compound_of_form, edition, from_stem, line, one_form, publish, put_entry, put_pattern,
  put_vowel_change, put_word, stamp,
}
import ./spelling { Letters }

type Caller = stranger | member | chair

// Returns the name of the rule that refuses this edit, or none if it's allowed.
fn refusal(before: State, caller: Caller, make_edit: fn(edit State)) -> Text? {
  user_id = if caller == :stranger { "" } else { caller.name }
  var after = copy before
  var tx =
    saved_state.fake_tx(user_id, Moment.epoch(), if caller == :chair { chair_role } else { 0 })
  make_edit(edit after)
  saved_state.run_rules(before, after, edit tx)
  tx.broken_rule.map(rule => "{rule.text()}")
}

type Work =
  | entry
  | vowel_change
  | pattern
  | word
  | acceptance
  | correction
  | last_correction
  | corrected_word

fn change_work(edit state: State, work: Work) {
  match work {
    :entry => put_entry(edit state, "d", "öl")
    :vowel_change => put_vowel_change(edit state)
    :pattern => put_pattern(edit state, [line("NFET", "i")])
    :word => put_word(edit state, "w", from_stem("vín"))
    :acceptance => state.acceptances.remove("w")
    :correction => put_correction(edit state, 1, :proposed)
    :last_correction => state.last_correction += 1
    :corrected_word => state.corrected_words.put((1, "w"), 1)
  }
}

test "only the committee changes its work" {
  work = each(Work.all)
  expect refusal(ready_to_release(), :member, state => change_work(edit state, work)) is none
  expect refusal(ready_to_release(), :stranger, state => change_work(edit state, work))
    == "only the committee changes its work"
}

// The compound "c" is made of the word "w" and the entry "d", and has an exception.
fn with_compound() -> State {
  var state = State {}
  put_pattern(edit state, [line("NFET", "")])
  put_word(edit state, "w", from_stem("öl"))
  put_entry(edit state, "d", "glas")
  put_word(edit state, "c", compound_of_form("w", "NFET", "d"), one_form("ölkrús"))
  state
}

fn accept(edit state: State, id: Str, form: Str) {
  state.acceptances.put(id, Acceptance {
    edition: edition(form),
    stamp: stamp(),
    makeup: state.makeup_of(id),
  })
}

// The word "w" is accepted as "öl".
fn ready_to_release() -> State {
  var state = State {}
  put_pattern(edit state, [line("NFET", "")])
  put_word(edit state, "w", from_stem("öl"))
  accept(edit state, "w", "öl")
  state
}

fn glass_parts() -> List<Part> {
  [Part { text: "öl", cell: "NFET", source: "w" }, Part { text: "glas", source: "d" }]
}

fn put_correction(edit state: State, number: Int, stage: Stage, ending: Letters = "i") {
  endings: Endings = [line("NFET", ending)]
  change: GrammarEdit = :pattern(PatternEdit { name: "p", class: :neuter, endings, revision: 1 })
  state.corrections.put(number, Correction { reason: "a slip", change, stage })
  state.last_correction = max(state.last_correction, number)
}

test "a correction's number isn't reused" {
  rule = "a correction's number isn't reused"
  before = State { last_correction: 1 }
  expect refusal(before, :member, state => put_correction(edit state, 2, :proposed)) is none
  expect refusal(before, :member, state => put_correction(edit state, 1, :proposed)) == rule
  expect refusal(before, :member, state => { state.last_correction = 0 }) == rule
  expect rule == refusal(before, :member, state => {
    put_correction(edit state, 2, :proposed)
    state.last_correction = 1
  })
}

test "a correction only moves on, and stays once it's adopted" {
  rule = "a correction only moves on, and stays once it's adopted"
  var before = ready_to_release()
  expect refusal(before, :member, state => put_correction(edit state, 1, :adopted)) == rule

  put_correction(edit before, 1, :proposed)
  expect refusal(before, :member, state => state.corrections.remove(1)) is none
  expect refusal(before, :member, state => put_correction(edit state, 1, :adopted)) is none
  expect refusal(before, :member, state => put_correction(edit state, 1, :adopted, "u")) == rule
  expect refusal(before, :chair, state => put_correction(edit state, 1, :released(1))) == rule
  expect rule == refusal(before, :member, state => {
    _ = state.corrections.update(1, row => {
      row = Correction { ..row, reason: "a whim", stage: :adopted }
    })
  })

  put_correction(edit before, 1, each(Stage.adopted, Stage.released(1)))
  expect refusal(before, :chair, state => state.corrections.remove(1)) == rule
  expect refusal(before, :chair, state => put_correction(edit state, 1, :proposed)) == rule
}

// Correction 1 has been adopted, and has changed "v" and "w", which came out in batch 1. Both are
// accepted as they are now.
fn with_adoption() -> State {
  var state = State {}
  put_pattern(edit state, [line("NFET", "i")])
  put_correction(edit state, 1, :adopted)
  words: List<(Text, Form)> = [("v", "vín"), ("w", "öl")]
  for (id, stem) in words {
    put_word(edit state, id, from_stem(stem))
    publish(edit state, id, edition(stem))
    state.corrected_words.put((1, id), 1)
    accept(edit state, id, "{stem}i")
  }

  state
}

// Releases the correction in batch 3, with "w" alone.
fn release_one(edit state: State) {
  publish(edit state, "w", edition("öli"), 3)
  put_correction(edit state, 1, :released(3))
}

test "a correction's batch has all of its waiting errata" {
  rule = "a correction's batch has all of its waiting errata"
  var before = with_adoption()
  expect refusal(before, :chair, state => release_one(edit state)) == rule
  for batch in [1, 2] {
    expect refusal(before, :member, state => put_correction(edit state, 1, :released(batch)))
      == rule
  }

  expect none == refusal(before, :chair, state => {
    release_one(edit state)
    publish(edit state, "v", edition("víni"), 3)
  })

  // "v" isn't waiting once it has been in another batch, or is back as it was published.
  if each(true, false) {
    publish(edit before, "v", edition("vína"), 2)
  } else {
    _ = before.words.update("v", word => { word.exceptions = one_form("vín") })
  }

  expect refusal(before, :chair, state => release_one(edit state)) is none
}

test "a batch has a reason only if it releases that correction" {
  (is_released, reason) = (each(true, false), each("a slip", "a whim"))
  refused = refusal(with_adoption(), :chair, state => {
    publish(edit state, "v", edition("víni"), 3)
    publish(edit state, "w", edition("öli"), 3)
    _ = state.batches.update(3, batch => { batch.reason = reason })
    if is_released { put_correction(edit state, 1, :released(3)) }
  })

  expect if is_released and reason == "a slip" {
    refused is none
  } else {
    refused == "a batch has a reason only if it releases that correction"
  }
}
