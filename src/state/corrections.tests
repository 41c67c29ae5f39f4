import ../fixtures { edition, from_stem, line, one_form, publish, put_pattern, put_word }

test "a correction's number isn't reused" {
  rule = "a correction's number isn't reused"
  before = State { last_correction: 1 }
  expect refusal(before, :member, state => put_correction(edit state, 2, :proposed)) is none
  expect refusal(before, :member, state => put_correction(edit state, 1, :proposed)) == rule
  expect refusal(before, :member, state => { state.last_correction = 0 }) == rule
  expect rule == refusal(before, :member, state => {
    put_correction(edit state, 2, :proposed)
    state.last_correction = 1
  })
}

test "a correction only moves on, and stays once it's adopted" {
  rule = "a correction only moves on, and stays once it's adopted"
  var before = ready_to_release()
  expect refusal(before, :member, state => put_correction(edit state, 1, :adopted)) == rule

  put_correction(edit before, 1, :proposed)
  expect refusal(before, :member, state => state.corrections.remove(1)) is none
  expect refusal(before, :member, state => put_correction(edit state, 1, :adopted)) is none
  expect refusal(before, :member, state => put_correction(edit state, 1, :adopted, "u")) == rule
  expect refusal(before, :chair, state => put_correction(edit state, 1, :released(1))) == rule
  expect rule == refusal(before, :member, state => {
    _ = state.corrections.update(1, row => {
      row = Correction { ..row, reason: "a whim", stage: :adopted }
    })
  })

  put_correction(edit before, 1, each(Stage.adopted, Stage.released(1)))
  expect refusal(before, :chair, state => state.corrections.remove(1)) == rule
  expect refusal(before, :chair, state => put_correction(edit state, 1, :proposed)) == rule
}

// Correction 1 has been adopted, and has changed "v" and "w", which came out in batch 1. Both are
// accepted as they are now.
fn with_adoption() -> State {
  var state = State {}
  put_pattern(edit state, [line("NFET", "i")])
  put_correction(edit state, 1, :adopted)
  words: List<(Text, Form)> = [("v", "vín"), ("w", "öl")]
  for (id, stem) in words {
    put_word(edit state, id, from_stem(stem))
    publish(edit state, id, edition(stem))
    state.corrected_words.put((1, id), 1)
    accept(edit state, id, "{stem}i")
  }

  state
}

// Releases the correction in batch 3, with "w" alone.
fn release_one(edit state: State) {
  publish(edit state, "w", edition("öli"), 3)
  put_correction(edit state, 1, :released(3))
}

test "a correction's batch has all of its waiting errata" {
  rule = "a correction's batch has all of its waiting errata"
  var before = with_adoption()
  expect refusal(before, :chair, state => release_one(edit state)) == rule
  for batch in [1, 2] {
    expect refusal(before, :member, state => put_correction(edit state, 1, :released(batch)))
      == rule
  }

  expect none == refusal(before, :chair, state => {
    release_one(edit state)
    publish(edit state, "v", edition("víni"), 3)
  })

  // "v" isn't waiting once it has been in another batch, or is back as it was published.
  if each(true, false) {
    publish(edit before, "v", edition("vína"), 2)
  } else {
    _ = before.words.update("v", word => { word.exceptions = one_form("vín") })
  }

  expect refusal(before, :chair, state => release_one(edit state)) is none
}

test "a batch has a reason only if it releases that correction" {
  (is_released, reason) = (each(true, false), each("a slip", "a whim"))
  refused = refusal(with_adoption(), :chair, state => {
    publish(edit state, "v", edition("víni"), 3)
    publish(edit state, "w", edition("öli"), 3)
    _ = state.batches.update(3, batch => { batch.reason = reason })
    if is_released { put_correction(edit state, 1, :released(3)) }
  })

  expect if is_released and reason == "a slip" {
    refused is none
  } else {
    refused == "a batch has a reason only if it releases that correction"
  }
}
