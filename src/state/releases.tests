import ../fixtures { edition, from_stem, one_form, publish, put_word, stamp }

test "only the chair releases, and only what was accepted" {
  var before = ready_to_release()
  expect refusal(before, :chair, state => publish(edit state, "w", edition("öl"))) is none
  expect refusal(before, :member, state => publish(edit state, "w", edition("öl")))
    == "only the chair releases, and the record stays"

  rule = "what's published was accepted, and comes in a new batch"
  expect refusal(before, :chair, state => publish(edit state, "w", edition("vín"))) == rule
  expect rule == refusal(before, :chair, state => {
    state.published.put("w", Publication { edition: edition("öl"), batch: 1 })
  })

  publish(edit before, "other", edition("vín"))
  expect refusal(before, :chair, state => publish(edit state, "w", edition("öl"))) == rule
}

test "what has been released stays" {
  var before = ready_to_release()
  publish(edit before, "w", edition("öl"))
  rule = "only the chair releases, and the record stays"
  expect refusal(before, :chair, state => state.published.remove("w")) == rule
  expect refusal(before, :chair, state => state.batches.remove(1)) == rule
  expect refusal(before, :chair, state => state.releases.remove((1, "w"))) == rule
  expect refusal(before, :chair, state => state.words.remove("w"))
    == "a published word can't be withdrawn"
}

fn list_release(edit state: State, batch: Int, id: Str, form: Str, replaces: Edition? = none) {
  state.releases.put((batch, id), Release { edition: edition(form), replaces, accepted: stamp() })
}

test "a batch lists just what it published and replaced" {
  rule = "a batch lists just what it published and replaced"
  var before = ready_to_release()
  put_word(edit before, "held", from_stem("vín"))
  accept(edit before, "held", "vín")
  publish(edit before, "unaccepted", edition("bjór"), 1)
  publish(edit before, "w", edition("ölið"), 2)
  was = edition("ölið")

  // Each of these releases an erratum to "w" in batch 3, and lists one more row.
  for (batch, id, form) in [
    (3, "held", "vín"),
    (3, "unaccepted", "bjór"),
    (1, "w", "öl"),
    (4, "w", "öl"),
  ] {
    expect rule == refusal(before, :chair, state => {
      publish(edit state, "w", edition("öl"), 3)
      list_release(edit state, batch, id, form, before.published.get(id)?.edition)
    })
  }

  // A second new batch can't list the word as well.
  expect rule == refusal(before, :chair, state => {
    publish(edit state, "w", edition("öl"), 3)
    state.batches.put(4, Batch { title: "Summer", released: stamp() })
    list_release(edit state, 4, "w", "öl", was)
  })

  for replaces in [some(was), some(edition("vín")), none] {
    refused = refusal(before, :chair, state => {
      publish(edit state, "w", edition("öl"), 3)
      list_release(edit state, 3, "w", "öl", replaces)
    })

    expect if replaces == some(was) { refused is none } else { refused == rule }
  }
}

test "a word is released with its exceptions" {
  var before = ready_to_release()
  _ = before.words.update("w", word => { word.exceptions = one_form("öl") })
  expect refusal(before, :chair, state => publish(edit state, "w", edition("öl"))) is none
  _ = before.words.update("w", word => { word.exceptions["EFET"] = [] })
  expect refusal(before, :chair, state => publish(edit state, "w", edition("öl")))
    == "a word is released with its exceptions"
}
