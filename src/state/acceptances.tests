import ../fixtures { edition, publish }

fn set_makeup(edit state: State, makeup: Makeup?) {
  _ = state.acceptances.update("c", row => { row.makeup = makeup })
}

test "a word is accepted with its own parts, and released with no others" {
  var before = with_compound()
  accept(edit before, "c", "ölkrús")
  by_letters = Compound { first: :letters("öl"), head: "d" }
  other: Makeup? = each(none, some(Makeup.stem), some(Makeup.compound(by_letters)))
  expect refusal(before, :member, state => set_makeup(edit state, other))
    == "an acceptance is for the parts that its word has then"

  set_makeup(edit before, other)
  expect "what's published was accepted, and comes in a new batch"
    == refusal(before, :chair, state => {
      publish(edit state, "c", edition("ölkrús"))
      state.published_parts.put("c", glass_parts())
    })
}

test "with nobody signed in, an acceptance can only gain the parts that it lacks" {
  rule = "only the committee changes its work"
  var before = with_compound()
  expect refusal(before, :stranger, state => accept(edit state, "c", "ölkrús")) == rule
  accept(edit before, "c", "ölkrús")
  set_makeup(edit before, :stem)
  expect refusal(before, :stranger, state => accept(edit state, "c", "ölkrús")) == rule

  set_makeup(edit before, none)
  expect refusal(before, :stranger, state => accept(edit state, "c", "ölkrús")) is none
  expect refusal(before, :stranger, state => accept(edit state, "c", "ölglas")) == rule
  expect rule == refusal(before, :stranger, state => {
    accept(edit state, "c", "ölkrús")
    _ = state.acceptances.update("c", row => { row.stamp.by = "bo" })
  })
}
