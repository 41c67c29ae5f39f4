import ../fixtures { put_entry }

test "only the chair corrects or removes an existing word" {
  rule = "only the chair corrects or removes an existing word"
  var before = State {}
  put_entry(edit before, "d", "öl")
  expect refusal(before, :chair, state => put_entry(edit state, "d", "vín")) is none
  expect refusal(before, :member, state => put_entry(edit state, "d", "vín")) == rule
  expect refusal(before, :member, state => state.dictionary.remove("d")) == rule
}
