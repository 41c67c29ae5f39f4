import ../fixtures { line, put_pattern, put_vowel_change }

test "no pattern or vowel change goes missing" {
  rule = "no pattern or vowel change goes missing"
  var before = State {}
  put_vowel_change(edit before)
  put_pattern(edit before, [line("NFET", "")])
  expect refusal(before, :member, state => put_pattern(edit state, [line("NFET", "", "u")])) is none
  expect refusal(before, :member, state => put_pattern(edit state, [line("NFET", "", "i")])) == rule
  expect refusal(before, :chair, state => state.patterns.remove("p")) == rule
  expect refusal(before, :chair, state => state.vowel_changes.remove("u")) == rule
}
