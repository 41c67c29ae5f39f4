import ../fixtures { from_stem, line, one_form, put_entry, put_pattern, put_vowel_change, put_word }

test "what a word is built from exists" {
  rule = "what a word is built from exists"
  var before = State {}
  expect refusal(before, :member, state => put_word(edit state, "w", from_stem("öl"))) == rule
  put_pattern(edit before, [line("NFET", "")])
  expect refusal(before, :member, state => put_word(edit state, "w", from_stem("öl"))) is none
}

test "a compound's parts can't be removed" {
  rule = "what a word is built from exists"
  before = with_compound()
  expect refusal(before, :chair, state => state.words.remove("w")) == rule
  expect refusal(before, :chair, state => state.dictionary.remove("d")) == rule
  expect refusal(before, :chair, state => state.words.remove("c")) is none
}

fn define(edit state: State, meaning: Meaning) {
  _ = state.words.update("w", word => { word.meaning = meaning })
}

test "no word is given a blank meaning, and one that has it can be mended" {
  rule = "no word is given a blank meaning"
  var before = State {}
  put_pattern(edit before, [line("NFET", "")])
  expect rule == refusal(before, :member, state => {
    put_word(edit state, "w", from_stem("öl"))
    define(edit state, " ")
  })

  put_word(edit before, "w", from_stem("öl"))
  expect refusal(before, :member, state => define(edit state, " ")) == rule

  define(edit before, " ")
  expect refusal(before, :member, state => define(edit state, "a drink")) is none
  expect none == refusal(before, :member, state => {
    _ = state.words.update("w", word => { word.exceptions = one_form("bjór") })
  })
}

test "every character says something, but for white space and control characters" {
  for code in 0..0x11_0000 {
    c = Char.of(u32(code)) else continue
    is_blank = code is 0..=0x20 | 0x7f..=0xa0 | 0x1680 | 0x2000..=0x200a | 0x2028 | 0x2029 | 0x202f
      | 0x205f | 0x3000
    expect says_something(" {c}\u{7}") == not is_blank
  }
}

test "a change to what a word inherits keeps its exceptions" {
  rule = "a change to what a word inherits keeps its exceptions"
  var before = State {}
  put_pattern(edit before, [line("NFET", "")])
  put_word(edit before, "w", from_stem("öl"))
  _ = before.words.update("w", word => { word.exceptions = one_form("bjór") })

  // `put_word` drops the exceptions, which a member may do by itself.
  expect refusal(before, :member, state => put_word(edit state, "w", from_stem("öl"))) is none
  expect refusal(before, :member, state => put_word(edit state, "w", from_stem("vín"))) == rule
  expect rule == refusal(before, :member, state => {
    put_pattern(edit state, [line("NFET", "i")])
    put_word(edit state, "w", from_stem("öl"))
  })
}

type Source = entry | vowel_change | pattern | word

fn correct(edit state: State, source: Source) {
  match source {
    :entry => put_entry(edit state, "d", "krús")
    :vowel_change => put_vowel_change(edit state)
    :pattern => put_pattern(edit state, [line("NFET", "i")])
    :word => put_word(edit state, "w", from_stem("vín"))
  }
}

fn lose_exception(edit state: State, is_withdrawn: Bool) {
  if is_withdrawn { return state.words.remove("c") }
  _ = state.words.update("c", word => { word.exceptions = Table() })
}

test "no correction costs a compound its exceptions" {
  (source, is_withdrawn) = (each(Source.all), each(false, true))
  before = with_compound()
  expect refusal(before, :chair, state => correct(edit state, source)) is none
  expect refusal(before, :chair, state => lose_exception(edit state, is_withdrawn)) is none
  expect "a change to what a word inherits keeps its exceptions"
    == refusal(before, :chair, state => {
      correct(edit state, source)
      lose_exception(edit state, is_withdrawn)
    })
}
