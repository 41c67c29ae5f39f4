import json
import ./fixtures { compound_of_form, edition_now, from_stem, publish, put_saga, put_word }
import ./spelling { Form, Letters }

// þota and tölva, of which neither is published.
fn two_words() -> State {
  var state = State {}
  put_saga(edit state, "a", "u")
  put_word(edit state, "first", from_stem("þot", "saga"))
  put_word(edit state, "head", from_stem("tölv", "saga"))
  state
}

// Makes the compound of the first word's accusative and the head.
fn put_compound(edit state: State, exceptions: Table = Table()) {
  put_word(edit state, "compound", compound_of_form("first", "ÞFET", "head"), exceptions)
}

// The texts that the compound's parts would be released with.
fn texts(state: State) -> List<Text?> {
  build = state.words.get("compound")?.build else panic("it has been put")
  of(state, build, edition_now(state, "compound")).map(part => part.text)
}

// The new endings are longer, shorter, another cell's or gone.
test "a correction that a compound's exceptions hide gives its parts no new text" {
  var state = two_words()
  (is_first_out, is_head_out) = (each(false, true), each(false, true))
  if is_first_out { publish(edit state, "first", edition_now(state, "first")) }
  if is_head_out { publish(edit state, "head", edition_now(state, "head")) }
  put_compound(edit state)
  put_compound(edit state, edition_now(state, "compound").table)
  expect texts(state) == [some("þotu"), some("tölva")]

  nominative: Letters? = each(some("a"), some("an"), some(""), some("u"), none)
  accusative: Letters = each("u", "ur", "", "a")
  put_saga(edit state, nominative, accusative)
  [first, head] = texts(state) else panic("a compound has two parts")
  expect if is_first_out or accusative == "u" { first == "þotu" } else { first is none }
  expect if is_head_out or (nominative else accusative) == "a" {
    head == "tölva"
  } else {
    head is none
  }
}

test "an unpublished part has its text wherever the compound's forms show it" {
  var state = two_words()
  cases: List<(Text, Text?, Text?)> = [
    (`{"NFET":["þotutalva"]}`, "þotu", none),
    (`{"NFET":["þotutalva","þotutölva"],"ÞFET":[]}`, "þotu", "tölva"),
    (`{"NFET":["þotatölva"],"ÞFET":[]}`, none, "tölva"),
    (`{"NFET":[]}`, "þotu", none),
  ]

  for (exceptions, first, head) in cases {
    put_compound(edit state, json.decode<Table>(exceptions))
    expect texts(state) == [first, head]
  }

  put_compound(edit state)
  put_word(edit state, "head", from_stem("Tölv", "saga"))
  expect texts(state) == [some("þotu"), some("Tölva")]
}

test "a published head keeps its text if the compound's forms fit that as well as a new one" {
  var state = two_words()
  (was, now): (Form, Form) =
    each(("Tölv", "tölv"), ("tölv", "Tölv"), ("tölv", "ölv"), ("ölv", "tölv"))
  put_word(edit state, "head", from_stem(was, "saga"))
  publish(edit state, "head", edition_now(state, "head"))
  put_compound(edit state)
  put_compound(edit state, edition_now(state, "compound").table)
  put_word(edit state, "head", from_stem(now, "saga"))
  expect texts(state)[1] == "{was}a"
}
