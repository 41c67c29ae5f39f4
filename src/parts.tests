import json
import ./inflection { Ending, Endings }
import ./spelling { Letters, Name }
import ./state { Entry, FirstPart, FromStem, Pattern, Publication, Stamp, Word }

fn stamp() -> Stamp { Stamp { by: "anna", at: Moment.epoch() } }

// A cell whose ending is none is left out.
fn put_saga(edit state: State, nominative: Letters?, accusative: Letters) {
  var lines: List<Ending> = [Ending { cell: "ÞFET", ending: accusative }]
  if nominative is some(ending) { lines.insert(0, Ending { cell: "NFET", ending }) }
  endings: Endings = lines
  state.patterns.put("saga", Pattern { class: :feminine, endings, revision: 1, saved: stamp() })
}

fn put_word(edit state: State, id: Str, build: Build, exceptions: Table = Table()) {
  state.words.put(id, Word { build, meaning: "a thing", exceptions, revision: 1, saved: stamp() })
}

fn put_stem(edit state: State, id: Str, stem: spelling.Form) {
  put_word(edit state, id, :stem(FromStem { stem, pattern: "saga" }))
}

fn edition_now(state: State, id: Str) -> Edition {
  word = state.words.get(id) else panic("it has been put")
  lexicon.draft_of(state, word).edition() else panic("it has a table")
}

fn publish(edit state: State, id: Str) {
  state.published.put(id, Publication { edition: edition_now(state, id), batch: 1 })
}

// þota and tölva, of which neither is published.
fn two_words() -> State {
  var state = State {}
  put_saga(edit state, "a", "u")
  put_stem(edit state, "first", "þot")
  put_stem(edit state, "head", "tölv")
  state
}

// Makes the compound of the first word's accusative and the head.
fn put_compound(edit state: State, exceptions: Table = Table()) {
  first: FirstPart = :form_of(FormOf { id: "first", cell: "ÞFET" })
  put_word(edit state, "compound", :compound(Compound { first, head: "head" }), exceptions)
}

// The texts that the compound's parts would be released with.
fn texts(state: State) -> List<Text?> {
  build = state.words.get("compound")?.build else panic("it has been put")
  of(state, build, edition_now(state, "compound")).map(part => part.text)
}

// The new endings are longer, shorter, another cell's or gone.
test "a correction that a compound's exceptions hide gives its parts no new text" {
  var state = two_words()
  (is_first_out, is_head_out) = (each(false, true), each(false, true))
  if is_first_out { publish(edit state, "first") }
  if is_head_out { publish(edit state, "head") }
  put_compound(edit state)
  put_compound(edit state, edition_now(state, "compound").table)
  expect texts(state) == [some("þotu"), some("tölva")]

  nominative: Letters? = each(some("a"), some("an"), some(""), some("u"), none)
  accusative: Letters = each("u", "ur", "", "a")
  put_saga(edit state, nominative, accusative)
  [first, head] = texts(state) else panic("a compound has two parts")
  expect if is_first_out or accusative == "u" { first == "þotu" } else { first is none }
  expect if is_head_out or (nominative else accusative) == "a" {
    head == "tölva"
  } else {
    head is none
  }
}

test "an unpublished part has its text wherever the compound's forms show it" {
  var state = two_words()
  cases: List<(Text, Text?, Text?)> = [
    (`{"NFET":["þotutalva"]}`, "þotu", none),
    (`{"NFET":["þotutalva","þotutölva"],"ÞFET":[]}`, "þotu", "tölva"),
    (`{"NFET":["þotatölva"],"ÞFET":[]}`, none, "tölva"),
    (`{"NFET":[]}`, "þotu", none),
  ]

  for (exceptions, first, head) in cases {
    put_compound(edit state, json.decode<Table>(exceptions))
    expect texts(state) == [first, head]
  }

  put_compound(edit state)
  put_stem(edit state, "head", "Tölv")
  expect texts(state) == [some("þotu"), some("Tölva")]
}

test "a published head keeps its text if the compound's forms fit that as well as a new one" {
  var state = two_words()
  (was, now): (spelling.Form, spelling.Form) =
    each(("Tölv", "tölv"), ("tölv", "Tölv"), ("tölv", "ölv"), ("ölv", "tölv"))
  put_stem(edit state, "head", was)
  publish(edit state, "head")
  put_compound(edit state)
  put_compound(edit state, edition_now(state, "compound").table)
  put_stem(edit state, "head", now)
  expect texts(state)[1] == "{was}a"
}
