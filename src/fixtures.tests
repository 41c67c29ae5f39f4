// Builds a State by hand, for tests that don't run the server. Nothing here checks `State.rules`.
import ./inflection { Ending, Endings, Table, WordClass }
import ./lexicon
import ./spelling { Form, Letters, Name }
import ./state {
  Batch, Build, Compound, Edition, Entry, FormOf, FromStem, Pattern, Publication, Release, Stamp,
  State, VowelChange, Word,
}
import ./vowels { Sound }

pub fn stamp() -> Stamp { Stamp { by: "anna", at: Moment.epoch() } }

pub fn one_form(form: Str) -> Table { Map.of_pairs([("NFET", [form])]) }

pub fn put_entry(edit state: State, id: Str, form: Str) {
  state.dictionary.put(id, Entry { class: :neuter, table: one_form(form) })
}

pub fn put_vowel_change(edit state: State, name: Str = "u", from: Sound = "a", to: Letters = "ö") {
  rules: vowels.Rules = [vowels.Rule { from: [from], to: [to] }]
  state.vowel_changes.put(name, VowelChange { rules, revision: 1, saved: stamp() })
}

pub fn line(cell: Name, ending: Letters, vowel_change: Name? = none) -> Ending {
  Ending { cell, ending, vowel_change }
}

pub fn put_pattern(
  edit state: State,
  endings: Endings,
  name: Str = "p",
  class: WordClass = :neuter,
) {
  state.patterns.put(name, Pattern { class, endings, revision: 1, saved: stamp() })
}

// A feminine pattern with NFET, unless its ending is none, and ÞFET.
pub fn put_saga(edit state: State, nominative: Letters?, accusative: Letters, name: Str = "saga") {
  var lines: List<Ending> = [line("ÞFET", accusative)]
  if nominative is some(ending) { lines.insert(0, line("NFET", ending)) }
  put_pattern(edit state, lines, name, :feminine)
}

pub fn from_stem(stem: Form, pattern: Name = "p") -> Build { :stem(FromStem { stem, pattern }) }

pub fn compound(letters: Form, head: Str) -> Build {
  :compound(Compound { first: :letters(letters), head })
}

pub fn compound_of_form(id: Str, cell: Name, head: Str) -> Build {
  :compound(Compound { first: :form_of(FormOf { id, cell }), head })
}

pub fn put_word(edit state: State, id: Str, build: Build, exceptions: Table = Table()) {
  state.words.put(id, Word { build, meaning: "a thing", exceptions, revision: 1, saved: stamp() })
}

// The edition of a neuter word that has just this form.
pub fn edition(form: Str) -> Edition {
  Edition { headword: form, class: :neuter, meaning: "a thing", table: one_form(form) }
}

pub fn edition_now(state: State, id: Str) -> Edition {
  word = state.words.get(id) else panic("it has been put")
  lexicon.draft_of(state, word).edition() else panic("it has a table")
}

// Writes every row that a release does. It records no parts, as for a word from a stem.
pub fn publish(edit state: State, id: Str, released: Edition, batch: Int = 1) {
  replaces = state.published.get(id)?.edition
  state.batches.put(batch, Batch { title: "Spring", released: stamp() })
  state.releases.put((batch, id), Release { edition: released, replaces, accepted: stamp() })
  state.published.put(id, Publication { edition: released, batch })
  state.published_parts.put(id, [])
}
