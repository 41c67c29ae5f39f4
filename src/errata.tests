import ./inflection { Ending, Endings, Table }
import ./parts
import ./state { Build, Compound, Entry, FromStem, Pattern, Publication, Stamp, VowelChange, Word }
import ./vowels

fn one_form(form: Str) -> Table { Map.of_pairs([("NFET", [form])]) }

// What a word's erratum makes of its headword, if an earlier build published it as `was`.
fn corrected(build: Build, was: Str) -> Text? {
  var state = State {}
  saved = Stamp { by: "anna", at: Moment.epoch() }
  rules: vowels.Rules = [vowels.Rule { from: ["au"], to: ["ey"] }]
  endings: Endings = [Ending { cell: "NFET", ending: "i", vowel_change: "i" }]
  state.vowel_changes.put("i", VowelChange { rules, revision: 1, saved })
  state.patterns.put("p", Pattern { class: :neuter, endings, revision: 1, saved })
  state.dictionary.put("d", Entry { class: :neuter, table: one_form("Ísland") })
  state.words.put("w", Word { build, meaning: "a thing", revision: 1, saved })

  edition = Edition { headword: was, class: :neuter, meaning: "a thing", table: one_form(was) }
  state.published.put("w", Publication { edition, batch: 1 })
  state.published_parts.put("w", parts.of(state, build, edition))
  erratum_for(state, "w", edition)?.corrected?.headword
}

test "a word that was published under another headword than its nominative has an erratum" {
  var state = State {}
  saved = Stamp { by: "anna", at: Moment.epoch() }
  endings: Endings = [Ending { cell: "ÞFET", ending: "u" }, Ending { cell: "NFET", ending: "a" }]
  state.patterns.put("p", Pattern { class: :feminine, endings, revision: 1, saved })
  build: Build = :stem(FromStem { stem: "tölv", pattern: "p" })
  state.words.put("w", Word { build, meaning: "a thing", revision: 1, saved })

  table = json.decode<Table>(`{"ÞFET":["tölvu"],"NFET":["tölva"]}`)
  edition = Edition { headword: "tölvu", class: :feminine, meaning: "a thing", table }
  state.published.put("w", Publication { edition, batch: 1 })
  state.published_parts.put("w", [])
  expect erratum_for(state, "w", edition)?.corrected?.headword == "tölva"
}

test "a word that was published with misplaced capitals has an erratum" {
  south: Build = :compound(Compound { first: :letters("Suður"), head: "d" })
  expect corrected(south, "SuðurÍsland") == "Suðurísland"
  expect corrected(south, "Suðurísland") is none
  expect corrected(:stem(FromStem { stem: "HLAUP", pattern: "p" }), "HLEyPi") == "HLEYPi"
}
