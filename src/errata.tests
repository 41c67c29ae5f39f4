import ./fixtures {
  compound, edition, from_stem, line, publish, put_entry, put_pattern, put_vowel_change, put_word,
}
import ./inflection { Table }
import ./parts
import ./state { Build }

// What a word's erratum makes of its headword, if an earlier build published it as `was`.
fn corrected(build: Build, was: Str) -> Text? {
  var state = State {}
  put_vowel_change(edit state, "i", "au", "ey")
  put_pattern(edit state, [line("NFET", "i", "i")])
  put_entry(edit state, "d", "Ísland")
  put_word(edit state, "w", build)

  publish(edit state, "w", edition(was))
  state.published_parts.put("w", parts.of(state, build, edition(was)))
  erratum_for(state, "w")?.corrected?.headword
}

test "a word that was published under another headword than its nominative has an erratum" {
  var state = State {}
  put_pattern(edit state, [line("ÞFET", "u"), line("NFET", "a")], class: :feminine)
  put_word(edit state, "w", from_stem("tölv"))

  table = json.decode<Table>(`{"ÞFET":["tölvu"],"NFET":["tölva"]}`)
  was = Edition { headword: "tölvu", class: :feminine, meaning: "a thing", table }
  publish(edit state, "w", was)
  expect erratum_for(state, "w")?.corrected?.headword == "tölva"
}

test "a word that was published with misplaced capitals has an erratum" {
  expect corrected(compound("Suður", "d"), "SuðurÍsland") == "Suðurísland"
  expect corrected(compound("Suður", "d"), "Suðurísland") is none
  expect corrected(from_stem("HLAUP"), "HLEyPi") == "HLEYPi"
}
