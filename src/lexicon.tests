import ./inflection { Ending, Endings }
import ./spelling { Form, Name }
import ./state { Pattern, Stamp, VowelChange }

fn line(cell: Name, ending: Letters, vowel_change: Name? = none) -> Ending {
  Ending { cell, ending, vowel_change }
}

// The stem's table as JSON. The vowel change "u" turns a into ö.
fn inflected(stem: Form, endings: Endings) -> Text {
  var state = State {}
  saved = Stamp { by: "anna", at: Moment.epoch() }
  rules: vowels.Rules = [vowels.Rule { from: ["a"], to: ["ö"] }]
  state.vowel_changes.put("u", VowelChange { rules, revision: 1, saved })
  state.patterns.put("p", Pattern { class: :neuter, endings, revision: 1, saved })
  json.encode(inflect_stem(state, FromStem { stem, pattern: "p" }).table)
}

test "each ending goes on the stem, after its cell's vowel change" {
  endings: Endings = [
    line("NFET", ""),
    line("NFFT", "", "u"),
    line("ÞGFFT", "um", "u"),
    line("EFFT", "a"),
  ]
  expect inflected("barn", endings)
    == `{"NFET":["barn"],"NFFT":["börn"],"ÞGFFT":["börnum"],"EFFT":["barna"]}`
}

test "lines for one cell give variants, and those that come out the same are listed once" {
  endings: Endings = [line("ÞGFET", "i"), line("ÞGFET", ""), line("ÞGFET", "i", "u")]
  expect inflected("bát", endings) == `{"ÞGFET":["báti","bát"]}`
}
