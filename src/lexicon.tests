import ./fixtures { line, put_pattern, put_vowel_change }
import ./inflection { Endings }
import ./spelling { Form }

// The stem's table as JSON. The vowel change "u" turns a into ö.
fn inflected(stem: Form, endings: Endings) -> Text {
  var state = State {}
  put_vowel_change(edit state)
  put_pattern(edit state, endings)
  json.encode(inflect_stem(state, FromStem { stem, pattern: "p" }).table)
}

test "each ending goes on the stem, after its cell's vowel change" {
  endings: Endings = [
    line("NFET", ""),
    line("NFFT", "", "u"),
    line("ÞGFFT", "um", "u"),
    line("EFFT", "a"),
  ]
  expect inflected("barn", endings)
    == `{"NFET":["barn"],"NFFT":["börn"],"ÞGFFT":["börnum"],"EFFT":["barna"]}`
}

test "lines for one cell give variants, and those that come out the same are listed once" {
  endings: Endings = [line("ÞGFET", "i"), line("ÞGFET", ""), line("ÞGFET", "i", "u")]
  expect inflected("bát", endings) == `{"ÞGFET":["báti","bát"]}`
}
