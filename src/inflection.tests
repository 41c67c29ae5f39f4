fn line(cell: Name, ending: Letters, vowel_change: Name? = none) -> Ending {
  Ending { cell, ending, vowel_change }
}

test "each ending goes on the stem, after its cell's vowel change" {
  endings = [line("NFET", ""), line("NFFT", "", "u"), line("ÞGFFT", "um", "u"), line("EFFT", "a")]
  table = inflect("barn", endings, _ => "börn")
  expect json.encode(table)
    == `{"NFET":["barn"],"NFFT":["börn"],"ÞGFFT":["börnum"],"EFFT":["barna"]}`
}

test "lines for one cell give variants, and those that come out the same are listed once" {
  endings = [line("ÞGFET", "i"), line("ÞGFET", ""), line("ÞGFET", "i", "i")]
  expect json.encode(inflect("bát", endings, _ => "bát")) == `{"ÞGFET":["báti","bát"]}`
}

test "the headword's cell is moved to the front" {
  table = json.decode<Table>(`{"EFET":["öls"],"NFET":["öl"],"ÞFET":["öl"]}`)
  expect headed_by(table, "öl")?.keys() == ["NFET", "EFET", "ÞFET"]
  expect headed_by(table, "bjór") is none
}

test "the changes are the cells that were edited, dropped or added" {
  was = json.decode<Table>(`{"same":["a"],"edited":["b"],"dropped":["c"]}`)
  now = json.decode<Table>(`{"added":[],"edited":["b","d"],"same":["a"]}`)
  expect json.encode(changes(was, now))
    == `[{"cell":"edited","was":["b"],"now":["b","d"]},`
      + `{"cell":"dropped","was":["c"]},{"cell":"added","now":[]}]`
}
