import unicode

test "the headword's cell is moved to the front" {
  table = json.decode<Table>(`{"EFET":["öls"],"NFET":["öl"],"ÞFET":["öl"]}`)
  expect with_form_first(table, "öl")?.keys() == ["NFET", "EFET", "ÞFET"]
  expect with_form_first(table, "bjór") is none
}

test "the changes are the cells that were edited, dropped or added" {
  was = json.decode<Table>(`{"same":["a"],"edited":["b"],"dropped":["c"]}`)
  now = json.decode<Table>(`{"added":[],"edited":["b","d"],"same":["a"]}`)
  expect json.encode(changes(was, now))
    == `[{"cell":"edited","was":["b"],"now":["b","d"]},`
      + `{"cell":"dropped","was":["c"]},{"cell":"added","now":[]}]`
}

fn table_of(cells: Size, variants: Size, form: Str = "a") -> Table {
  Map.of_pairs(List.filled_by(cells, i => ("C{i}", List.filled(variants, Text(form)))))
}

test "a table has at most 400 cells and 400 forms, each of at most 100 letters" {
  expect is_well_formed(table_of(400, 1, "þ".repeat(100)))
  expect is_well_formed(table_of(1, 400))
  expect not is_well_formed(table_of(401, 0))
  expect not is_well_formed(table_of(1, 401))
  expect not is_well_formed(table_of(201, 2))
  expect not is_well_formed(table_of(1, 1, "þ".repeat(101)))
}

test "every letter of Latin-1 is joined as Unicode says" {
  for code in 0..256 {
    letter = "{Char(u8(code))}"
    if not spelling.is_form(letter) { continue }
    small = unicode.lower(letter)
    expect join("ör", letter) == "ör{small}"
    expect join("ör-", letter) == "ör-{letter}"
    expect join("ör", "Á{letter}") == if small == letter { "örá{letter}" } else { "örÁ{letter}" }
  }
}
