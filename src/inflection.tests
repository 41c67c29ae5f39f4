test "the headword's cell is moved to the front" {
  table = json.decode<Table>(`{"EFET":["öls"],"NFET":["öl"],"ÞFET":["öl"]}`)
  expect headed_by(table, "öl")?.keys() == ["NFET", "EFET", "ÞFET"]
  expect headed_by(table, "bjór") is none
}

test "the changes are the cells that were edited, dropped or added" {
  was = json.decode<Table>(`{"same":["a"],"edited":["b"],"dropped":["c"]}`)
  now = json.decode<Table>(`{"added":[],"edited":["b","d"],"same":["a"]}`)
  expect json.encode(changes(was, now))
    == `[{"cell":"edited","was":["b"],"now":["b","d"]},`
      + `{"cell":"dropped","was":["c"]},{"cell":"added","now":[]}]`
}
