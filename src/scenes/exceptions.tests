// Hand-entered exceptions, and the orphan cells that only they keep.
import server/scenarios { anonymous, TestClient }
import ./saga { saga, with_proposed_tolva }
import ./steps {
  accept, add_entry, compound, compound_of_form, correct, drafted, entry_with, from_stem, neuter,
  propose, release, revise, set_exception, with_committee, words_with_errata,
}

with scenarios

test "an exception survives a new ending, the loss of its cell and a move to another pattern" {
  with_committee((_, anna) => {
    id = propose(anna, from_stem("app"))
    expect set_exception(anna, id, "ÞGFET", ["appi", "app"]).status() == 200

    correct(anna, "/patterns/neuter", neuter.replace(`"i"`, `"u"`))
    expect drafted(anna, id, "ÞGFET") == `["appi","app"]`
    correct(anna, "/patterns/neuter", neuter.replace("ÞGFET", "ÞFET"))
    expect drafted(anna, id, "ÞGFET") == `["appi","app"]`
    expect anna.put("/patterns/other", neuter.replace(`"i"`, `"a"`)).status() == 201
    expect revise(anna, id, from_stem("app", "other")).status() == 200
    expect drafted(anna, id, "ÞGFET") == `["appi","app"]`

    expect anna.delete("/words/{id}/exceptions/%C3%9EGFET").status() == 200
    expect drafted(anna, id, "ÞGFET") == `["appa"]`
    expect anna.delete("/words/{id}/exceptions/%C3%9EGFET").status() == 404
  })
}

test "an exception can empty a cell, but not the table, and can't name an unknown cell" {
  with_committee((_, anna) => {
    id = propose(anna, from_stem("jarðgang"))
    for cell in ["NFET", "ÞGFET", "EFET", "EFFT"] {
      expect set_exception(anna, id, cell, []).status() == 200
    }

    expect anna.get("/words/{id}").text_at("edition.headword") == "jarðgöng"
    expect set_exception(anna, id, "NFFT", []).text_at("error") == "no_forms"
    expect set_exception(anna, id, "nfft", ["göng"]).text_at("error") == "unknown_cell"
  })
}

// Expects the words to show these orphan cells, as JSON, and so to have an erratum each that does.
fn expect_orphans(member: TestClient, ids: [Text], cells: Str) {
  expect words_with_errata(member) == ids
  for i, id in ids {
    expect member.get("/words/{id}").json_at("orphan_cells") == cells
    expect member.get("/errata").json_at("items.{i}.orphan_cells") == cells
  }
}

test "members are told when a renamed cell leaves an exception behind" {
  with_proposed_tolva((chair, anna, tolva) => {
    expect set_exception(anna, tolva, "EFFT", ["tölva"]).status() == 200
    ids = [tolva, propose(anna, compound("spjald", tolva))]
    for id in ids {
      expect anna.get("/words/{id}").json_at("orphan_cells") == "[]"
      accept(anna, id)
    }

    expect release(chair, ids).status() == 201
    correct(anna, "/patterns/saga", saga("na").replace("EFFT", "EF-FT"))
    expect_orphans(anna, ids, `["EFFT"]`)

    // It's only a warning, and readers never get it.
    if each(false, true) {
      for id in ids { accept(anna, id) }
      expect release(chair, ids).status() == 201
      for path in ["/forms/t%C3%B6lva", "/published/{tolva}", "/batches/2/words"] {
        expect not anonymous().get(path).contains("orphan_cells")
      }
    }

    expect set_exception(anna, tolva, "EF-FT", ["tölva"]).status() == 200
    expect anna.delete("/words/{tolva}/exceptions/EFFT").status() == 200
    expect_orphans(anna, ids, "[]")
    for id in ids { expect not anna.get("/words/{id}").contains("tölvna") }
  })
}

test "a compound's orphan cells come from its heads alone, and go with its table" {
  with_committee((chair, anna) => {
    (app, phone) = (propose(anna, from_stem("app")), add_entry(anna, "sími", "síma"))
    inner = propose(anna, compound_of_form(app, "EFET", phone))
    outer = propose(anna, compound("ör", inner))
    expect set_exception(anna, outer, "NFET", ["örsími"]).status() == 200
    expect set_exception(anna, inner, "EFET", []).status() == 200
    expect anna.get("/words/{outer}").json_at("orphan_cells") == "[]"

    renamed = entry_with("sími", [("NF-ET", "sími"), ("EF-ET", "síma")])
    expect chair.put("/dictionary/{phone}", renamed).status() == 200
    expect anna.get("/words/{inner}").json_at("orphan_cells") == `["EFET"]`
    expect anna.get("/words/{outer}").json_at("orphan_cells") == `["EFET","NFET"]`

    expect set_exception(anna, app, "EFET", []).status() == 200
    expect anna.get("/words/{outer}").json_at("orphan_cells") == "[]"
  })
}
