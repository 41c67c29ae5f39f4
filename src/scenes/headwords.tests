// Which form heads a word.
import server/scenarios { TestClient }
import ./saga { with_tolva }
import ./steps {
  accept_and_release, adopt, compound, entry_with, expect_parts, from_stem, grammar_edit,
  import_entry, look_up, part, pattern, propose, propose_correction, publish, set_exception,
  status_of, with_committee, words_with_errata,
}

with scenarios

fn headword_of(member: TestClient, id: Str) -> Text {
  member.get("/words/{id}").text_at("edition.headword")
}

// Imports a feminine noun with its cells in the order that has this number, from 0 to 23.
fn import_noun(member: TestClient, headword: Str, forms: [Str], order: Int = 0) -> Text {
  cells = ["EFET", "EFFT", "NFET", "NFFT"]
  var left: List<Int> = [0, 1, 2, 3], table = List<(Str, Str)>(), rest = order
  while not left.is_empty() {
    size = left.size
    at = left.remove(rest % size)
    table.push((cells[at], forms[at]))
    rest /= size
  }

  import_entry(member, entry_with(headword, table, "feminine"))
}

test "a compound is headed by its nominative, whatever the order of an import's cells" {
  with_committee((chair, anna) => {
    for order in reverse 0..24 {
      lilja = import_noun(anna, "lilja", ["lilju", "lilja", "lilja", "liljur"], order)
      netlilja = propose(anna, compound("net", lilja))
      expect set_exception(anna, netlilja, "EFFT", ["netliljna"]).status() == 200
      if order == 0 {
        accept_and_release(chair, [netlilja])
        expect look_up("netlilja").text_at("words.0.edition.headword") == "netlilja"
      }

      expect headword_of(anna, netlilja) == "netlilja"
      expect set_exception(anna, netlilja, "NFET", ["netlylja"]).status() == 200
      expect headword_of(anna, netlilja) == "netlylja"

      buxa = import_noun(anna, "buxa", ["buxu", "buxna", "buxa", "buxur"], order)
      trousers = propose(anna, compound("galla", buxa))
      for cell in ["NFET", "EFET"] {
        expect set_exception(anna, trousers, cell, []).status() == 200
      }

      expect headword_of(anna, trousers) == "gallabuxur"
    }
  })
}

test "an entry keeps the headword that it was given, in a clash and as a part too" {
  with_tolva((chair, anna, _) => {
    buxur = import_noun(anna, "buxur", ["buxu", "buxna", "buxa", "buxur"])
    expect anna.get("/dictionary/{buxur}").text_at("headword") == "buxur"
    rival = anna.get("/words/{propose(anna, from_stem("bux", "saga"))}")
    expect rival.text_at("clashes.0.other_headword") == "buxur"

    id = publish(chair, compound("galla", buxur))
    expect_parts(id, [part("galla"), part("buxur")])
    expect anna.get("/words/{id}").json_at("edition.table")
      == `{"NFFT":["gallabuxur"],"EFET":["gallabuxu"],"EFFT":["gallabuxna"],"NFET":["gallabuxa"]}`
    expect headword_of(anna, id) == "gallabuxa"
  })
}

test "a word with no nominative is headed by its first form" {
  with_committee((_, anna) => {
    expect anna.put("/patterns/verb", pattern("verb", [("NH", "a"), ("NT", "ar")])).status() == 201
    expect headword_of(anna, propose(anna, from_stem("gúgl", "verb"))) == "gúgla"
  })
}

test "a hand-entered nominative stays the headword when a correction drops its cell" {
  with_tolva((chair, anna, tolva) => {
    expect set_exception(anna, tolva, "NFET", ["tölva"]).status() == 200
    spjaldtolva = publish(chair, compound("spjald", tolva))
    dropping = grammar_edit("pattern", "saga", pattern("feminine", [("ÞFET", "u"), ("EFFT", "na")]))
    expect propose_correction(anna, dropping).int_at("word_count") == 0
    expect adopt(anna, 1).status() == 200
    for (id, headword) in [(tolva, "tölva"), (spjaldtolva, "spjaldtölva")] {
      expect status_of(anna, id) == "published" and headword_of(anna, id) == headword
      expect anna.get("/words/{id}").json_at("orphan_cells") == `["NFET"]`
    }

    expect words_with_errata(anna).is_empty()
  })
}
