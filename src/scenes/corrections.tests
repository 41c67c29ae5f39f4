// Proposing, previewing and adopting a stored correction.
import json
import tasks
import server/scenarios { anonymous, kill, start }
import ./saga { saga, saga_edit, with_sagas, without_accusative }
import ./steps {
  adopt, correct, correction_fingerprint, correction_status, drafted, from_stem, grammar_edit,
  listed_by, look_up, neuter, proposal, propose, propose_and_adopt, propose_correction, publish,
  status_of, u_umlaut, with_committee, words_with, words_with_errata,
}

with scenarios

test "a proposed correction is stored, and changes nothing" {
  with_committee((chair, anna) => {
    _ = publish(chair, from_stem("app"))
    to_e = grammar_edit("vowel_change", "u", u_umlaut.replace("ö", "e"))
    proposed = propose_correction(anna, to_e)
    expect proposed.status() == 201 and proposed.int_at("number") == 1
    expect proposed.json_at("vowel_change")
      == `{"name":"u","rules":[{"from":["a"],"to":["e"]}],"revision":1}`
    expect words_with_errata(anna).is_empty()
      and anna.get("/vowel-changes/u").int_at("revision") == 1

    kill()
    start([])
    expect anna.get("/corrections/1").body == proposed.body
    expect anna.get("/corrections").json_at("items")
      == `[{"number":1,"reason":"The genitive plural has no n.","status":"proposed"}]`

    correct(anna, "/vowel-changes/u", u_umlaut)
    expect correction_status(anna, 1) == "outdated"
  })
}

test "a withdrawn correction's number isn't used again" {
  with_committee((chair, anna) => {
    fields = grammar_edit("pattern", "neuter", neuter)
    expect propose_correction(anna, fields).int_at("number") == 1
    expect chair.delete("/corrections/1").status() == 204
    expect anna.get("/corrections/1").status() == 404
    expect anna.delete("/corrections/1").status() == 404

    kill()
    start([])
    expect propose_correction(anna, fields).int_at("number") == 2
  })
}

test "a correction is checked as a direct edit is, and needs a reason and a known name" {
  with_committee((_, anna) => {
    expect anna.put("/patterns/saga", saga("na")).status() == 201
    umlaut = grammar_edit("vowel_change", "u", u_umlaut)
    for (fields, status) in [
      (saga_edit("a", 2), 409),
      (saga_edit("a").replace(`"revision":1,`, ""), 409),
      (grammar_edit("vowel_change", "u", u_umlaut, 2), 409),
      (saga_edit("a").replace("saga", "sögur"), 404),
      (saga_edit("a").replace("saga", "no name ".repeat(2_000)), 404),
      (grammar_edit("vowel_change", "saga", u_umlaut), 404),
      (saga_edit("a a"), 400),
      (umlaut.replace(`"a"`, `"b"`), 400),
      (grammar_edit("pattern", "saga", neuter.replace(`"u"`, `"i"`)), 400),
      ("{saga_edit("a")},{umlaut}", 400),
      (`"pattern":null`, 400),
    ] {
      expect propose_correction(anna, fields).status() == status
    }

    for reason in [" ", "\t\u{7}", "", "þ".repeat(2_001)] {
      expect propose_correction(anna, saga_edit("a"), reason).status() == 400
    }

    expect propose_correction(anna, saga_edit("a"), "þ".repeat(2_000)).int_at("number") == 1
  })
}

test "a preview lists the words that a correction would change, as they would be" {
  with_sagas((_, anna, ids) => {
    proposed = propose_correction(anna, saga_edit("a"))
    expect proposed.int_at("number") == 1 and proposed.text_at("status") == "proposed"
    expect proposed.int_at("word_count") == 4
    expect listed_by(anna, 1) == [
      (ids.tolva, "erratum_accepted"),
      (ids.spjaldtolva, "erratum_accepted"),
      (ids.thyrla, "accepted"),
      (ids.veira, "proposed"),
    ]

    preview = anna.get("/corrections/1/words")
    expect preview.json_at("items.0.changes")
      == `[{"cell":"EFFT","was":["tölvna"],"now":["tölva"]}]`
    expect words_with_errata(anna).is_empty() and anna.get("/patterns/saga").int_at("revision") == 1

    reader = anonymous()
    for refused in [
      reader.get("/corrections"),
      propose_correction(reader, saga_edit("a")),
      reader.get("/corrections/1"),
      reader.delete("/corrections/1"),
      reader.get("/corrections/1/words"),
    ] {
      expect refused.status() == 401
    }

    kill()
    start([])
    _ = propose(anna, from_stem("app"))
    expect anna.get("/corrections/1/words").body == preview.body
    expect correction_fingerprint(anna, 1) == proposed.text_at("fingerprint")
  })
}

test "a preview's pages skip the unchanged words, and miss no changed one" {
  with_sagas((_, anna, ids) => {
    expect propose_correction(anna, saga_edit("a")).status() == 201
    first = anna.get("/corrections/1/words?limit=2")
    second = anna.get("/corrections/1/words?limit=2&from={first.text_at("next")}")
    expect [first, second].flat_map(page => [
      page.text_at("items.0.id"),
      page.text_at("items.1.id"),
    ]) == [ids.tolva, ids.spjaldtolva, ids.thyrla, ids.veira]
    expect second.json_at("next") == "null"
    expect anna.get("/corrections/2/words").status() == 404
  })
}

test "a preview lists a word that would lose its table, or get it back" {
  with_sagas((_, anna, ids) => {
    dropping = propose_correction(anna, grammar_edit("pattern", "saga", without_accusative()))
    expect dropping.int_at("word_count") == 6
    expect anna.get("/corrections/1/words").json_at("items.3")
      == `{"id":"`
        + ids.tolvupostur
        + `","changes":[],"status":"erratum_drafted","problem":"no_first_part","orphan_cells":[],"clashes":[]}`

    correct(anna, "/patterns/saga", without_accusative())
    expect listed_by(anna, 1).is_empty()
    expect propose_correction(anna, saga_edit("na", 2)).status() == 201
    expect listed_by(anna, 2)[3] == (ids.tolvupostur, "published")
    expect anna.get("/corrections/2/words").json_at("items.3.changes")
      == `[{"cell":"NFET","now":["tölvupóstur"]}]`
  })
}

test "adoption leaves the words as they were previewed, and lists their errata" {
  with_sagas((chair, anna, ids) => {
    expect propose_correction(chair, saga_edit("a")).status() == 201
    (preview, seen) = (anna.get("/corrections/1/words"), correction_fingerprint(anna, 1))
    expect adopt(anonymous(), 1, seen).status() == 401
    expect adopt(anna, 1, seen).text_at("status") == "adopted"
    for i in 0..4 {
      word = anna.get("/words/{preview.text_at("items.{i}.id")}")
      for field in ["status", "edition", "orphan_cells", "clashes"] {
        expect word.json_at(field) == preview.json_at("items.{i}.{field}")
      }
    }

    expect anna.get("/words/{ids.thyrla}").text_at("accepted.by") == "anna"
    expect anna.get("/patterns/saga").int_at("revision") == 2
    expect listed_by(anna, 1)
      == [(ids.tolva, "erratum_accepted"), (ids.spjaldtolva, "erratum_accepted")]
    erratum = anna.get("/errata").json_at("items.0")
    expect anna.get("/corrections/1/words").json_at("items.0")
      == erratum[..erratum.size - 1] + `,"clashes":[]}`

    expect words_with("tölvna") == [ids.tolva]
    expect look_up("tölvna").json_at("replaced") == "[]"
    expect adopt(anna, 1, seen).status() == 409 and adopt(anna, 1).status() == 409
    expect anna.delete("/corrections/1").status() == 409
  })
}

test "adopting one correction outdates another to the same pattern" {
  with_sagas((_, anna, _) => {
    for fields in [saga_edit("a"), grammar_edit("pattern", "saga", without_accusative())] {
      expect propose_correction(anna, fields).status() == 201
    }

    seen = correction_fingerprint(anna, 2)
    expect adopt(anna, 1).status() == 200
    expect correction_status(anna, 2) == "outdated" and listed_by(anna, 2).is_empty()
    expect adopt(anna, 2, seen).status() == 409 and adopt(anna, 2).status() == 409
    expect anna.delete("/corrections/2").status() == 204
    expect propose_correction(anna, saga_edit("a")).status() == 409
    expect propose_correction(anna, saga_edit("a", 2)).int_at("number") == 3
  })
}

test "adoption accepts no word that it leaves with no table, or as it was published" {
  with_sagas((_, anna, ids) => {
    dropping = grammar_edit("pattern", "saga", without_accusative())
    propose_and_adopt(anna, dropping)
    expect anna.delete("/words/{ids.tolvupostur}/acceptance").status() == 404

    // Undoing it leaves tölva's first acceptance, which counts if the cell is dropped again.
    expect propose_correction(anna, saga_edit("na", 2)).status() == 201
    expect adopt(anna, 2).int_at("word_count") == 0
    correct(anna, "/patterns/saga", without_accusative())
    expect status_of(anna, ids.tolva) == "erratum_accepted"
  })
}

test "of the adoptions that come at the same time for one pattern, only one is made" {
  with_sagas((chair, anna, ids) => {
    endings = ["a", "ra"]
    seen = endings.map(ending => propose_correction(anna, saga_edit(ending)).text_at("fingerprint"))
    statuses = simulate(only: [], () => tasks.map_index(3, i => {
      adopt(if i == 2 { chair } else { anna }, i % 2 + 1, seen[i % 2]).status()
    }))

    expect statuses.sorted() == [200, 409, 409]
    winner = if statuses[1] == 200 { 1 } else { 0 }
    expect drafted(anna, ids.tolva, "EFFT") == json.encode(["tölv{endings[winner]}"])
    expect status_of(anna, ids.tolva) == "erratum_accepted"
    expect anna.get("/patterns/saga").int_at("revision") == 2
  })
}

test "an edit that comes during an adoption is never accepted with it" {
  with_sagas((chair, anna, ids) => {
    seen = propose_correction(anna, saga_edit("a")).text_at("fingerprint")
    revised = `{"revision":1,` + proposal(from_stem("tölv", "saga"), "a computer")[1..]
    statuses = simulate(only: [], () => tasks.map_index(2, i => {
      (if i == 0 {
        adopt(anna, 1, seen)
      } else {
        chair.put("/words/{ids.tolva}", revised)
      }).status()
    }))

    expect statuses[1] == 200 and status_of(anna, ids.tolva) == "erratum_drafted"
    expect (statuses[0], anna.get("/patterns/saga").int_at("revision")) is (200, 2) | (409, 1)
  })
}

test "whatever fails, a correction is adopted whole or not at all" {
  with_sagas((_, anna, ids) => {
    seen = propose_correction(anna, saga_edit("a")).text_at("fingerprint")
    retrying = anna.with_header("idempotency-key", "k")
    reply = simulate(() => adopt(retrying, 1, seen))

    if correction_status(anna, 1) == "proposed" {
      expect reply.end is not :status(200)
      expect correction_fingerprint(anna, 1) == seen and words_with_errata(anna).is_empty()
    }

    expect adopt(retrying, 1, seen).status() == 200
    expect anna.get("/patterns/saga").int_at("revision") == 2
    expect listed_by(anna, 1)
      == [(ids.tolva, "erratum_accepted"), (ids.spjaldtolva, "erratum_accepted")]
  })
}
