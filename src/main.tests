import json
import tasks
import server/access_test { Customer }
import server/request_search
import server/scenarios { anonymous, kill, power_loss, start, TestClient }
import ./scenes/saga { saga, saga_edit, with_proposed_tolva, with_tolva }
import ./scenes/steps {
  accept, accept_and_release, accept_clash, add_entry, add_nominative, adopt, batch_for, batch_of,
  chair_settings, compound, compound_of_form, correct, correction_fingerprint, correction_reason,
  correction_status, drafted, entry, expect_parts, fingerprint, from_stem, grammar_edit,
  id_of_member, join, listed_by, log_in, look_up, neuter, part, pattern, proposal, propose,
  propose_and_adopt, propose_correction, publish, redefine, release, release_correction, revise,
  rulings, set_exception, status_of, u_umlaut, with_committee, words_with, words_with_errata,
}
import ./trials

with scenarios

pub fn with_server(scene: fn()) { scenarios.run(main, settings: chair_settings, scene) }

test "a proposed correction is stored, and changes nothing" {
  with_committee((chair, anna) => {
    _ = publish(chair, from_stem("app"))
    to_e = grammar_edit("vowel_change", "u", u_umlaut.replace("ö", "e"))
    proposed = propose_correction(anna, to_e)
    expect proposed.status() == 201 and proposed.int_at("number") == 1
    expect proposed.json_at("vowel_change")
      == `{"name":"u","rules":[{"from":["a"],"to":["e"]}],"revision":1}`
    expect words_with_errata(anna).is_empty()
      and anna.get("/vowel-changes/u").int_at("revision") == 1

    kill()
    start([])
    expect anna.get("/corrections/1").body == proposed.body
    expect anna.get("/corrections").json_at("items")
      == `[{"number":1,"reason":"The genitive plural has no n.","status":"proposed"}]`

    correct(anna, "/vowel-changes/u", u_umlaut)
    expect correction_status(anna, 1) == "outdated"
  })
}

test "a withdrawn correction's number isn't used again" {
  with_committee((chair, anna) => {
    fields = grammar_edit("pattern", "neuter", neuter)
    expect propose_correction(anna, fields).int_at("number") == 1
    expect chair.delete("/corrections/1").status() == 204
    expect anna.get("/corrections/1").status() == 404
    expect anna.delete("/corrections/1").status() == 404

    kill()
    start([])
    expect propose_correction(anna, fields).int_at("number") == 2
  })
}

test "a correction is checked as a direct edit is, and needs a reason and a known name" {
  with_committee((_, anna) => {
    expect anna.put("/patterns/saga", saga("na")).status() == 201
    umlaut = grammar_edit("vowel_change", "u", u_umlaut)
    for (fields, status) in [
      (saga_edit("a", 2), 409),
      (saga_edit("a").replace(`"revision":1,`, ""), 409),
      (grammar_edit("vowel_change", "u", u_umlaut, 2), 409),
      (saga_edit("a").replace("saga", "sögur"), 404),
      (saga_edit("a").replace("saga", "no name ".repeat(2_000)), 404),
      (grammar_edit("vowel_change", "saga", u_umlaut), 404),
      (saga_edit("a a"), 400),
      (umlaut.replace(`"a"`, `"b"`), 400),
      (grammar_edit("pattern", "saga", neuter.replace(`"u"`, `"i"`)), 400),
      ("{saga_edit("a")},{umlaut}", 400),
      (`"pattern":null`, 400),
    ] {
      expect propose_correction(anna, fields).status() == status
    }

    for reason in [" ", "\t\u{7}", "", "þ".repeat(2_001)] {
      expect propose_correction(anna, saga_edit("a"), reason).status() == 400
    }

    expect propose_correction(anna, saga_edit("a"), "þ".repeat(2_000)).int_at("number") == 1
  })
}

data Sagas {
  tolvi: Text,
  tolva: Text,
  spjaldtolva: Text,
  thota: Text,
  tolvupostur: Text,
  thyrla: Text,
  veira: Text,
}

// Runs a scene with six words that inherit from saga. The first four are published, þyrla is
// accepted, and veira is only proposed. þota has an exception for EFFT.
fn with_sagas(scene: fn(TestClient, TestClient, Sagas)) {
  with_proposed_tolva((chair, anna, tolva) => {
    (postur, tolvi) = (add_nominative(anna, "póstur"), add_nominative(anna, "tölvi"))
    spjaldtolva = propose(anna, compound("spjald", tolva))
    thota = propose(anna, from_stem("þot", "saga"))
    expect set_exception(anna, thota, "EFFT", ["þotna"]).status() == 200
    tolvupostur = propose(anna, compound_of_form(tolva, "ÞFET", postur))
    thyrla = propose(anna, from_stem("þyrl", "saga"))
    veira = propose(anna, from_stem("veir", "saga"))
    for id in [tolva, spjaldtolva, thota, tolvupostur, thyrla] { accept(anna, id) }
    expect release(chair, [tolva, spjaldtolva, thota, tolvupostur]).int_at("number") == 1
    scene(chair, anna, Sagas { tolvi, tolva, spjaldtolva, thota, tolvupostur, thyrla, veira })
  })
}

test "a preview lists the words that a correction would change, as they would be" {
  with_sagas((_, anna, ids) => {
    proposed = propose_correction(anna, saga_edit("a"))
    expect proposed.int_at("number") == 1 and proposed.text_at("status") == "proposed"
    expect proposed.int_at("word_count") == 4
    expect listed_by(anna, 1) == [
      (ids.tolva, "erratum_accepted"),
      (ids.spjaldtolva, "erratum_accepted"),
      (ids.thyrla, "accepted"),
      (ids.veira, "proposed"),
    ]

    preview = anna.get("/corrections/1/words")
    expect preview.json_at("items.0.changes")
      == `[{"cell":"EFFT","was":["tölvna"],"now":["tölva"]}]`
    expect words_with_errata(anna).is_empty() and anna.get("/patterns/saga").int_at("revision") == 1

    reader = anonymous()
    for refused in [
      reader.get("/corrections"),
      propose_correction(reader, saga_edit("a")),
      reader.get("/corrections/1"),
      reader.delete("/corrections/1"),
      reader.get("/corrections/1/words"),
    ] {
      expect refused.status() == 401
    }

    kill()
    start([])
    _ = propose(anna, from_stem("app"))
    expect anna.get("/corrections/1/words").body == preview.body
    expect correction_fingerprint(anna, 1) == proposed.text_at("fingerprint")
  })
}

test "a preview's pages skip the unchanged words, and miss no changed one" {
  with_sagas((_, anna, ids) => {
    expect propose_correction(anna, saga_edit("a")).status() == 201
    first = anna.get("/corrections/1/words?limit=2")
    second = anna.get("/corrections/1/words?limit=2&from={first.text_at("next")}")
    expect [first, second].flat_map(page => [
      page.text_at("items.0.id"),
      page.text_at("items.1.id"),
    ]) == [ids.tolva, ids.spjaldtolva, ids.thyrla, ids.veira]
    expect second.json_at("next") == "null"
    expect anna.get("/corrections/2/words").status() == 404
  })
}

fn without_accusative() -> Text { pattern("feminine", [("NFET", "a"), ("EFFT", "na")]) }

test "a preview lists a word that would lose its table, or get it back" {
  with_sagas((_, anna, ids) => {
    dropping = propose_correction(anna, grammar_edit("pattern", "saga", without_accusative()))
    expect dropping.int_at("word_count") == 6
    expect anna.get("/corrections/1/words").json_at("items.3")
      == `{"id":"`
        + ids.tolvupostur
        + `","changes":[],"status":"erratum_drafted","problem":"no_first_part","orphan_cells":[],"clashes":[]}`

    correct(anna, "/patterns/saga", without_accusative())
    expect listed_by(anna, 1).is_empty()
    expect propose_correction(anna, saga_edit("na", 2)).status() == 201
    expect listed_by(anna, 2)[3] == (ids.tolvupostur, "published")
    expect anna.get("/corrections/2/words").json_at("items.3.changes")
      == `[{"cell":"NFET","now":["tölvupóstur"]}]`
  })
}

test "adoption leaves the words as they were previewed, and lists their errata" {
  with_sagas((chair, anna, ids) => {
    expect propose_correction(chair, saga_edit("a")).status() == 201
    (preview, seen) = (anna.get("/corrections/1/words"), correction_fingerprint(anna, 1))
    expect adopt(anonymous(), 1, seen).status() == 401
    expect adopt(anna, 1, seen).text_at("status") == "adopted"
    for i in 0..4 {
      word = anna.get("/words/{preview.text_at("items.{i}.id")}")
      for field in ["status", "edition", "orphan_cells", "clashes"] {
        expect word.json_at(field) == preview.json_at("items.{i}.{field}")
      }
    }

    expect anna.get("/words/{ids.thyrla}").text_at("accepted.by") == "anna"
    expect anna.get("/patterns/saga").int_at("revision") == 2
    expect listed_by(anna, 1)
      == [(ids.tolva, "erratum_accepted"), (ids.spjaldtolva, "erratum_accepted")]
    erratum = anna.get("/errata").json_at("items.0")
    expect anna.get("/corrections/1/words").json_at("items.0")
      == erratum[..erratum.size - 1] + `,"clashes":[]}`

    expect words_with("tölvna") == [ids.tolva]
    expect look_up("tölvna").json_at("replaced") == "[]"
    expect adopt(anna, 1, seen).status() == 409 and adopt(anna, 1).status() == 409
    expect anna.delete("/corrections/1").status() == 409
  })
}

test "adopting one correction outdates another to the same pattern" {
  with_sagas((_, anna, _) => {
    for fields in [saga_edit("a"), grammar_edit("pattern", "saga", without_accusative())] {
      expect propose_correction(anna, fields).status() == 201
    }

    seen = correction_fingerprint(anna, 2)
    expect adopt(anna, 1).status() == 200
    expect correction_status(anna, 2) == "outdated" and listed_by(anna, 2).is_empty()
    expect adopt(anna, 2, seen).status() == 409 and adopt(anna, 2).status() == 409
    expect anna.delete("/corrections/2").status() == 204
    expect propose_correction(anna, saga_edit("a")).status() == 409
    expect propose_correction(anna, saga_edit("a", 2)).int_at("number") == 3
  })
}

test "adoption accepts no word that it leaves with no table, or as it was published" {
  with_sagas((_, anna, ids) => {
    dropping = grammar_edit("pattern", "saga", without_accusative())
    propose_and_adopt(anna, dropping)
    expect anna.delete("/words/{ids.tolvupostur}/acceptance").status() == 404

    // Undoing it leaves tölva's first acceptance, which counts if the cell is dropped again.
    expect propose_correction(anna, saga_edit("na", 2)).status() == 201
    expect adopt(anna, 2).int_at("word_count") == 0
    correct(anna, "/patterns/saga", without_accusative())
    expect status_of(anna, ids.tolva) == "erratum_accepted"
  })
}

test "of the adoptions that come at the same time for one pattern, only one is made" {
  with_sagas((chair, anna, ids) => {
    endings = ["a", "ra"]
    seen = endings.map(ending => propose_correction(anna, saga_edit(ending)).text_at("fingerprint"))
    statuses = simulate(only: [], () => tasks.map_index(3, i => {
      adopt(if i == 2 { chair } else { anna }, i % 2 + 1, seen[i % 2]).status()
    }))

    expect statuses.sorted() == [200, 409, 409]
    winner = if statuses[1] == 200 { 1 } else { 0 }
    expect drafted(anna, ids.tolva, "EFFT") == json.encode(["tölv{endings[winner]}"])
    expect status_of(anna, ids.tolva) == "erratum_accepted"
    expect anna.get("/patterns/saga").int_at("revision") == 2
  })
}

test "an edit that comes during an adoption is never accepted with it" {
  with_sagas((chair, anna, ids) => {
    seen = propose_correction(anna, saga_edit("a")).text_at("fingerprint")
    revised = `{"revision":1,` + proposal(from_stem("tölv", "saga"), "a computer")[1..]
    statuses = simulate(only: [], () => tasks.map_index(2, i => {
      (if i == 0 {
        adopt(anna, 1, seen)
      } else {
        chair.put("/words/{ids.tolva}", revised)
      }).status()
    }))

    expect statuses[1] == 200 and status_of(anna, ids.tolva) == "erratum_drafted"
    expect (statuses[0], anna.get("/patterns/saga").int_at("revision")) is (200, 2) | (409, 1)
  })
}

test "a correction's batch has its waiting errata, and tells readers why" {
  with_sagas((chair, anna, ids) => {
    propose_and_adopt(anna, saga_edit("a"))
    expect release_correction(anna, 1).status() == 403
    released = release_correction(chair, 1)
    expect released.status() == 201 and released.int_at("number") == 2
    expect correction_status(anna, 1) == "released" and listed_by(anna, 1).is_empty()
    expect release_correction(chair, 1).status() == 409
    expect anna.delete("/corrections/1").status() == 409

    reader = anonymous()
    expect reader.get("/batches/2").text_at("reason") == correction_reason
    expect reader.get("/batches").text_at("items.0.reason") == correction_reason
    expect not reader.get("/batches/1").contains("reason")
    listed = reader.get("/batches/2/words")
    expect listed.int_at("items.size") == 2
    expect [listed.text_at("items.0.id"), listed.text_at("items.1.id")]
      == [ids.tolva, ids.spjaldtolva]

    found = look_up("TÖLVNA")
    expect found.json_at("words") == "[]" and found.int_at("replaced.size") == 1
    expect found.text_at("replaced.0.id") == ids.tolva and found.int_at("replaced.0.batch") == 2
    expect found.json_at("replaced.0.cells") == `["EFFT"]`
    expect found.text_at("replaced.0.reason") == correction_reason
    expect look_up("þyrlna").body == `{"words":[],"replaced":[]}`
  })
}

test "a form that's replaced again has the later batch's reason, or none" {
  with_sagas((chair, anna, ids) => {
    propose_and_adopt(anna, saga_edit("a"))
    expect release_correction(chair, 1).status() == 201
    correct(anna, "/patterns/saga", saga("na"))
    accept(anna, ids.tolva)
    expect release(chair, [ids.tolva]).int_at("number") == 3
    for form in ["tölvna", "tölva"] {
      expect words_with(form) == [ids.tolva] and look_up(form).json_at("replaced") == "[]"
    }

    expect look_up("tölva").json_at("words.0.cells") == `["NFET"]`
    expect look_up("spjaldtölvna").int_at("replaced.0.batch") == 2

    correct(anna, "/patterns/saga", saga("ra"))
    accept(anna, ids.tolva)
    expect release(chair, [ids.tolva]).int_at("number") == 4
    expect look_up("tölvna").int_at("replaced.0.batch") == 4
    expect not look_up("tölvna").contains("reason")
  })
}

test "another change to a word isn't adopted, and holds back the whole correction" {
  with_sagas((chair, anna, ids) => {
    seen = propose_correction(anna, saga_edit("a")).text_at("fingerprint")
    expect redefine(anna, ids.spjaldtolva, "a tablet").status() == 200
    expect adopt(anna, 1, seen).status() == 409
    expect anna.get("/patterns/saga").int_at("revision") == 1
    expect listed_by(anna, 1)[1] == (ids.spjaldtolva, "erratum_drafted")
    expect adopt(anna, 1).status() == 200

    batch = batch_for(chair, 1)
    refused = chair.post("/batches", batch)
    expect refused.status() == 409 and refused.text_at("error") == "not_accepted"
    expect refused.text_at("word") == ids.spjaldtolva
    expect words_with("tölvna") == [ids.tolva]

    accept(anna, ids.spjaldtolva)
    expect chair.post("/batches", batch).text_at("error") == "out_of_date"
    expect release_correction(chair, 1).status() == 201
    expect anonymous().get("/batches/2").int_at("size") == 2
  })
}

test "a preview shows a new clash, which holds back the correction until the chair accepts it" {
  with_sagas((chair, anna, ids) => {
    expect propose_correction(anna, saga_edit("i")).status() == 201
    preview = anna.get("/corrections/1/words")
    expect preview.text_at("items.0.clashes.0.other") == ids.tolvi
    expect preview.text_at("items.0.clashes.0.form") == "tölvi"
    expect preview.json_at("items.0.clashes.0.is_accepted") == "false"
    expect anna.get("/words/{ids.tolva}").json_at("clashes") == "[]"

    earlier = fingerprint(chair, ids.tolva)
    expect adopt(chair, 1).status() == 200
    refused = release_correction(chair, 1)
    expect refused.status() == 409 and refused.text_at("error") == "clash"
    expect refused.text_at("word") == ids.tolva

    expect accept_clash(chair, ids.tolva, "tölvi", ids.tolvi, seen: earlier).status() == 409
    expect rulings(anna, ids.tolva).is_empty()
    present = fingerprint(chair, ids.tolva)
    expect accept_clash(chair, ids.tolva, "tölvi", ids.tolvi, seen: present).status() == 200
    expect release_correction(chair, 1).status() == 201
  })
}

test "a word with no table holds back its correction" {
  with_sagas((chair, anna, ids) => {
    dropping = grammar_edit("pattern", "saga", without_accusative())
    propose_and_adopt(anna, dropping)
    refused = release_correction(chair, 1)
    expect refused.status() == 409 and refused.text_at("error") == "no_first_part"
    expect refused.text_at("word") == ids.tolvupostur
  })
}

test "a correction whose words went out in ordinary batches has nothing to release" {
  with_committee((chair, anna) => {
    (app, _) = (publish(chair, from_stem("app")), publish(chair, from_stem("net")))
    small = publish(chair, compound("smá", app))
    to_e = grammar_edit("vowel_change", "u", u_umlaut.replace("ö", "e"))
    expect propose_correction(anna, to_e).status() == 201
    expect listed_by(anna, 1) == [(app, "erratum_accepted"), (small, "erratum_accepted")]
    expect anna.get("/corrections/1/words").json_at("items.0.changes")
      == `[{"cell":"NFFT","was":["öpp"],"now":["epp"]}]`

    expect adopt(anna, 1).status() == 200
    for id in [app, small] { expect release(chair, [id]).status() == 201 }
    expect listed_by(anna, 1).is_empty() and release_correction(chair, 1).status() == 409
    expect not look_up("öpp").contains("reason")

    // Their next errata aren't this correction's.
    correct(anna, "/vowel-changes/u", u_umlaut)
    expect listed_by(anna, 1).is_empty()
  })
}

test "a batch names either words or an adopted correction" {
  with_sagas((chair, anna, ids) => {
    expect propose_correction(anna, saga_edit("a")).status() == 201
    expect release_correction(chair, 1).status() == 409
    expect adopt(anna, 1).status() == 200
    (batch, ordinary) = (batch_for(chair, 1), batch_of(chair, [ids.tolva]))
    expect chair.post("/batches", batch.replace(`"correction":1`, `"correction":2`)).status() == 404
    for body in [
      `{"title":"Errata"}`,
      `{"title":"Errata","correction":1}`,
      `{"fingerprint":"",` + ordinary[1..],
      batch.replace(`"title":"Errata"`, ordinary[1..ordinary.size - 1]),
      batch.replace("Errata", " "),
    ] {
      expect chair.post("/batches", body).status() == 400
    }
  })
}

data Compounds {
  postur: Text,
  island: Text,
  tolva: Text,
  spjaldtolva: Text,
  smaspjaldtolva: Text,
  tolvupostur: Text,
  islandstolva: Text,
  nyisland: Text,
}

// Runs a scene with two dictionary entries, and tölva and five compounds in batch 1.
fn with_compounds(scene: fn(TestClient, TestClient, Compounds)) {
  with_proposed_tolva((chair, anna, tolva) => {
    (postur, island) = (add_nominative(anna, "póstur"), add_entry(anna, "Ísland", "Íslands"))
    spjaldtolva = propose(anna, compound("spjald", tolva))
    smaspjaldtolva = propose(anna, compound("smá", spjaldtolva))
    tolvupostur = propose(anna, compound_of_form(tolva, "ÞFET", postur))
    islandstolva = propose(anna, compound_of_form(island, "EFET", tolva))
    nyisland = propose(anna, compound("ný", island))
    words = [tolva, spjaldtolva, smaspjaldtolva, tolvupostur, islandstolva, nyisland]
    for id in words { accept(anna, id) }
    expect release(chair, words).int_at("number") == 1
    scene(chair, anna, Compounds {
      postur,
      island,
      tolva,
      spjaldtolva,
      smaspjaldtolva,
      tolvupostur,
      islandstolva,
      nyisland,
    })
  })
}

fn expect_parts_as_in_batch_1(ids: Compounds) {
  tolva = part("tölva", id: ids.tolva)
  expect_parts(ids.tolva, [])
  expect_parts(ids.spjaldtolva, [part("spjald"), tolva])
  expect_parts(ids.smaspjaldtolva, [part("smá"), part("spjaldtölva", id: ids.spjaldtolva)])
  expect_parts(ids.tolvupostur, [part("tölvu", "ÞFET", ids.tolva), part("póstur")])
  expect_parts(ids.islandstolva, [part("Íslands", "EFET"), tolva])
  expect_parts(ids.nyisland, [part("ný"), part("Ísland")])
}

test "a reader sees a compound's first part and head, on three routes and after a restart" {
  with_compounds((_, anna, ids) => {
    expect_parts_as_in_batch_1(ids)
    expect words_with("SPJALDTÖLVU") == [ids.spjaldtolva]
    expect look_up("SPJALDTÖLVU").json_at("words.0.parts")
      == `[{"text":"spjald"},{"text":"tölva","id":"` + ids.tolva + `"}]`
    expect words_with("spjald").is_empty() and words_with("tölva") == [ids.tolva]

    kill()
    start([])
    expect_parts_as_in_batch_1(ids)
    expect words_with_errata(anna).is_empty()
    expect not anonymous().get("/batches/1/words").contains("parts")
    expect not anna.get("/words/{ids.spjaldtolva}").contains("parts")
  })
}

// Releases another tölva, with another meaning, and returns its id.
fn publish_namesake(chair: TestClient, tolva: Str) -> Text {
  id = chair.post("/words", proposal(from_stem("tölv", "saga"), "a seeress")).text_at("id")
  for form in ["tölva", "tölvu", "tölvna"] {
    expect accept_clash(chair, id, form, tolva).status() == 200
  }

  accept_and_release(chair, [id])
  id
}

test "a part leads to the word that it's built from, and not to one that's spelled the same" {
  with_compounds((chair, _, ids) => {
    second = publish_namesake(chair, ids.tolva)
    expect_parts(publish(chair, compound("far", second)), [part("far"), part("tölva", id: second)])
    expect_parts_as_in_batch_1(ids)
  })
}

test "a first part is the first variant of an exception" {
  with_compounds((chair, anna, ids) => {
    thota = propose(anna, from_stem("þot", "saga"))
    expect set_exception(anna, thota, "ÞFET", ["þotu", "þoti"]).status() == 200
    accept_and_release(chair, [thota])
    id = publish(chair, compound_of_form(thota, "ÞFET", ids.postur))
    expect words_with("þotupóstur") == [id]
    expect_parts(id, [part("þotu", "ÞFET", thota), part("póstur")])
  })
}

test "a correction reaches a compound's parts when it's released" {
  with_compounds((chair, anna, ids) => {
    fields = grammar_edit("pattern", "saga", saga("na").replace(`"u"`, `"i"`))
    propose_and_adopt(anna, fields)
    expect_parts_as_in_batch_1(ids)

    expect release_correction(chair, 1).status() == 201
    expect words_with("tölvipóstur") == [ids.tolvupostur]
    expect_parts(ids.tolvupostur, [part("tölvi", "ÞFET", ids.tolva), part("póstur")])
    lost = look_up("tölvupóstur")
    expect lost.text_at("replaced.0.id") == ids.tolvupostur and not lost.contains("parts")
  })
}

test "a new build reaches a compound's parts when its erratum is released" {
  with_compounds((chair, anna, ids) => {
    expect revise(anna, ids.islandstolva, compound("lands", ids.tolva)).status() == 200
    expect revise(anna, ids.nyisland, from_stem("nýland")).status() == 200
    accept(anna, ids.islandstolva)
    expect_parts_as_in_batch_1(ids)

    accept_and_release(chair, [ids.islandstolva, ids.nyisland])
    expect words_with("landstölva") == [ids.islandstolva]
    expect_parts(ids.islandstolva, [part("lands"), part("tölva", id: ids.tolva)])
    expect_parts(ids.nyisland, [])
  })
}

test "a change to nothing but the parts drafts an erratum for that word alone, until it's undone" {
  with_compounds((chair, anna, ids) => {
    second = publish_namesake(chair, ids.tolva)
    expect revise(anna, ids.spjaldtolva, compound("spjald", second)).status() == 200
    expect words_with_errata(anna) == [ids.spjaldtolva]
    expect_parts_as_in_batch_1(ids)

    expect revise(anna, ids.spjaldtolva, compound("spjald", ids.tolva)).status() == 200
    expect words_with_errata(anna).is_empty()
  })
}

test "a part has no id until it's published" {
  with_compounds((chair, anna, _) => {
    (thota, veira) =
      (propose(anna, from_stem("þot", "saga")), propose(anna, from_stem("veir", "saga")))
    id = publish(chair, compound_of_form(thota, "ÞFET", veira))
    accept(anna, veira)
    expect_parts(id, [part("þotu", "ÞFET"), part("veira")])
    accept_and_release(chair, [veira])
    expect_parts(id, [part("þotu", "ÞFET"), part("veira", id: veira)])
    accept_and_release(chair, [thota])
    expect_parts(id, [part("þotu", "ÞFET", thota), part("veira", id: veira)])
  })
}

test "a compound that goes out before its parts' errata has the parts that its forms show" {
  with_compounds((chair, anna, ids) => {
    id = publish(chair, compound_of_form(ids.tolva, "ÞFET", ids.spjaldtolva))
    correct(anna, "/patterns/saga", pattern("feminine", [("NFET", "e"), ("ÞFET", "i")]))
    accept_and_release(chair, [id])
    expect words_with("tölvispjaldtölve") == [id]
    expect_parts(id, [part("tölvi", "ÞFET", ids.tolva), part("spjaldtölve", id: ids.spjaldtolva)])
  })
}

test "a compound's parts don't give away a correction that its exceptions hide" {
  with_compounds((chair, anna, ids) => {
    endings = pattern("feminine", [("NFET", "e"), ("ÞFET", "i"), ("EFFT", "na")])
    propose_and_adopt(anna, grammar_edit("pattern", "saga", endings))
    expect set_exception(anna, ids.tolvupostur, "NFET", ["tölvupóstr"]).status() == 200
    expect set_exception(anna, ids.spjaldtolva, "NFET", ["spjaldtölva"]).status() == 200
    accept_and_release(chair, [ids.tolvupostur, ids.spjaldtolva])
    expect_parts(ids.tolvupostur, [part("tölvu", "ÞFET", ids.tolva), part("póstur")])
    expect_parts(ids.spjaldtolva, [part("spjald"), part("tölva", id: ids.tolva)])

    // There's nothing to hide if the head is in the same batch, even further down.
    expect redefine(anna, ids.spjaldtolva, "a tablet").status() == 200
    accept_and_release(chair, [ids.spjaldtolva, ids.tolva])
    expect_parts(ids.spjaldtolva, [part("spjald"), part("tölve", id: ids.tolva)])
  })
}

test "a compound's parts don't give away its head's new capital" {
  with_committee((chair, anna) => {
    app = publish(chair, from_stem("app"))
    expect revise(anna, app, from_stem("App")).status() == 200
    expect_parts(publish(chair, compound("smá", app)), [part("smá"), part("app", id: app)])
    expect_parts(publish(chair, compound("ör-", app)), [part("ör-"), part("App", id: app)])
  })
}

test "a compound whose head has lost all of its forms is still released" {
  is_published = each(true, false)
  with_committee((chair, anna) => {
    expect anna.put("/patterns/saga", saga("na")).status() == 201
    head = propose(anna, from_stem("þot", "saga"))
    expect set_exception(anna, head, "NFET", []).status() == 200
    if is_published { accept_and_release(chair, [head]) }
    id = propose(anna, compound("smá", head))
    expect set_exception(anna, id, "NFET", ["smáþota"]).status() == 200
    correct(anna, "/patterns/saga", pattern("feminine", [("NFET", "a")]))
    expect anna.get("/words/{head}").text_at("problem") == "no_forms"

    accept_and_release(chair, [id])
    expect_parts(id, [part("smá"), if is_published { part("þotu", id: head) } else { `{}` }])
  })
}

test "an acceptance and a fingerprint are for the parts that the word had then" {
  with_tolva((chair, anna, tolva) => {
    id = propose(anna, compound("spjald", tolva))
    accept(anna, id)
    (seen, batch) = (fingerprint(chair, id), batch_of(chair, [id]))
    odd_head = propose(anna, from_stem("dtölv", "saga"))
    expect revise(anna, id, compound("spjal", odd_head)).text_at("status") == "proposed"
    expect fingerprint(chair, id) != seen
    expect chair.post("/batches", batch).text_at("error") == "out_of_date"
    expect release(chair, [id]).text_at("error") == "not_accepted"

    expect revise(anna, id, compound("spjald", tolva)).text_at("status") == "accepted"
    expect fingerprint(chair, id) == seen and chair.post("/batches", batch).status() == 201
    expect_parts(id, [part("spjald"), part("tölva", id: tolva)])
  })
}

test "a wrong head is mended by an erratum that changes no form, and needs no new ruling" {
  with_tolva((chair, anna, tolva) => {
    second = publish_namesake(chair, tolva)
    (existing, id) = (add_nominative(anna, "fartölva"), propose(anna, compound("far", second)))
    expect accept_clash(chair, id, "fartölva", existing).status() == 200
    accept_and_release(chair, [id])

    expect revise(anna, id, compound("far", tolva)).text_at("status") == "erratum_drafted"
    expect words_with_errata(anna) == [id]
      and anna.get("/errata").json_at("items.0.changes") == "[]"
    expect rulings(anna, id) == [("It is rare.", true)]
    expect_parts(id, [part("far"), part("tölva", id: second)])

    accept_and_release(chair, [id])
    expect status_of(anna, id) == "published"
    expect_parts(id, [part("far"), part("tölva", id: tolva)])
    expect look_up("fartölvu").json_at("replaced") == "[]"
  })
}

test "a change of parts isn't adopted, and holds back the whole correction" {
  with_tolva((chair, anna, tolva) => {
    id = publish(chair, compound("spjald", tolva))
    rebuilt = compound_of_form(add_nominative(anna, "spjald"), "NFET", tolva)
    expect revise(anna, id, rebuilt).status() == 200
    expect propose_correction(anna, saga_edit("a")).status() == 201
    expect listed_by(anna, 1) == [(tolva, "erratum_accepted"), (id, "erratum_drafted")]
    expect adopt(anna, 1).status() == 200
    refused = release_correction(chair, 1)
    expect refused.status() == 409 and refused.text_at("word") == id

    accept(anna, id)
    expect release_correction(chair, 1).status() == 201
    expect_parts(id, [part("spjald", "NFET"), part("tölva", id: tolva)])
  })
}

test "a correction's fingerprint covers the parts of its words, before and after its adoption" {
  with_tolva((chair, anna, tolva) => {
    id = publish(chair, compound("spjald", tolva))
    rebuilt = compound_of_form(add_nominative(anna, "spjald"), "NFET", tolva)
    seen = propose_correction(anna, saga_edit("a")).text_at("fingerprint")
    expect revise(anna, id, rebuilt).status() == 200
    accept(anna, id)
    expect adopt(anna, 1, seen).text_at("error") == "out_of_date"
    expect adopt(anna, 1).status() == 200 and status_of(anna, id) == "erratum_accepted"

    batch = batch_for(chair, 1)
    expect revise(anna, id, compound("spjald", tolva)).text_at("status") == "erratum_drafted"
    accept(anna, id)
    expect chair.post("/batches", batch).text_at("error") == "out_of_date"
  })
}

test "a change of parts that comes during a release never goes out with it" {
  with_tolva((chair, anna, tolva) => {
    id = propose(anna, compound("spjald", tolva))
    accept(anna, id)
    (batch, odd_head) = (batch_of(chair, [id]), propose(anna, from_stem("dtölv", "saga")))
    rebuilt = `{"revision":1,` + proposal(compound("spjal", odd_head))[1..]
    statuses = simulate(only: [], () => tasks.map_index(2, i => {
      (if i == 0 {
        anna.put("/words/{id}", rebuilt)
      } else {
        chair.post("/batches", batch)
      }).status()
    }))

    expect statuses[0] == 200
    expect (statuses[1], status_of(anna, id)[..]) is (201, "erratum_drafted") | (409, "proposed")
    if statuses[1] == 201 { expect_parts(id, [part("spjald"), part("tölva", id: tolva)]) }
  })
}

test "a head that the compound's forms don't show has its published text, or none" {
  (is_published, is_corrected) = (each(false, true), each(true, false))
  with_tolva((chair, anna, tolva) => {
    head = propose(anna, compound("spjald", tolva))
    if is_published { accept_and_release(chair, [head]) }
    id = propose(anna, compound("smá", head))
    expect set_exception(anna, id, "NFET", ["smáspjaldtölva"]).status() == 200
    if is_corrected {
      endings = pattern("feminine", [("NFET", "an"), ("ÞFET", "u"), ("EFFT", "na")])
      propose_and_adopt(anna, grammar_edit("pattern", "saga", endings))
    }

    accept_and_release(chair, [id])
    expect_parts(id, [
      part("smá"),
      match (is_published, is_corrected) {
        (true, _) => part("spjaldtölva", id: head)
        (false, false) => part("spjaldtölva")
        (false, true) => `{}`
      },
    ])
  })
}

test "a first part from a cell that readers don't have shows only if the compound's forms do" {
  is_hidden = each(true, false)
  with_tolva((chair, anna, tolva) => {
    postur = add_nominative(anna, "póstur")
    endings = pattern("feminine", [("NFET", "a"), ("ÞFET", "u"), ("EFFT", "na"), ("EFET", "ur")])
    propose_and_adopt(anna, grammar_edit("pattern", "saga", endings))
    id = propose(anna, compound_of_form(tolva, "EFET", postur))
    if is_hidden {
      expect set_exception(anna, id, "NFET", ["tölvupóstur"]).status() == 200
    }

    accept_and_release(chair, [id])
    first = if is_hidden {
      json.object().put("id", tolva).finish()
    } else {
      part("tölvur", "EFET", tolva)
    }

    expect_parts(id, [first, part("póstur")])
    expect status_of(anna, id) == "published"
  })
}

fn main_after_earlier_build() -> u8 {
  if upgrade.Waiting.from_name(Env.get("EARLIER") else "") is some(waiting) {
    upgrade.save_earlier_state(waiting) catch _ { return 1 }
  }

  main()
}

test "the first start gives parts to an earlier build's words, and later starts leave them" {
  scenarios.run(main_after_earlier_build, settings: chair_settings + ["EARLIER=letters"], () => {
    chair = log_in("chair")
    mail = [part("tölvu", "ÞFET", "tolva"), part("póstur")]
    expect_parts("mail", mail)
    expect_parts("tablet", [])

    expect revise(chair, "mail", compound("tölvu", "entry")).status() == 200
    accept_and_release(chair, ["tablet"])
    power_loss()
    start(["EARLIER=no"])
    expect_parts("mail", mail)
    expect_parts("tablet", [part("far"), part("tölva", id: "tolva")])
  })
}

test "a word that has an erratum at the first start has no parts until it's released" {
  settings = chair_settings + ["EARLIER=meaning_and_twin"]
  scenarios.run(main_after_earlier_build, settings: settings, () => {
    chair = log_in("chair")
    expect status_of(chair, "small") == "published" and status_of(chair, "netbook") == "accepted"
    expect_parts("small", [part("smá"), part("tölva", id: "tolva")])
    expect_parts("tablet", [])

    expect revise(chair, "tablet", compound("spjald", "tolva")).text_at("status")
      == "erratum_drafted"
    kill()
    start(["EARLIER=no"])
    expect status_of(chair, "tablet") == "erratum_drafted"
      and words_with_errata(chair) == ["tablet"]
    expect_parts("tablet", [])

    accept_and_release(chair, ["tablet"])
    expect_parts("tablet", [part("spjald"), part("tölva", id: "tolva")])
  })
}

test "an earlier build's acceptance is for the parts that its word has at the first start" {
  scenarios.run(main_after_earlier_build, settings: chair_settings + ["EARLIER=letters"], () => {
    chair = log_in("chair")
    expect chair.get("/words/netbook").text_at("accepted.by") == "anna"
    expect status_of(chair, "netbook") == "accepted"
    expect revise(chair, "netbook", from_stem("nettölv", "saga")).text_at("status") == "proposed"
    power_loss()
    start(["EARLIER=no"])
    expect status_of(chair, "netbook") == "proposed"

    expect revise(chair, "netbook", compound("net", "tolva")).text_at("status") == "accepted"
    expect release(chair, ["netbook"]).status() == 201
  })
}

test "a rebuild that comes during a release either stops it or waits for the next" {
  with_committee((chair, anna) => {
    app = publish(chair, from_stem("app"))
    id = propose(anna, compound("smá", app))
    accept(anna, id)
    batch = batch_of(chair, [id])
    rebuilt = `{"revision":1,` + proposal(compound("ör", app))[1..]
    statuses = simulate(only: [], () => tasks.map_index(2, i => {
      (if i == 0 {
        chair.post("/batches", batch)
      } else {
        anna.put("/words/{id}", rebuilt)
      }).status()
    }))

    expect statuses[1] == 200 and statuses[0] is 201 | 409
    if statuses[0] == 201 { expect_parts(id, [part("smá"), part("app", id: app)]) }
    accept_and_release(chair, [id])
    expect_parts(id, [part("ör"), part("app", id: app)])
  })
}

test "whatever fails, a correction is adopted whole or not at all" {
  with_sagas((_, anna, ids) => {
    seen = propose_correction(anna, saga_edit("a")).text_at("fingerprint")
    retrying = anna.with_header("idempotency-key", "k")
    reply = simulate(() => adopt(retrying, 1, seen))

    if correction_status(anna, 1) == "proposed" {
      expect reply.end is not :status(200)
      expect correction_fingerprint(anna, 1) == seen and words_with_errata(anna).is_empty()
    }

    expect adopt(retrying, 1, seen).status() == 200
    expect anna.get("/patterns/saga").int_at("revision") == 2
    expect listed_by(anna, 1)
      == [(ids.tolva, "erratum_accepted"), (ids.spjaldtolva, "erratum_accepted")]
  })
}

test "whatever fails, a correction is released whole or not at all" {
  with_sagas((chair, anna, _) => {
    propose_and_adopt(anna, saga_edit("a"))
    (retrying, batch) = (chair.with_header("idempotency-key", "k"), batch_for(chair, 1))
    reply = simulate(() => retrying.post("/batches", batch))

    is_released = correction_status(anna, 1) == "released"
    if reply.end is :status(201) { expect is_released }
    for form in ["tölvna", "spjaldtölvna"] { expect words_with(form).is_empty() == is_released }
    expect retrying.post("/batches", batch).int_at("number") == 2
    expect words_with_errata(anna).is_empty()
  })
}

test "a correction and one of its words, released at the same time, don't both go out" {
  with_sagas((chair, anna, ids) => {
    propose_and_adopt(anna, saga_edit("a"))
    batches = [batch_for(chair, 1), batch_of(chair, [ids.tolva])]
    statuses =
      simulate(only: [], () => tasks.map_index(2, i => chair.post("/batches", batches[i]).status()))
    expect statuses.sorted() == [201, 409]
    expect listed_by(anna, 1).size == if statuses[0] == 201 { 0 } else { 1 }
  })
}

// Takes one correction through to its release, and leaves another proposed.
fn correct_in_stages(chair: TestClient, member: TestClient, name: Str) {
  plural = neuter.replace(`"u"`, json.quote(name)).replace(`"a"`, `"na"`)
  proposed = propose_correction(member, grammar_edit("pattern", name, plural))
  number = proposed.int_at("number")
  expect adopt(member, number, proposed.text_at("fingerprint")).status() == 200
  expect release_correction(chair, number).status() == 201

  two_vowels = `{"rules":[{"from":["a","a"],"to":["ö","u"]}]}`
  expect propose_correction(member, grammar_edit("vowel_change", name, two_vowels)).status() == 201
}

// Takes words through every state, so that the next two tests find a working request for each
// route. There's one committee, so the "customers" share everything.
fn set_up(name: Str) -> Customer {
  chair = log_in("chair")
  (member, leaver) = (join(chair, name), join(chair, "{name}-leaver"))
  expect member.put("/vowel-changes/{name}", u_umlaut).status() == 201
  expect member.put("/patterns/{name}", neuter.replace(`"u"`, json.quote(name))).status() == 201

  stem = name.chars.filter(c => c is 'a'..='z').map(c => "{c}").join("")
  existing = add_entry(member, "{stem}i", "{stem}ja")
  expect chair.put("/dictionary/{existing}", entry("{stem}i", "{stem}ar")).status() == 200
  word = propose(member, from_stem(stem, name))
  accept(member, word)
  expect accept_clash(chair, word, "{stem}i", existing).status() == 200
  expect release(chair, [word]).status() == 201
  correct_in_stages(chair, member, name)

  draft = propose(member, compound("ör", word))
  expect revise(member, draft, compound_of_form(word, "EFET", existing)).status() == 200
  expect set_exception(member, word, "EFET", ["{stem}u"]).status() == 200
  for id in [word, draft] { accept(member, id) }

  passwords = json.object()
    .put("password", "{name}-careful password")
    .put("new_password", "{name} has a secret")
  expect join(chair, "{name}-careful").put("/me/password", passwords.finish()).status() == 200

  chairs_routes = [
    "POST /members",
    "DELETE /members/:id",
    "PUT DELETE /dictionary/:id",
    "POST /words/:id/clash-acceptances",
    "POST /batches",
  ]

  expect chair.delete("/members/{id_of_member(chair, "{name}-leaver")}").status() == 204
  Customer {
    people: [chair, member],
    refused: chairs_routes.map(route => (member, Text(route)))
      + [(leaver, "/* except /forms/* /published/* /batches/* /login /healthz")],
  }
}

test "each route refuses those who may not use it" {
  set_time_limit(5m)
  access_test.run(with_server, set_up, [
    :shared("/*"),

    // What has been released is for anyone to read.
    :shared_reply("GET /forms/:form"),
    :shared_reply("GET /published"),
    :shared_reply("GET /published/:id"),
    :shared_reply("GET /batches/:number/words"),
  ])
}

test "no sequence of requests breaks a rule" (seed: request_search.Seed) {
  set_time_limit(5m)
  request_search.run(with_server, seed, set_up)
}

test "the server agrees with a plain model" (seed: u64) {
  set_time_limit(5m)
  with_committee((chair, anna) => trials.compare(seed, chair, anna))
}
