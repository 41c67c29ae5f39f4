// Releasing an adopted correction, and the reason that readers are given.
import tasks
import server/scenarios { anonymous, TestClient }
import ./saga { saga, saga_edit, with_sagas, with_tolva, without_accusative }
import ./steps {
  accept, accept_clash, adopt, batch_for, batch_of, compound, correct, correction_reason,
  correction_status, fingerprint, from_stem, grammar_edit, listed_by, look_up, pattern,
  propose_and_adopt, propose_correction, publish, redefine, release, release_correction, rulings,
  u_umlaut, with_committee, words_with, words_with_errata,
}

with scenarios

test "a correction's batch has its waiting errata, and tells readers why" {
  with_sagas((chair, anna, ids) => {
    propose_and_adopt(anna, saga_edit("a"))
    expect release_correction(anna, 1).status() == 403
    released = release_correction(chair, 1)
    expect released.status() == 201 and released.int_at("number") == 2
    expect correction_status(anna, 1) == "released" and listed_by(anna, 1).is_empty()
    expect release_correction(chair, 1).status() == 409
    expect anna.delete("/corrections/1").status() == 409

    reader = anonymous()
    expect reader.get("/batches/2").text_at("reason") == correction_reason
    expect reader.get("/batches").text_at("items.0.reason") == correction_reason
    expect not reader.get("/batches/1").contains("reason")
    listed = reader.get("/batches/2/words")
    expect listed.int_at("items.size") == 2
    expect [listed.text_at("items.0.id"), listed.text_at("items.1.id")]
      == [ids.tolva, ids.spjaldtolva]

    found = look_up("TÖLVNA")
    expect found.json_at("words") == "[]" and found.int_at("replaced.size") == 1
    expect found.text_at("replaced.0.id") == ids.tolva and found.int_at("replaced.0.batch") == 2
    expect found.json_at("replaced.0.cells") == `["EFFT"]`
    expect found.text_at("replaced.0.reason") == correction_reason
    expect look_up("þyrlna").body == `{"words":[],"replaced":[]}`
  })
}

test "a form that's replaced again has the later batch's reason, or none" {
  with_sagas((chair, anna, ids) => {
    propose_and_adopt(anna, saga_edit("a"))
    expect release_correction(chair, 1).status() == 201
    correct(anna, "/patterns/saga", saga("na"))
    accept(anna, ids.tolva)
    expect release(chair, [ids.tolva]).int_at("number") == 3
    for form in ["tölvna", "tölva"] {
      expect words_with(form) == [ids.tolva] and look_up(form).json_at("replaced") == "[]"
    }

    expect look_up("tölva").json_at("words.0.cells") == `["NFET"]`
    expect look_up("spjaldtölvna").int_at("replaced.0.batch") == 2

    correct(anna, "/patterns/saga", saga("ra"))
    accept(anna, ids.tolva)
    expect release(chair, [ids.tolva]).int_at("number") == 4
    expect look_up("tölvna").int_at("replaced.0.batch") == 4
    expect not look_up("tölvna").contains("reason")
  })
}

// Expects one word to have lost the form, for this reason.
fn expect_replaced(form: Str, reason: Str) {
  found = look_up(form)
  expect found.int_at("replaced.size") == 1 and found.text_at("replaced.0.reason") == reason
}

fn expect_refused(chair: TestClient, number: Int, code: Str) {
  refused = release_correction(chair, number)
  expect refused.status() == 409 and refused.text_at("error") == code
}

test "a correction's batch carries an earlier one's changes, under its own reason" {
  with_tolva((chair, anna, _) => {
    propose_and_adopt(anna, saga_edit("a"), "About EFFT.")
    both = pattern("feminine", [("NFET", "a"), ("ÞFET", "i"), ("EFFT", "a")])
    propose_and_adopt(anna, grammar_edit("pattern", "saga", both, 2), "About ÞFET.")
    expect release_correction(chair, 2).status() == 201
    for form in ["tölvna", "tölvu"] { expect_replaced(form, "About ÞFET.") }

    expect correction_status(anna, 1) == "adopted" and listed_by(anna, 1).is_empty()
    expect_refused(chair, 1, "no_errata")
    expect_refused(chair, 2, "wrong_status")
  })
}

test "a correction that was undone by hand lends its reason to its words' next errata" {
  with_tolva((chair, anna, tolva) => {
    propose_and_adopt(anna, saga_edit("a"), "About EFFT.")
    correct(anna, "/patterns/saga", saga("na"))
    expect_refused(chair, 1, "no_errata")

    accusative = pattern("feminine", [("NFET", "a"), ("ÞFET", "i"), ("EFFT", "na")])
    correct(anna, "/patterns/saga", accusative)
    accept(anna, tolva)
    expect release_correction(chair, 1).status() == 201
    expect_replaced("tölvu", "About EFFT.")
  })
}

test "a batch names either words or an adopted correction" {
  with_sagas((chair, anna, ids) => {
    expect propose_correction(anna, saga_edit("a")).status() == 201
    expect release_correction(chair, 1).status() == 409
    expect adopt(anna, 1).status() == 200
    (batch, ordinary) = (batch_for(chair, 1), batch_of(chair, [ids.tolva]))
    expect chair.post("/batches", batch.replace(`"correction":1`, `"correction":2`)).status() == 404
    for body in [
      `{"title":"Errata"}`,
      `{"title":"Errata","correction":1}`,
      `{"fingerprint":"",` + ordinary[1..],
      batch.replace(`"title":"Errata"`, ordinary[1..ordinary.size - 1]),
      batch.replace("Errata", " "),
    ] {
      expect chair.post("/batches", body).status() == 400
    }
  })
}

test "another change to a word isn't adopted, and holds back the whole correction" {
  with_sagas((chair, anna, ids) => {
    seen = propose_correction(anna, saga_edit("a")).text_at("fingerprint")
    expect redefine(anna, ids.spjaldtolva, "a tablet").status() == 200
    expect adopt(anna, 1, seen).status() == 409
    expect anna.get("/patterns/saga").int_at("revision") == 1
    expect listed_by(anna, 1)[1] == (ids.spjaldtolva, "erratum_drafted")
    expect adopt(anna, 1).status() == 200

    batch = batch_for(chair, 1)
    refused = chair.post("/batches", batch)
    expect refused.status() == 409 and refused.text_at("error") == "not_accepted"
    expect refused.text_at("word") == ids.spjaldtolva
    expect words_with("tölvna") == [ids.tolva]

    accept(anna, ids.spjaldtolva)
    expect chair.post("/batches", batch).text_at("error") == "out_of_date"
    expect release_correction(chair, 1).status() == 201
    expect anonymous().get("/batches/2").int_at("size") == 2
  })
}

test "a preview shows a new clash, which holds back the correction until the chair accepts it" {
  with_sagas((chair, anna, ids) => {
    expect propose_correction(anna, saga_edit("i")).status() == 201
    preview = anna.get("/corrections/1/words")
    expect preview.text_at("items.0.clashes.0.other") == ids.tolvi
    expect preview.text_at("items.0.clashes.0.form") == "tölvi"
    expect preview.json_at("items.0.clashes.0.is_accepted") == "false"
    expect anna.get("/words/{ids.tolva}").json_at("clashes") == "[]"

    earlier = fingerprint(chair, ids.tolva)
    expect adopt(chair, 1).status() == 200
    refused = release_correction(chair, 1)
    expect refused.status() == 409 and refused.text_at("error") == "clash"
    expect refused.text_at("word") == ids.tolva

    expect accept_clash(chair, ids.tolva, "tölvi", ids.tolvi, seen: earlier).status() == 409
    expect rulings(anna, ids.tolva).is_empty()
    present = fingerprint(chair, ids.tolva)
    expect accept_clash(chair, ids.tolva, "tölvi", ids.tolvi, seen: present).status() == 200
    expect release_correction(chair, 1).status() == 201
  })
}

test "a word with no table holds back its correction" {
  with_sagas((chair, anna, ids) => {
    dropping = grammar_edit("pattern", "saga", without_accusative())
    propose_and_adopt(anna, dropping)
    refused = release_correction(chair, 1)
    expect refused.status() == 409 and refused.text_at("error") == "no_first_part"
    expect refused.text_at("word") == ids.tolvupostur
  })
}

test "a correction whose words went out in ordinary batches has nothing to release" {
  with_committee((chair, anna) => {
    (app, _) = (publish(chair, from_stem("app")), publish(chair, from_stem("net")))
    small = publish(chair, compound("smá", app))
    to_e = grammar_edit("vowel_change", "u", u_umlaut.replace("ö", "e"))
    expect propose_correction(anna, to_e).status() == 201
    expect listed_by(anna, 1) == [(app, "erratum_accepted"), (small, "erratum_accepted")]
    expect anna.get("/corrections/1/words").json_at("items.0.changes")
      == `[{"cell":"NFFT","was":["öpp"],"now":["epp"]}]`

    expect adopt(anna, 1).status() == 200
    for id in [app, small] { expect release(chair, [id]).status() == 201 }
    expect listed_by(anna, 1).is_empty() and release_correction(chair, 1).status() == 409
    expect not look_up("öpp").contains("reason")

    // Their next errata aren't this correction's.
    correct(anna, "/vowel-changes/u", u_umlaut)
    expect listed_by(anna, 1).is_empty()
  })
}

test "a correction and one of its words, released at the same time, don't both go out" {
  with_sagas((chair, anna, ids) => {
    propose_and_adopt(anna, saga_edit("a"))
    batches = [batch_for(chair, 1), batch_of(chair, [ids.tolva])]
    statuses =
      simulate(only: [], () => tasks.map_index(2, i => chair.post("/batches", batches[i]).status()))
    expect statuses.sorted() == [201, 409]
    expect listed_by(anna, 1).size == if statuses[0] == 201 { 0 } else { 1 }
  })
}

test "whatever fails, a correction is released whole or not at all" {
  with_sagas((chair, anna, _) => {
    propose_and_adopt(anna, saga_edit("a"))
    (retrying, batch) = (chair.with_header("idempotency-key", "k"), batch_for(chair, 1))
    reply = simulate(() => retrying.post("/batches", batch))

    is_released = correction_status(anna, 1) == "released"
    if reply.end is :status(201) { expect is_released }
    for form in ["tölvna", "spjaldtölvna"] { expect words_with(form).is_empty() == is_released }
    expect retrying.post("/batches", batch).int_at("number") == 2
    expect words_with_errata(anna).is_empty()
  })
}
