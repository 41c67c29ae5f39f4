// Releasing accepted words. A correction's batch is in correction_batches.tests.
import json
import tasks
import server/scenarios
import ./steps {
  accept, batch_of, entry, from_stem, propose, release, revise, status_of, u_umlaut, with_committee,
  words_with, words_with_errata,
}

with scenarios

test "the chair releases a whole batch of accepted words, or none of it" {
  with_committee((chair, anna) => {
    (app, blogg) = (propose(anna, from_stem("app")), propose(anna, from_stem("blogg")))
    accept(anna, app)
    refused = release(chair, [app, blogg])
    expect refused.text_at("error") == "not_accepted" and refused.text_at("field") == "words[1]"
    expect status_of(anna, app) == "accepted"

    // The word is changed and accepted again after the chair has read it.
    seen = batch_of(chair, [app, blogg])
    expect revise(anna, blogg, from_stem("tíst")).status() == 200
    accept(anna, blogg)
    expect chair.post("/batches", seen).text_at("error") == "out_of_date"

    expect release(anna, [app]).status() == 403
    expect release(chair, [app, app]).status() == 400
    expect release(chair, [app, blogg]).int_at("number") == 1
    expect status_of(anna, app) == "published"
    expect release(chair, [app]).status() == 409
    expect anna.delete("/words/{app}").text_at("error") == "published"
  })
}

test "a batch of 501 words and an import of 1,001 entries are refused" {
  with_committee((chair, _) => {
    words = List.filled_by(501, i => json.object().put("id", "{i}").put("fingerprint", "").finish())
    expect chair.post("/batches", `{"title":"Spring","words":[` + words.join(",") + "]}").status()
      == 400
    entries = List.filled(1_001, entry("öl", "öls"))
    expect chair.post("/dictionary", `{"entries":[` + entries.join(",") + "]}").status() == 400
  })
}

test "a correction that comes during a release either stops it or drafts an erratum" {
  with_committee((chair, anna) => {
    id = propose(anna, from_stem("app"))
    accept(anna, id)
    batch = batch_of(chair, [id])
    correction = `{"revision":1,` + u_umlaut.replace("ö", "u")[1..]
    statuses = simulate(only: [], () => tasks.map_index(2, i => {
      (if i == 0 {
        chair.post("/batches", batch)
      } else {
        anna.put("/vowel-changes/u", correction)
      }).status()
    }))

    expect statuses[1] == 200 and words_with("upp").is_empty()
    if statuses[0] == 201 {
      expect words_with("öpp") == [id] and words_with_errata(anna) == [id]
    } else {
      expect statuses[0] == 409 and status_of(anna, id) == "proposed"
    }
  })
}

// This runs many times, with a crash, a power loss or a bad disk at each write and sync in turn.
test "whatever fails, a batch is released whole or not at all, and a retry releases it once" {
  with_committee((chair, anna) => {
    ids = [propose(anna, from_stem("app")), propose(anna, from_stem("blogg"))]
    for id in ids { accept(anna, id) }
    (retrying, batch) = (chair.with_header("idempotency-key", "k"), batch_of(chair, ids))
    reply = simulate(() => retrying.post("/batches", batch))

    expect words_with("öpp").size == words_with("bloggi").size
    if reply.end is :status(201) { expect words_with("öpp") == [ids[0]] }
    expect retrying.post("/batches", batch).int_at("number") == 1
    expect words_with("öpp") + words_with("bloggi") == ids
  })
}
