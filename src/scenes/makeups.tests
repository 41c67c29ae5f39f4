// What a word is made of counts as its meaning does, in acceptances, fingerprints and errata.
import tasks
import server/scenarios
import ./saga {
  expect_parts_as_in_batch_1, publish_namesake, saga_edit, with_compounds, with_tolva,
}
import ./steps {
  accept, accept_and_release, accept_clash, add_nominative, adopt, batch_for, batch_of, compound,
  compound_of_form, expect_parts, fingerprint, from_stem, listed_by, look_up, part, proposal,
  propose, propose_correction, publish, release, release_correction, revise, rulings, status_of,
  with_committee, words_with_errata,
}

with scenarios

test "an acceptance and a fingerprint are for the parts that the word had then" {
  with_tolva((chair, anna, tolva) => {
    id = propose(anna, compound("spjald", tolva))
    accept(anna, id)
    (seen, batch) = (fingerprint(chair, id), batch_of(chair, [id]))
    odd_head = propose(anna, from_stem("dtölv", "saga"))
    expect revise(anna, id, compound("spjal", odd_head)).text_at("status") == "proposed"
    expect fingerprint(chair, id) != seen
    expect chair.post("/batches", batch).text_at("error") == "out_of_date"
    expect release(chair, [id]).text_at("error") == "not_accepted"

    expect revise(anna, id, compound("spjald", tolva)).text_at("status") == "accepted"
    expect fingerprint(chair, id) == seen and chair.post("/batches", batch).status() == 201
    expect_parts(id, [part("spjald"), part("tölva", id: tolva)])
  })
}

test "a change to nothing but the parts drafts an erratum for that word alone, until it's undone" {
  with_compounds((chair, anna, ids) => {
    second = publish_namesake(chair, ids.tolva)
    expect revise(anna, ids.spjaldtolva, compound("spjald", second)).status() == 200
    expect words_with_errata(anna) == [ids.spjaldtolva]
    expect_parts_as_in_batch_1(ids)

    expect revise(anna, ids.spjaldtolva, compound("spjald", ids.tolva)).status() == 200
    expect words_with_errata(anna).is_empty()
  })
}

test "a wrong head is mended by an erratum that changes no form, and needs no new ruling" {
  with_tolva((chair, anna, tolva) => {
    second = publish_namesake(chair, tolva)
    (existing, id) = (add_nominative(anna, "fartölva"), propose(anna, compound("far", second)))
    expect accept_clash(chair, id, "fartölva", existing).status() == 200
    accept_and_release(chair, [id])

    expect revise(anna, id, compound("far", tolva)).text_at("status") == "erratum_drafted"
    expect words_with_errata(anna) == [id]
      and anna.get("/errata").json_at("items.0.changes") == "[]"
    expect rulings(anna, id) == [("It is rare.", true)]
    expect_parts(id, [part("far"), part("tölva", id: second)])

    accept_and_release(chair, [id])
    expect status_of(anna, id) == "published"
    expect_parts(id, [part("far"), part("tölva", id: tolva)])
    expect look_up("fartölvu").json_at("replaced") == "[]"
  })
}

test "a change of parts isn't adopted, and holds back the whole correction" {
  with_tolva((chair, anna, tolva) => {
    id = publish(chair, compound("spjald", tolva))
    rebuilt = compound_of_form(add_nominative(anna, "spjald"), "NFET", tolva)
    expect revise(anna, id, rebuilt).status() == 200
    expect propose_correction(anna, saga_edit("a")).status() == 201
    expect listed_by(anna, 1) == [(tolva, "erratum_accepted"), (id, "erratum_drafted")]
    expect adopt(anna, 1).status() == 200
    refused = release_correction(chair, 1)
    expect refused.status() == 409 and refused.text_at("word") == id

    accept(anna, id)
    expect release_correction(chair, 1).status() == 201
    expect_parts(id, [part("spjald", "NFET"), part("tölva", id: tolva)])
  })
}

test "a correction's fingerprint covers the parts of its words, before and after its adoption" {
  with_tolva((chair, anna, tolva) => {
    id = publish(chair, compound("spjald", tolva))
    rebuilt = compound_of_form(add_nominative(anna, "spjald"), "NFET", tolva)
    seen = propose_correction(anna, saga_edit("a")).text_at("fingerprint")
    expect revise(anna, id, rebuilt).status() == 200
    accept(anna, id)
    expect adopt(anna, 1, seen).text_at("error") == "out_of_date"
    expect adopt(anna, 1).status() == 200 and status_of(anna, id) == "erratum_accepted"

    batch = batch_for(chair, 1)
    expect revise(anna, id, compound("spjald", tolva)).text_at("status") == "erratum_drafted"
    accept(anna, id)
    expect chair.post("/batches", batch).text_at("error") == "out_of_date"
  })
}

test "a change of parts that comes during a release never goes out with it" {
  with_tolva((chair, anna, tolva) => {
    id = propose(anna, compound("spjald", tolva))
    accept(anna, id)
    (batch, odd_head) = (batch_of(chair, [id]), propose(anna, from_stem("dtölv", "saga")))
    rebuilt = `{"revision":1,` + proposal(compound("spjal", odd_head))[1..]
    statuses = simulate(only: [], () => tasks.map_index(2, i => {
      (if i == 0 {
        anna.put("/words/{id}", rebuilt)
      } else {
        chair.post("/batches", batch)
      }).status()
    }))

    expect statuses[0] == 200
    expect (statuses[1], status_of(anna, id)[..]) is (201, "erratum_drafted") | (409, "proposed")
    if statuses[1] == 201 { expect_parts(id, [part("spjald"), part("tölva", id: tolva)]) }
  })
}

test "a rebuild that comes during a release either stops it or waits for the next" {
  with_committee((chair, anna) => {
    app = publish(chair, from_stem("app"))
    id = propose(anna, compound("smá", app))
    accept(anna, id)
    batch = batch_of(chair, [id])
    rebuilt = `{"revision":1,` + proposal(compound("ör", app))[1..]
    statuses = simulate(only: [], () => tasks.map_index(2, i => {
      (if i == 0 {
        chair.post("/batches", batch)
      } else {
        anna.put("/words/{id}", rebuilt)
      }).status()
    }))

    expect statuses[1] == 200 and statuses[0] is 201 | 409
    if statuses[0] == 201 { expect_parts(id, [part("smá"), part("app", id: app)]) }
    accept_and_release(chair, [id])
    expect_parts(id, [part("ör"), part("app", id: app)])
  })
}
