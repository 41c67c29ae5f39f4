// The committee's acceptance of a word, and the changes that void it.
import json
import server/scenarios { anonymous, TestClient }
import ./steps {
  accept, accept_clash, add_entry, batch_of, compound, correct, fingerprint, from_stem, neuter,
  propose, publish, redefine, release, status_of, u_umlaut, with_committee, words_with_errata,
}

with scenarios

test "an acceptance covers only the edition that was seen" {
  with_committee((_, anna) => {
    (app, blogg) = (propose(anna, from_stem("app")), propose(anna, from_stem("blogg")))
    seen = json.object().put("fingerprint", fingerprint(anna, app)).finish()
    for id in [app, blogg] { accept(anna, id) }
    expect anna.get("/words/{app}").text_at("accepted.by") == "anna"

    correct(anna, "/vowel-changes/u", u_umlaut.replace("ö", "u"))
    expect status_of(anna, app) == "proposed"
    expect anna.put("/words/{app}/acceptance", seen).text_at("error") == "out_of_date"
    accepted = anna.get("/words?status=accepted")
    expect accepted.int_at("items.size") == 1 and accepted.text_at("items.0.id") == blogg

    expect anna.delete("/words/{blogg}/acceptance").status() == 204
    expect status_of(anna, blogg) == "proposed"
  })
}

test "the first record of an acceptance is kept, and a withdrawn word leaves none" {
  with_committee((chair, anna) => {
    (id, cork) = (propose(anna, from_stem("tapp")), add_entry(anna, "tappi", "tappa"))
    for member in [anna, chair] { accept(member, id) }
    expect anna.get("/words/{id}").text_at("accepted.by") == "anna"

    expect accept_clash(chair, id, "tappi", cork).status() == 200
    again = accept_clash(chair, id, "tappi", cork, "It is old.")
    expect again.text_at("clash_acceptances.0.reason") == "It is rare."

    expect anna.delete("/words/{id}").status() == 204
    expect anna.delete("/words/{id}/acceptance").status() == 404
  })
}

// Returns the ids of a published word, and of one that's only accepted.
fn published_and_accepted(chair: TestClient) -> (Text, Text) {
  (app, blogg) = (publish(chair, from_stem("app")), propose(chair, from_stem("blogg")))
  accept(chair, blogg)
  (app, blogg)
}

// `neuter` with two of its lines swapped, which leaves every cell's forms as they were.
fn reordered(first: Str, second: Str) -> Text {
  neuter.replace(first, "?").replace(second, first).replace("?", second)
}

// The pattern with other names for NFET and NFFT, so that its order decides the headword.
fn without_nominatives(body: Str) -> Text { body.replace(`"NF`, `"nf-`) }

type EditionField = meaning | class | headword

test "a change to just the meaning, class or headword voids an acceptance and drafts an erratum" {
  field = each(EditionField.all)
  with_committee((chair, anna) => {
    if field is :headword {
      correct(anna, "/patterns/neuter", without_nominatives(neuter))
    }

    (app, blogg) = published_and_accepted(chair)
    (seen, was) = (batch_of(chair, [blogg]), anonymous().get("/published/{app}").json_at("edition"))
    now = match field {
      :meaning => {
        for id in [app, blogg] { expect redefine(anna, id, "a program").status() == 200 }
        "a program"
      }
      :class => {
        correct(anna, "/patterns/neuter", neuter.replace("neuter", "feminine"))
        "feminine"
      }
      :headword => {
        swapped = reordered(`"NFET","ending":""`, `"EFET","ending":"s"`)
        correct(anna, "/patterns/neuter", without_nominatives(swapped))
        "apps"
      }
    }

    expect status_of(anna, blogg) == "proposed"
    expect chair.post("/batches", seen).text_at("error") == "out_of_date"
    expect release(chair, [blogg]).text_at("error") == "not_accepted"

    expect words_with_errata(anna) == [app] and status_of(anna, app) == "erratum_drafted"
    errata = anna.get("/errata")
    expect errata.text_at("items.0.corrected.{field}") == now
    expect errata.json_at("items.0.changes") == "[]"
    expect anonymous().get("/published/{app}").json_at("edition") == was

    accept(anna, app)
    expect release(chair, [app]).status() == 201
    expect anonymous().get("/published/{app}").text_at("edition.{field}") == now
    expect anonymous().get("/batches/2/words").json_at("items.0.replaces") == was
  })
}

test "reordering a pattern's cells voids no acceptance and drafts no erratum" {
  with_committee((chair, anna) => {
    (app, blogg) = published_and_accepted(chair)
    _ = publish(chair, compound("smá", app))
    (seen, was) = (batch_of(chair, [blogg]), anna.get("/words/{app}").json_at("edition.table"))
    correct(anna, "/patterns/neuter", reordered(`"NFET","ending":""`, `"EFET","ending":"s"`))
    expect anna.get("/words/{app}").json_at("edition.table") != was

    expect words_with_errata(anna).is_empty()
    expect status_of(anna, app) == "published" and status_of(anna, blogg) == "accepted"
    expect chair.post("/batches", seen).status() == 201
    expect anonymous().get("/published/{blogg}").json_at("edition.table")
      == anna.get("/words/{blogg}").json_at("edition.table")
  })
}
