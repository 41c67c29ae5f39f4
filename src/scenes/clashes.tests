// Finding the forms that a word shares with others, and holding it back for them.
import tasks
import server/scenarios
import ./saga { with_tolva }
import ./steps {
  accept, accept_clash, add_entry, entry_with, from_stem, import_entry, propose, redefine, release,
  revise, with_committee, words_with, words_with_errata,
}

with scenarios

test "a word that looks fresh clashes in an inflected form, whatever its case" {
  with_committee((chair, anna) => {
    name = add_entry(anna, "Tappi", "Tappa")
    _ = add_entry(anna, "táppi", "táppa")
    id = propose(anna, from_stem("tapp"))
    word = anna.get("/words/{id}")
    expect word.int_at("clashes.size") == 2
    expect word.json_at("clashes.0")
      == `{"form":"tappi","cells":["ÞGFET"],"other":"`
        + name
        + `","other_headword":"Tappi","other_cells":["NFET"],"source":"dictionary","is_accepted":false}`

    expect accept_clash(anna, id, "tappi", name).status() == 403
    expect accept_clash(chair, id, "tapps", name).text_at("error") == "no_such_clash"
    ruled = accept_clash(chair, id, "Tappi", name)
    expect ruled.json_at("clashes.0.is_accepted") == "true"
    expect ruled.json_at("clashes.1.is_accepted") == "false"
    expect ruled.text_at("clash_acceptances.0.accepted.by") == "chair"
    expect ruled.text_at("clash_acceptances.0.reason") == "It is rare."
  })
}

test "a word is warned of a clash with another, while that one is accepted" {
  with_committee((_, anna) => {
    (app, other) = (propose(anna, from_stem("app")), propose(anna, from_stem("apps")))
    expect anna.get("/words/{app}").int_at("clashes.size") == 0
    accept(anna, other)
    expect anna.get("/words/{app}").text_at("clashes.0.source") == "accepted"
    expect anna.get("/words/{other}").int_at("clashes.size") == 0
    expect revise(anna, other, from_stem("blogg")).status() == 200
    expect anna.get("/words/{app}").int_at("clashes.size") == 0
  })
}

test "a clash holds a word back, even if it appears after the acceptance" {
  with_committee((chair, anna) => {
    id = propose(anna, from_stem("tapp"))
    accept(anna, id)
    cork = add_entry(anna, "tappi", "tappa")
    for form in ["tappi", "tappa"] {
      expect release(chair, [id]).text_at("error") == "clash"
      expect accept_clash(chair, id, form, cork).status() == 200
    }

    expect release(chair, [id]).status() == 201
  })
}

test "entries that are added later unpublish nothing, but each holds back the word's next erratum" {
  with_tolva((chair, anna, tolva) => {
    body = entry_with("tölvu", [("A", "tölvu")], "other")
    entries = [import_entry(anna, body), import_entry(anna, body)]
    word = anna.get("/words/{tolva}")
    expect word.int_at("clashes.size") == 2
    for i, other in entries {
      expect word.text_at("clashes.{i}.form") == "tölvu"
      expect word.text_at("clashes.{i}.other") == other
      expect word.json_at("clashes.{i}.is_accepted") == "false"
    }

    expect word.text_at("status") == "published" and words_with_errata(anna).is_empty()
    expect words_with("tölvu") == [tolva]

    expect redefine(anna, tolva, "a computer").status() == 200
    accept(anna, tolva)
    refused = release(chair, [tolva])
    expect refused.status() == 409 and refused.text_at("error") == "clash"
  })
}

test "words in one batch clash with each other" {
  with_committee((chair, anna) => {
    (app, apps) = (propose(anna, from_stem("app")), propose(anna, from_stem("apps")))
    for id in [app, apps] { accept(anna, id) }
    for (id, other) in [(app, apps), (apps, app)] {
      expect release(chair, [app, apps]).text_at("error") == "clash"
      expect accept_clash(chair, id, "apps", other).status() == 200
    }

    expect release(chair, [app, apps]).status() == 201
  })
}

test "when clashing words are released at the same time, only one gets out" {
  with_committee((chair, anna) => {
    ids = [propose(anna, from_stem("app")), propose(anna, from_stem("apps"))]
    for id in ids { accept(anna, id) }
    statuses = simulate(only: [], () => tasks.map_index(2, i => release(chair, [ids[i]]).status()))
    expect statuses.has(201) and statuses.has(409)
  })
}
