// The chair's rulings on clashes, and when they lapse.
import json
import tasks
import server/scenarios { anonymous, kill, start, TestClient }
import ./saga { propose_namesake, rule_on_namesake, with_tolva }
import ./steps {
  accept, accept_clash, batch_of, correct, entry, entry_with, fingerprint, from_stem, import_entry,
  look_up, pattern, proposal, redefine, release, revise, rulings, with_committee,
}

with scenarios

fn barn(more: [(Str, Str)]) -> Text {
  endings: List<(Str, Str)> = [("NFET", ""), ("ÞGFET", "i")]
  pattern("neuter", endings + more)
}

// Has the chair accept that the dative of "tapp" is the dictionary's "tappi". Returns their ids.
fn ruled_word(chair: TestClient) -> (Text, Text) {
  cork = import_entry(chair, entry_with("tappi", [("NFET", "tappi"), ("NFFT", "tappar")]))
  expect chair.put("/patterns/barn", barn([])).status() == 201
  id = chair.post("/words", proposal(from_stem("tapp", "barn"), "a tap on a screen")).text_at("id")
  expect accept_clash(chair, id, "tappi", cork, "Only the dative.").status() == 200
  (id, cork)
}

test "a word that's rewritten needs a new ruling, and both stay on record" {
  with_committee((chair, anna) => {
    (id, cork) = ruled_word(chair)
    hani = pattern("masculine", [("NFET", "i"), ("ÞGFET", "a")])
    expect anna.put("/patterns/hani", hani).status() == 201
    rewritten = revise(anna, id, from_stem("tapp", "hani"), "a password")
    expect rewritten.json_at("clashes.0.is_accepted") == "false"
    accept(anna, id)
    refused = release(chair, [id])
    expect refused.status() == 409 and refused.text_at("error") == "clash"

    records = accept_clash(chair, id, "tappi", cork, "Context tells them apart.")
      .json_at("clash_acceptances")
    expect rulings(anna, id) == [("Only the dative.", false), ("Context tells them apart.", true)]
    expect release(chair, [id]).status() == 201

    kill()
    start([])
    expect anna.get("/words/{id}").json_at("clash_acceptances") == records
  })
}

test "a ruling that carries a fingerprint is refused if the word has changed since" {
  with_committee((chair, anna) => {
    (id, cork) = ruled_word(chair)
    seen = fingerprint(chair, id)
    expect redefine(anna, id, "a password").status() == 200
    refused = accept_clash(chair, id, "tappi", cork, seen: seen)
    expect refused.status() == 409 and refused.text_at("error") == "out_of_date"
    expect rulings(anna, id) == [("Only the dative.", false)]

    expect accept_clash(chair, id, "tappi", cork, seen: fingerprint(chair, id)).status() == 200
    expect rulings(anna, id) == [("Only the dative.", false), ("It is rare.", true)]
  })
}

test "a ruling lapses while a correction puts its form in another cell" {
  with_committee((chair, anna) => {
    (id, cork) = ruled_word(chair)
    correct(anna, "/patterns/barn", barn([("EFET", "s")]))
    expect rulings(anna, id) == [("Only the dative.", true)]
    correct(anna, "/patterns/barn", barn([("EFET", "s"), ("EFFT", "i")]))
    expect rulings(anna, id) == [("Only the dative.", false)]
    correct(anna, "/patterns/barn", barn([("EFET", "s")]))
    expect rulings(anna, id) == [("Only the dative.", true)]

    expect accept_clash(chair, id, "tappi", cork, "It is old.").status() == 200
    expect rulings(anna, id) == [("Only the dative.", true)]
  })
}

test "a ruling outlasts a new order of its cells, and any change to the other word" {
  with_committee((chair, anna) => {
    (id, cork) = ruled_word(chair)
    correct(anna, "/patterns/barn", barn([("EFET", "i"), ("EFFT", "i")]))
    expect accept_clash(chair, id, "tappi", cork, "It is old.").status() == 200
    correct(anna, "/patterns/barn", barn([("EFFT", "i"), ("EFET", "i")]))
    expect chair.put("/dictionary/{cork}", entry("Tappur", "Tappi")).status() == 200
    expect rulings(anna, id) == [("Only the dative.", false), ("It is old.", true)]
    accept(anna, id)
    expect release(chair, [id]).status() == 201
  })
}

test "a lapsed ruling is renewed once, however many renew it at the same time" {
  with_committee((chair, anna) => {
    (id, cork) = ruled_word(chair)
    expect redefine(anna, id, "a touch").status() == 200
    statuses = simulate(only: [], () => {
      tasks.map_index(2, _ => accept_clash(chair, id, "tappi", cork).status())
    })

    expect statuses == [200, 200]
    expect rulings(anna, id) == [("Only the dative.", false), ("It is rare.", true)]
  })
}

test "a lapsed ruling holds back an erratum, and unpublishes nothing" {
  with_committee((chair, anna) => {
    (id, cork) = ruled_word(chair)
    accept(anna, id)
    expect release(chair, [id]).status() == 201
    expect redefine(anna, id, "a touch").status() == 200
    accept(anna, id)
    refused = release(chair, [id])
    expect refused.status() == 409 and refused.text_at("error") == "clash"
    expect look_up("tappi").text_at("words.0.edition.meaning") == "a tap on a screen"

    expect accept_clash(chair, id, "tappi", cork).status() == 200
    expect release(chair, [id]).status() == 201
  })
}

test "a withdrawn word's rulings don't pass to a new word that's just like it" {
  with_tolva((chair, anna, tolva) => {
    second = rule_on_namesake(chair, tolva)
    expect anna.delete("/words/{second}").status() == 204
    expect chair.get("/words/{second}").status() == 404

    third = propose_namesake(anna)
    accept(anna, third)
    expect anna.get("/words/{third}").json_at("clash_acceptances") == "[]"
    refused = release(chair, [third])
    expect refused.status() == 409 and refused.text_at("error") == "clash"
  })
}

test "a batch's title and a ruling's reason can't be blank" {
  with_committee((chair, anna) => {
    (id, cork) = ruled_word(chair)
    accept(anna, id)
    batch = batch_of(chair, [id])
    for blank in [" ", "\t\u{7}", "\u{a0}\u{9f}\u{3000}", ""] {
      expect chair.post("/batches", batch.replace(`"Spring"`, json.quote(blank))).status() == 400
      expect accept_clash(chair, id, "tappi", cork, blank).status() == 400
    }

    expect chair.post("/batches", batch.replace("Spring", " Spring ")).status() == 201
    expect anonymous().get("/batches/1").text_at("title") == " Spring "
  })
}
