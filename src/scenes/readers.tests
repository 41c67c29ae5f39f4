// Lookups, and the lists that anyone may read.
import server/scenarios { anonymous }
import ./saga { with_tolva }
import ./steps {
  accept, accept_clash, add_entry, correct, from_stem, look_up, propose, publish, release,
  with_committee, words_with,
}

with scenarios

test "a reader finds every published word that has a form, and nothing unpublished" {
  with_committee((chair, anna) => {
    app = publish(chair, from_stem("app"))
    (other, draft) = (propose(anna, from_stem("öpp")), propose(anna, from_stem("öpp")))
    for id in [other, draft] { accept(anna, id) }
    expect words_with("öpp") == [app]
    expect anonymous().get("/published/{other}").status() == 404

    expect accept_clash(chair, other, "öpp", app).status() == 200
    expect release(chair, [other]).status() == 201
    _ = add_entry(anna, "öpp", "öpps")
    for spelling in ["öpp", "ÖPP", "o\u{308}pp"] { expect words_with(spelling) == [app, other] }
    for spelling in ["opp", "öp", "öp p", "þ".repeat(680)] {
      expect words_with(spelling).is_empty()
    }

    expect anonymous().get("/forms/{"%C3%BE".repeat(4_000)}").status() == 414
    expect look_up("öpp").json_at("words.1.cells") == `["NFET","NFFT"]`
  })
}

test "a reader is told which words lost a form, until they get it back" {
  with_committee((chair, anna) => {
    (app, other) = (publish(chair, from_stem("app")), propose(anna, from_stem("öpp")))
    rule = `{"rules":[{"from":["a"],"to":["?"]}]}`
    for (vowel, removed_by) in [("u", 2), ("e", 2), ("ö", 0), ("i", 5)] {
      correct(anna, "/vowel-changes/u", rule.replace("?", vowel))
      accept(anna, app)
      expect release(chair, [app]).status() == 201
      found = look_up("ÖPP")
      if vowel == "ö" {
        expect words_with("öpp") == [app] and found.json_at("replaced") == "[]"
        continue
      }

      expect found.json_at("words") == "[]" and found.int_at("replaced.size") == 1
      expect found.text_at("replaced.0.id") == app
      expect found.int_at("replaced.0.batch") == removed_by
      expect found.json_at("replaced.0.cells") == `["NFFT"]`
      expect found.text_at("replaced.0.edition.table.NFFT.0") == "{vowel}pp"
    }

    // A replaced form is free for another word.
    accept(anna, other)
    expect release(chair, [other]).status() == 201
    expect words_with("öpp") == [other]
    expect look_up("öpp").text_at("replaced.0.id") == app
  })
}

test "a reader pages through the batches and the published words" {
  with_committee((chair, _) => {
    (app, blogg) = (publish(chair, from_stem("app")), publish(chair, from_stem("blogg")))
    reader = anonymous()
    first = reader.get("/published?limit=1")
    second = reader.get("/published?limit=1&from={first.text_at("next")}")
    expect first.text_at("items.0.id") == app and second.text_at("items.0.id") == blogg
    expect second.json_at("next") == "null"
    expect reader.get("/published/{app}").text_at("edition.table.NFFT.0") == "öpp"
    expect reader.get("/batches").int_at("items.0.number") == 2
    expect reader.get("/batches/1").int_at("size") == 1
    expect reader.get("/batches/2/words").text_at("items.0.id") == blogg
    expect reader.get("/batches/3/words").status() == 404
  })
}

test "a reader may ask for 1 to 200 words on a page" {
  with_tolva((_, _, _) => {
    for (limit, status) in [(0, 400), (1, 200), (200, 200), (201, 400)] {
      expect anonymous().get("/published?limit={limit}").status() == status
    }
  })
}
