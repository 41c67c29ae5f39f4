// The errata that an edit drafts, and turning them down.
import server/scenarios { anonymous }
import ./saga { with_tolva }
import ./steps {
  accept, add_entry, compound, compound_of_form, correct, from_stem, neuter, pattern, propose,
  publish, release, set_exception, status_of, u_umlaut, with_committee, words_with,
  words_with_errata,
}

with scenarios

test "a correction drafts errata for the words and compounds that inherit it" {
  with_committee((chair, anna) => {
    app = publish(chair, from_stem("app"))
    phone = add_entry(anna, "sími", "síma")
    by_head = publish(chair, compound("smá", app))
    by_first = publish(chair, compound_of_form(app, "EFET", phone))
    _ = publish(chair, compound_of_form(app, "EFFT", phone))
    blogg = propose(anna, from_stem("blogg"))
    expect set_exception(anna, blogg, "EFET", ["bloggs"]).status() == 200
    accept(anna, blogg)
    expect release(chair, [blogg]).status() == 201
    expect words_with_errata(anna).is_empty()

    correct(anna, "/patterns/neuter", neuter.replace(`"s"`, `"ar"`))
    expect words_with_errata(anna) == [app, by_head, by_first]
    expect anna.get("/errata").json_at("items.1.changes")
      == `[{"cell":"EFET","was":["smáapps"],"now":["smáappar"]}]`
    expect words_with("smáapps") == [by_head] and words_with("smáappar").is_empty()
    expect release(chair, [app]).text_at("error") == "not_accepted"

    for id in [app, by_head, by_first] { accept(anna, id) }
    expect status_of(anna, app) == "erratum_accepted"
    number = release(chair, [app, by_head, by_first]).int_at("number")
    expect words_with_errata(anna).is_empty()
    expect words_with("smáapps").is_empty() and words_with("smáappar") == [by_head]
    expect words_with("apparsími") == [by_first]
    expect anonymous().get("/batches/{number}/words").text_at("items.0.changes.0.was.0") == "apps"
  })
}

test "a new cell drafts an erratum even for a word that lacks that form" {
  with_tolva((_, anna, tolva) => {
    plural = pattern("feminine", [("NFET", "a"), ("ÞFET", "u"), ("EFFT", "na"), ("NFFT", "ur")])
    correct(anna, "/patterns/saga", plural)
    expect set_exception(anna, tolva, "NFFT", []).text_at("status") == "erratum_drafted"
    expect words_with_errata(anna) == [tolva]
    expect anna.get("/errata").json_at("items.0.changes") == `[{"cell":"NFFT","now":[]}]`
  })
}

test "a correction that breaks a published compound is listed, and readers keep the word" {
  with_committee((chair, anna) => {
    app = propose(anna, from_stem("app"))
    id = publish(chair, compound_of_form(app, "EFET", add_entry(anna, "sími", "síma")))
    correct(anna, "/patterns/neuter", neuter.replace("EFET", "ÞFET"))
    expect anna.get("/errata").text_at("items.0.problem") == "no_first_part"
    expect words_with("appssími") == [id]
  })
}

test "an erratum is held back by a clash, and goes when its correction is undone" {
  with_committee((chair, anna) => {
    app = publish(chair, from_stem("app"))
    _ = add_entry(anna, "upp", "upps")
    correct(anna, "/vowel-changes/u", u_umlaut.replace("ö", "u"))
    accept(anna, app)
    expect release(chair, [app]).text_at("error") == "clash"
    correct(anna, "/vowel-changes/u", u_umlaut)
    expect words_with_errata(anna).is_empty() and status_of(anna, app) == "published"
  })
}

test "an exception turns down an erratum that would drop a published cell" {
  with_committee((chair, anna) => {
    (app, blogg) = (publish(chair, from_stem("app")), publish(chair, from_stem("blogg")))
    draft = propose(anna, from_stem("tíst"))
    correct(anna, "/patterns/neuter", neuter.replace(`{"cell":"EFET","ending":"s"},`, ""))
    expect words_with_errata(anna) == [app, blogg]

    expect set_exception(anna, app, "EFET", ["apps"]).status() == 200
    expect words_with_errata(anna) == [blogg]
    expect set_exception(anna, blogg, "efet", ["bloggs"]).text_at("error") == "unknown_cell"
    expect set_exception(anna, draft, "EFET", ["tísts"]).text_at("error") == "unknown_cell"
  })
}

test "an exception turns down an erratum that would make a published form too long" {
  with_committee((chair, anna) => {
    stem = "þ".repeat(99)
    id = publish(chair, from_stem(stem))
    correct(anna, "/patterns/neuter", neuter.replace(`"s"`, `"sins"`))
    expect set_exception(anna, id, "NFET", [stem]).text_at("error") == "too_large"
    expect set_exception(anna, id, "EFET", [stem + "s"]).status() == 200
    expect words_with_errata(anna).is_empty()
  })
}

test "pages of errata skip the unchanged words, and miss no changed one" {
  with_committee((chair, anna) => {
    ids = ["app", "blogg", "tíst", "spjall", "net", "gagn"].map(
      stem => publish(chair, from_stem(stem))
    )
    correct(anna, "/vowel-changes/u", u_umlaut.replace("ö", "u"))
    var from = ""
    for id in [ids[0], ids[3], ids[5]] {
      page = anna.get("/errata?limit=1&from={from}")
      expect page.int_at("items.size") == 1 and page.text_at("items.0.id") == id
      if id == ids[5] { expect page.json_at("next") == "null" } else { from = page.text_at("next") }
    }
  })
}
