// Proposing and editing new words.
import server/scenarios
import ./saga { with_tolva }
import ./steps {
  correct, drafted, from_stem, proposal, propose, redefine, revise, set_exception, u_umlaut,
  with_committee,
}

with scenarios

test "a proposed word gets every form, and follows corrections" {
  with_committee((_, anna) => {
    id = propose(anna, from_stem("app"))
    expect anna.get("/words/{id}").json_at("edition.table")
      == `{"NFET":["app"],"ÞGFET":["appi"],"EFET":["apps"],"NFFT":["öpp"],"EFFT":["appa"]}`

    correct(anna, "/vowel-changes/u", u_umlaut.replace("ö", "u"))
    expect drafted(anna, id, "NFFT") == `["upp"]`
    expect revise(anna, id, from_stem("blogg")).text_at("edition.headword") == "blogg"
    expect anna.get("/words").text_at("items.0.headword") == "blogg"

    expect anna.delete("/words/{id}").status() == 204
    expect anna.get("/words/{id}").status() == 404
  })
}

test "an edit to a word is refused if another edit or an exception has come since it was read" {
  with_committee((chair, anna) => {
    id = propose(anna, from_stem("app"))
    from_revision = `{"revision":1,` + proposal(from_stem("blogg"))[1..]
    expect redefine(chair, id, "a program").int_at("revision") == 2
    expect anna.put("/words/{id}", from_revision).text_at("error") == "out_of_date"
    expect set_exception(chair, id, "EFET", ["appar"]).int_at("revision") == 3
    expect anna.put("/words/{id}", from_revision.replace("1", "2")).text_at("error")
      == "out_of_date"
    expect anna.put("/words/{id}", from_revision.replace("1", "3")).status() == 200
  })
}

test "a meaning can't be only white space or control characters" {
  with_committee((_, anna) => {
    word = anna.post("/words", proposal(from_stem("tapp"), " a tap "))
    expect word.text_at("meaning") == " a tap " and word.text_at("edition.meaning") == " a tap "
    id = word.text_at("id")
    for blank in [" ", "\t\u{7}", "\u{a0}\u{9f}\u{3000}", ""] {
      for refused in [
        anna.post("/words", proposal(from_stem("app"), blank)),
        redefine(anna, id, blank),
      ] {
        expect refused.status() == 400
      }
    }

    expect anna.get("/words/{id}").int_at("revision") == 1
    expect anna.get("/words").int_at("items.size") == 1
  })
}

test "a word is refused if it can't be inflected" {
  with_committee((_, anna) => {
    expect anna.post("/words", proposal(from_stem("app", "weak"))).text_at("error")
      == "unknown_source"
    expect anna.post("/words", proposal(from_stem("a".repeat(100)))).text_at("error") == "too_large"
    expect anna.get("/words").int_at("items.size") == 0
  })
}

test "a page has 50 words unless a limit is given" {
  with_tolva((_, anna, _) => {
    for _ in 0..50 { _ = propose(anna, from_stem("þot", "saga")) }
    first = anna.get("/words")
    second = anna.get("/words?from={first.text_at("next")}")
    expect first.int_at("items.size") == 50
    expect second.int_at("items.size") == 1 and second.json_at("next") == "null"
  })
}
