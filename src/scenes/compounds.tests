// The forms that a compound inherits. What readers are told of its parts is in parts.tests.
import server/scenarios
import ./steps {
  add_entry, compound, compound_of_form, correct, drafted, entry_with, from_stem, import_entry,
  neuter, proposal, propose, revise, set_exception, with_committee,
}

with scenarios

test "a compound inherits from both of its parts, through other compounds" {
  with_committee((_, anna) => {
    (app, blogg) = (propose(anna, from_stem("app")), propose(anna, from_stem("blogg")))
    inner = propose(anna, compound_of_form(blogg, "EFET", app))
    outer = propose(anna, compound("ör", inner))
    expect drafted(anna, outer, "NFFT") == `["örbloggsöpp"]`

    expect set_exception(anna, app, "NFFT", ["app"]).status() == 200
    expect set_exception(anna, outer, "EFFT", ["örbloggappa"]).status() == 200
    correct(anna, "/patterns/neuter", neuter.replace(`"s"`, `"ar"`))
    expect drafted(anna, outer, "NFFT") == `["örbloggarapp"]`
    expect drafted(anna, outer, "EFFT") == `["örbloggappa"]`
    expect anna.delete("/words/{blogg}").text_at("error") == "in_use"

    expect set_exception(anna, blogg, "EFET", []).status() == 200
    expect anna.get("/words/{outer}").text_at("problem") == "no_first_part"
  })
}

test "a compound takes its class and forms from a dictionary entry" {
  with_committee((_, anna) => {
    id = propose(anna, compound("snjall", add_entry(anna, "sími", "síma")))
    expect anna.get("/words/{id}").text_at("edition.class") == "masculine"
    expect drafted(anna, id, "EFET") == `["snjallsíma"]`
    expect anna.post("/words", proposal(compound("snjall", "none"))).status() == 400
  })
}

test "a head loses its capital, except after a hyphen or before another capital" {
  with_committee((_, anna) => {
    iceland = add_entry(anna, "Ísland", "Íslands")
    acid = import_entry(anna, entry_with("DNA", [("NFET", "DNA")], "neuter"))
    south = propose(anna, compound("Suður", iceland))
    for (id, table) in [
      (south, `{"NFET":["Suðurísland"],"EFET":["Suðuríslands"]}`),
      (
        propose(anna, compound("Suður-", iceland)),
        `{"NFET":["Suður-Ísland"],"EFET":["Suður-Íslands"]}`,
      ),
      (propose(anna, compound("ör", acid)), `{"NFET":["örDNA"]}`),
    ] {
      expect anna.get("/words/{id}").json_at("edition.table") == table
    }

    expect set_exception(anna, south, "EFET", ["SuðurÍslands"]).status() == 200
    expect drafted(anna, south, "EFET") == `["SuðurÍslands"]`
    expect drafted(anna, propose(anna, compound("Ný", south)), "EFET") == `["NýsuðurÍslands"]`
  })
}

test "a compound can't contain itself, or more than 32 words" {
  with_committee((_, anna) => {
    app = propose(anna, from_stem("app"))
    var last = copy app
    for _ in 0..32 { last = propose(anna, compound("a", last)) }
    expect anna.post("/words", proposal(compound("a", last))).text_at("error") == "too_many_parts"
    for head in [app, last] {
      expect revise(anna, app, compound("a", head)).text_at("error") == "too_many_parts"
    }
  })
}
