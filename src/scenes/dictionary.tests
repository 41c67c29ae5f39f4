// The dictionary of existing words.
import server/scenarios { anonymous }
import ../main { with_server }
import ./steps {
  add_entry, compound, entry, from_stem, log_in, propose, publish, with_committee,
  words_with_errata,
}

with scenarios

test "the committee adds existing words to its dictionary" {
  with_server(() => {
    chair = log_in("chair")
    body = `{"entries":[{"headword":"öl","class":"neuter","table":{"NFET":["öl"],"EFET":["öls"]}}]}`
    expect chair.post("/dictionary", body).int_at("ids.size") == 1
    expect anonymous().post("/dictionary", body).status() == 401
    expect chair.post("/dictionary", body.replace("öls", "öl s")).status() == 400
    refused = chair.post("/dictionary", body.replace(`:"öl"`, `:"bjór"`))
    expect refused.status() == 400 and refused.text_at("field") == "entries[0].headword"
  })
}

test "the chair's correction to the dictionary reaches compounds and clashes" {
  with_committee((chair, anna) => {
    (phone, cork) = (add_entry(anna, "sími", "símar"), add_entry(anna, "tappi", "tappa"))
    (id, tapp) = (publish(chair, compound("snjall", phone)), propose(anna, from_stem("tapp")))
    expect anna.put("/dictionary/{phone}", entry("sími", "síma")).status() == 403
    expect chair.put("/dictionary/{phone}", entry("sími", "síma")).status() == 200
    expect words_with_errata(anna) == [id]
    expect anna.get("/dictionary?form=S%C3%ADma").text_at("items.0.headword") == "sími"
    expect anna.get("/dictionary?form=s%C3%ADmar").int_at("items.size") == 0

    expect chair.delete("/dictionary/{phone}").text_at("error") == "in_use"
    expect anna.delete("/dictionary/{cork}").status() == 403
    expect chair.delete("/dictionary/{cork}").status() == 204
    expect anna.get("/dictionary/{cork}").status() == 404
    expect anna.get("/dictionary").int_at("items.size") == 1
    expect anna.get("/words/{tapp}").int_at("clashes.size") == 0
  })
}
