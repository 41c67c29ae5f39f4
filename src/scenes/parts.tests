// The parts that readers get with a compound, and the text that each may show.
import json
import server/scenarios { anonymous, kill, start }
import ./saga { expect_parts_as_in_batch_1, publish_namesake, saga, with_compounds, with_tolva }
import ./steps {
  accept, accept_and_release, add_nominative, compound, compound_of_form, correct, expect_parts,
  from_stem, grammar_edit, look_up, part, pattern, propose, propose_and_adopt, publish, redefine,
  release_correction, revise, set_exception, status_of, with_committee, words_with,
  words_with_errata,
}

with scenarios

test "a reader sees a compound's first part and head, on three routes and after a restart" {
  with_compounds((_, anna, ids) => {
    expect_parts_as_in_batch_1(ids)
    expect words_with("SPJALDTÖLVU") == [ids.spjaldtolva]
    expect look_up("SPJALDTÖLVU").json_at("words.0.parts")
      == `[{"text":"spjald"},{"text":"tölva","id":"` + ids.tolva + `"}]`
    expect words_with("spjald").is_empty() and words_with("tölva") == [ids.tolva]

    kill()
    start([])
    expect_parts_as_in_batch_1(ids)
    expect words_with_errata(anna).is_empty()
    expect not anonymous().get("/batches/1/words").contains("parts")
    expect not anna.get("/words/{ids.spjaldtolva}").contains("parts")
  })
}

test "a part leads to the word that it's built from, and not to one that's spelled the same" {
  with_compounds((chair, _, ids) => {
    second = publish_namesake(chair, ids.tolva)
    expect_parts(publish(chair, compound("far", second)), [part("far"), part("tölva", id: second)])
    expect_parts_as_in_batch_1(ids)
  })
}

test "a part has no id until it's published" {
  with_compounds((chair, anna, _) => {
    (thota, veira) =
      (propose(anna, from_stem("þot", "saga")), propose(anna, from_stem("veir", "saga")))
    id = publish(chair, compound_of_form(thota, "ÞFET", veira))
    accept(anna, veira)
    expect_parts(id, [part("þotu", "ÞFET"), part("veira")])
    accept_and_release(chair, [veira])
    expect_parts(id, [part("þotu", "ÞFET"), part("veira", id: veira)])
    accept_and_release(chair, [thota])
    expect_parts(id, [part("þotu", "ÞFET", thota), part("veira", id: veira)])
  })
}

test "a first part is the first variant of an exception" {
  with_compounds((chair, anna, ids) => {
    thota = propose(anna, from_stem("þot", "saga"))
    expect set_exception(anna, thota, "ÞFET", ["þotu", "þoti"]).status() == 200
    accept_and_release(chair, [thota])
    id = publish(chair, compound_of_form(thota, "ÞFET", ids.postur))
    expect words_with("þotupóstur") == [id]
    expect_parts(id, [part("þotu", "ÞFET", thota), part("póstur")])
  })
}

test "a correction reaches a compound's parts when it's released" {
  with_compounds((chair, anna, ids) => {
    fields = grammar_edit("pattern", "saga", saga("na").replace(`"u"`, `"i"`))
    propose_and_adopt(anna, fields)
    expect_parts_as_in_batch_1(ids)

    expect release_correction(chair, 1).status() == 201
    expect words_with("tölvipóstur") == [ids.tolvupostur]
    expect_parts(ids.tolvupostur, [part("tölvi", "ÞFET", ids.tolva), part("póstur")])
    lost = look_up("tölvupóstur")
    expect lost.text_at("replaced.0.id") == ids.tolvupostur and not lost.contains("parts")
  })
}

test "a new build reaches a compound's parts when its erratum is released" {
  with_compounds((chair, anna, ids) => {
    expect revise(anna, ids.islandstolva, compound("lands", ids.tolva)).status() == 200
    expect revise(anna, ids.nyisland, from_stem("nýland")).status() == 200
    accept(anna, ids.islandstolva)
    expect_parts_as_in_batch_1(ids)

    accept_and_release(chair, [ids.islandstolva, ids.nyisland])
    expect words_with("landstölva") == [ids.islandstolva]
    expect_parts(ids.islandstolva, [part("lands"), part("tölva", id: ids.tolva)])
    expect_parts(ids.nyisland, [])
  })
}

test "a respelled head keeps its exception's spelling, and its released text as a part" {
  with_tolva((chair, anna, _) => {
    head = propose(anna, from_stem("þot", "saga"))
    expect set_exception(anna, head, "EFFT", ["þotna"]).status() == 200
    id = publish(chair, compound("smá", head))
    expect revise(anna, head, from_stem("veir", "saga")).status() == 200
    accept_and_release(chair, [head])

    expect anonymous().get("/published/{head}").json_at("edition.table")
      == `{"NFET":["veira"],"ÞFET":["veiru"],"EFFT":["þotna"]}`
    expect status_of(anna, id) == "erratum_drafted"
    expect_parts(id, [part("smá"), part("þota", id: head)])
  })
}

test "a compound that goes out before its parts' errata has the parts that its forms show" {
  with_compounds((chair, anna, ids) => {
    id = publish(chair, compound_of_form(ids.tolva, "ÞFET", ids.spjaldtolva))
    correct(anna, "/patterns/saga", pattern("feminine", [("NFET", "e"), ("ÞFET", "i")]))
    accept_and_release(chair, [id])
    expect words_with("tölvispjaldtölve") == [id]
    expect_parts(id, [part("tölvi", "ÞFET", ids.tolva), part("spjaldtölve", id: ids.spjaldtolva)])
  })
}

test "a compound's parts don't give away a correction that its exceptions hide" {
  with_compounds((chair, anna, ids) => {
    endings = pattern("feminine", [("NFET", "e"), ("ÞFET", "i"), ("EFFT", "na")])
    propose_and_adopt(anna, grammar_edit("pattern", "saga", endings))
    expect set_exception(anna, ids.tolvupostur, "NFET", ["tölvupóstr"]).status() == 200
    expect set_exception(anna, ids.spjaldtolva, "NFET", ["spjaldtölva"]).status() == 200
    accept_and_release(chair, [ids.tolvupostur, ids.spjaldtolva])
    expect_parts(ids.tolvupostur, [part("tölvu", "ÞFET", ids.tolva), part("póstur")])
    expect_parts(ids.spjaldtolva, [part("spjald"), part("tölva", id: ids.tolva)])

    // There's nothing to hide if the head is in the same batch, even further down.
    expect redefine(anna, ids.spjaldtolva, "a tablet").status() == 200
    accept_and_release(chair, [ids.spjaldtolva, ids.tolva])
    expect_parts(ids.spjaldtolva, [part("spjald"), part("tölve", id: ids.tolva)])
  })
}

test "a compound's parts don't give away its head's new capital" {
  with_committee((chair, anna) => {
    app = publish(chair, from_stem("app"))
    expect revise(anna, app, from_stem("App")).status() == 200
    expect_parts(publish(chair, compound("smá", app)), [part("smá"), part("app", id: app)])
    expect_parts(publish(chair, compound("ör-", app)), [part("ör-"), part("App", id: app)])
  })
}

test "a compound whose head has lost all of its forms is still released" {
  is_published = each(true, false)
  with_committee((chair, anna) => {
    expect anna.put("/patterns/saga", saga("na")).status() == 201
    head = propose(anna, from_stem("þot", "saga"))
    expect set_exception(anna, head, "NFET", []).status() == 200
    if is_published { accept_and_release(chair, [head]) }
    id = propose(anna, compound("smá", head))
    expect set_exception(anna, id, "NFET", ["smáþota"]).status() == 200
    correct(anna, "/patterns/saga", pattern("feminine", [("NFET", "a")]))
    expect anna.get("/words/{head}").text_at("problem") == "no_forms"

    accept_and_release(chair, [id])
    expect_parts(id, [part("smá"), if is_published { part("þotu", id: head) } else { `{}` }])
  })
}

test "a head that the compound's forms don't show has its published text, or none" {
  (is_published, is_corrected) = (each(false, true), each(true, false))
  with_tolva((chair, anna, tolva) => {
    head = propose(anna, compound("spjald", tolva))
    if is_published { accept_and_release(chair, [head]) }
    id = propose(anna, compound("smá", head))
    expect set_exception(anna, id, "NFET", ["smáspjaldtölva"]).status() == 200
    if is_corrected {
      endings = pattern("feminine", [("NFET", "an"), ("ÞFET", "u"), ("EFFT", "na")])
      propose_and_adopt(anna, grammar_edit("pattern", "saga", endings))
    }

    accept_and_release(chair, [id])
    expect_parts(id, [
      part("smá"),
      match (is_published, is_corrected) {
        (true, _) => part("spjaldtölva", id: head)
        (false, false) => part("spjaldtölva")
        (false, true) => `{}`
      },
    ])
  })
}

test "a first part from a cell that readers don't have shows only if the compound's forms do" {
  is_hidden = each(true, false)
  with_tolva((chair, anna, tolva) => {
    postur = add_nominative(anna, "póstur")
    endings = pattern("feminine", [("NFET", "a"), ("ÞFET", "u"), ("EFFT", "na"), ("EFET", "ur")])
    propose_and_adopt(anna, grammar_edit("pattern", "saga", endings))
    id = propose(anna, compound_of_form(tolva, "EFET", postur))
    if is_hidden {
      expect set_exception(anna, id, "NFET", ["tölvupóstur"]).status() == 200
    }

    accept_and_release(chair, [id])
    first = if is_hidden {
      json.object().put("id", tolva).finish()
    } else {
      part("tölvur", "EFET", tolva)
    }

    expect_parts(id, [first, part("póstur")])
    expect status_of(anna, id) == "published"
  })
}
