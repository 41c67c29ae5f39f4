import json
import tasks
import server/access_test { Customer }
import server/request_search
import server/scenarios { anonymous, kill, power_loss, start, TestClient }
import ./scenes/saga { saga, saga_edit, with_proposed_tolva, with_tolva }
import ./scenes/steps {
  accept, accept_and_release, accept_clash, add_entry, add_nominative, adopt, batch_for, batch_of,
  chair_settings, compound, compound_of_form, correct, entry, expect_parts, fingerprint, from_stem,
  grammar_edit, id_of_member, join, listed_by, log_in, look_up, neuter, part, pattern, proposal,
  propose, propose_and_adopt, propose_correction, publish, redefine, release, release_correction,
  revise, rulings, set_exception, status_of, u_umlaut, with_committee, words_with,
  words_with_errata,
}
import ./trials

with scenarios

pub fn with_server(scene: fn()) { scenarios.run(main, settings: chair_settings, scene) }

data Compounds {
  postur: Text,
  island: Text,
  tolva: Text,
  spjaldtolva: Text,
  smaspjaldtolva: Text,
  tolvupostur: Text,
  islandstolva: Text,
  nyisland: Text,
}

// Runs a scene with two dictionary entries, and tölva and five compounds in batch 1.
fn with_compounds(scene: fn(TestClient, TestClient, Compounds)) {
  with_proposed_tolva((chair, anna, tolva) => {
    (postur, island) = (add_nominative(anna, "póstur"), add_entry(anna, "Ísland", "Íslands"))
    spjaldtolva = propose(anna, compound("spjald", tolva))
    smaspjaldtolva = propose(anna, compound("smá", spjaldtolva))
    tolvupostur = propose(anna, compound_of_form(tolva, "ÞFET", postur))
    islandstolva = propose(anna, compound_of_form(island, "EFET", tolva))
    nyisland = propose(anna, compound("ný", island))
    words = [tolva, spjaldtolva, smaspjaldtolva, tolvupostur, islandstolva, nyisland]
    for id in words { accept(anna, id) }
    expect release(chair, words).int_at("number") == 1
    scene(chair, anna, Compounds {
      postur,
      island,
      tolva,
      spjaldtolva,
      smaspjaldtolva,
      tolvupostur,
      islandstolva,
      nyisland,
    })
  })
}

fn expect_parts_as_in_batch_1(ids: Compounds) {
  tolva = part("tölva", id: ids.tolva)
  expect_parts(ids.tolva, [])
  expect_parts(ids.spjaldtolva, [part("spjald"), tolva])
  expect_parts(ids.smaspjaldtolva, [part("smá"), part("spjaldtölva", id: ids.spjaldtolva)])
  expect_parts(ids.tolvupostur, [part("tölvu", "ÞFET", ids.tolva), part("póstur")])
  expect_parts(ids.islandstolva, [part("Íslands", "EFET"), tolva])
  expect_parts(ids.nyisland, [part("ný"), part("Ísland")])
}

test "a reader sees a compound's first part and head, on three routes and after a restart" {
  with_compounds((_, anna, ids) => {
    expect_parts_as_in_batch_1(ids)
    expect words_with("SPJALDTÖLVU") == [ids.spjaldtolva]
    expect look_up("SPJALDTÖLVU").json_at("words.0.parts")
      == `[{"text":"spjald"},{"text":"tölva","id":"` + ids.tolva + `"}]`
    expect words_with("spjald").is_empty() and words_with("tölva") == [ids.tolva]

    kill()
    start([])
    expect_parts_as_in_batch_1(ids)
    expect words_with_errata(anna).is_empty()
    expect not anonymous().get("/batches/1/words").contains("parts")
    expect not anna.get("/words/{ids.spjaldtolva}").contains("parts")
  })
}

// Releases another tölva, with another meaning, and returns its id.
fn publish_namesake(chair: TestClient, tolva: Str) -> Text {
  id = chair.post("/words", proposal(from_stem("tölv", "saga"), "a seeress")).text_at("id")
  for form in ["tölva", "tölvu", "tölvna"] {
    expect accept_clash(chair, id, form, tolva).status() == 200
  }

  accept_and_release(chair, [id])
  id
}

test "a part leads to the word that it's built from, and not to one that's spelled the same" {
  with_compounds((chair, _, ids) => {
    second = publish_namesake(chair, ids.tolva)
    expect_parts(publish(chair, compound("far", second)), [part("far"), part("tölva", id: second)])
    expect_parts_as_in_batch_1(ids)
  })
}

test "a first part is the first variant of an exception" {
  with_compounds((chair, anna, ids) => {
    thota = propose(anna, from_stem("þot", "saga"))
    expect set_exception(anna, thota, "ÞFET", ["þotu", "þoti"]).status() == 200
    accept_and_release(chair, [thota])
    id = publish(chair, compound_of_form(thota, "ÞFET", ids.postur))
    expect words_with("þotupóstur") == [id]
    expect_parts(id, [part("þotu", "ÞFET", thota), part("póstur")])
  })
}

test "a correction reaches a compound's parts when it's released" {
  with_compounds((chair, anna, ids) => {
    fields = grammar_edit("pattern", "saga", saga("na").replace(`"u"`, `"i"`))
    propose_and_adopt(anna, fields)
    expect_parts_as_in_batch_1(ids)

    expect release_correction(chair, 1).status() == 201
    expect words_with("tölvipóstur") == [ids.tolvupostur]
    expect_parts(ids.tolvupostur, [part("tölvi", "ÞFET", ids.tolva), part("póstur")])
    lost = look_up("tölvupóstur")
    expect lost.text_at("replaced.0.id") == ids.tolvupostur and not lost.contains("parts")
  })
}

test "a new build reaches a compound's parts when its erratum is released" {
  with_compounds((chair, anna, ids) => {
    expect revise(anna, ids.islandstolva, compound("lands", ids.tolva)).status() == 200
    expect revise(anna, ids.nyisland, from_stem("nýland")).status() == 200
    accept(anna, ids.islandstolva)
    expect_parts_as_in_batch_1(ids)

    accept_and_release(chair, [ids.islandstolva, ids.nyisland])
    expect words_with("landstölva") == [ids.islandstolva]
    expect_parts(ids.islandstolva, [part("lands"), part("tölva", id: ids.tolva)])
    expect_parts(ids.nyisland, [])
  })
}

test "a change to nothing but the parts drafts an erratum for that word alone, until it's undone" {
  with_compounds((chair, anna, ids) => {
    second = publish_namesake(chair, ids.tolva)
    expect revise(anna, ids.spjaldtolva, compound("spjald", second)).status() == 200
    expect words_with_errata(anna) == [ids.spjaldtolva]
    expect_parts_as_in_batch_1(ids)

    expect revise(anna, ids.spjaldtolva, compound("spjald", ids.tolva)).status() == 200
    expect words_with_errata(anna).is_empty()
  })
}

test "a part has no id until it's published" {
  with_compounds((chair, anna, _) => {
    (thota, veira) =
      (propose(anna, from_stem("þot", "saga")), propose(anna, from_stem("veir", "saga")))
    id = publish(chair, compound_of_form(thota, "ÞFET", veira))
    accept(anna, veira)
    expect_parts(id, [part("þotu", "ÞFET"), part("veira")])
    accept_and_release(chair, [veira])
    expect_parts(id, [part("þotu", "ÞFET"), part("veira", id: veira)])
    accept_and_release(chair, [thota])
    expect_parts(id, [part("þotu", "ÞFET", thota), part("veira", id: veira)])
  })
}

test "a compound that goes out before its parts' errata has the parts that its forms show" {
  with_compounds((chair, anna, ids) => {
    id = publish(chair, compound_of_form(ids.tolva, "ÞFET", ids.spjaldtolva))
    correct(anna, "/patterns/saga", pattern("feminine", [("NFET", "e"), ("ÞFET", "i")]))
    accept_and_release(chair, [id])
    expect words_with("tölvispjaldtölve") == [id]
    expect_parts(id, [part("tölvi", "ÞFET", ids.tolva), part("spjaldtölve", id: ids.spjaldtolva)])
  })
}

test "a compound's parts don't give away a correction that its exceptions hide" {
  with_compounds((chair, anna, ids) => {
    endings = pattern("feminine", [("NFET", "e"), ("ÞFET", "i"), ("EFFT", "na")])
    propose_and_adopt(anna, grammar_edit("pattern", "saga", endings))
    expect set_exception(anna, ids.tolvupostur, "NFET", ["tölvupóstr"]).status() == 200
    expect set_exception(anna, ids.spjaldtolva, "NFET", ["spjaldtölva"]).status() == 200
    accept_and_release(chair, [ids.tolvupostur, ids.spjaldtolva])
    expect_parts(ids.tolvupostur, [part("tölvu", "ÞFET", ids.tolva), part("póstur")])
    expect_parts(ids.spjaldtolva, [part("spjald"), part("tölva", id: ids.tolva)])

    // There's nothing to hide if the head is in the same batch, even further down.
    expect redefine(anna, ids.spjaldtolva, "a tablet").status() == 200
    accept_and_release(chair, [ids.spjaldtolva, ids.tolva])
    expect_parts(ids.spjaldtolva, [part("spjald"), part("tölve", id: ids.tolva)])
  })
}

test "a compound's parts don't give away its head's new capital" {
  with_committee((chair, anna) => {
    app = publish(chair, from_stem("app"))
    expect revise(anna, app, from_stem("App")).status() == 200
    expect_parts(publish(chair, compound("smá", app)), [part("smá"), part("app", id: app)])
    expect_parts(publish(chair, compound("ör-", app)), [part("ör-"), part("App", id: app)])
  })
}

test "a compound whose head has lost all of its forms is still released" {
  is_published = each(true, false)
  with_committee((chair, anna) => {
    expect anna.put("/patterns/saga", saga("na")).status() == 201
    head = propose(anna, from_stem("þot", "saga"))
    expect set_exception(anna, head, "NFET", []).status() == 200
    if is_published { accept_and_release(chair, [head]) }
    id = propose(anna, compound("smá", head))
    expect set_exception(anna, id, "NFET", ["smáþota"]).status() == 200
    correct(anna, "/patterns/saga", pattern("feminine", [("NFET", "a")]))
    expect anna.get("/words/{head}").text_at("problem") == "no_forms"

    accept_and_release(chair, [id])
    expect_parts(id, [part("smá"), if is_published { part("þotu", id: head) } else { `{}` }])
  })
}

test "an acceptance and a fingerprint are for the parts that the word had then" {
  with_tolva((chair, anna, tolva) => {
    id = propose(anna, compound("spjald", tolva))
    accept(anna, id)
    (seen, batch) = (fingerprint(chair, id), batch_of(chair, [id]))
    odd_head = propose(anna, from_stem("dtölv", "saga"))
    expect revise(anna, id, compound("spjal", odd_head)).text_at("status") == "proposed"
    expect fingerprint(chair, id) != seen
    expect chair.post("/batches", batch).text_at("error") == "out_of_date"
    expect release(chair, [id]).text_at("error") == "not_accepted"

    expect revise(anna, id, compound("spjald", tolva)).text_at("status") == "accepted"
    expect fingerprint(chair, id) == seen and chair.post("/batches", batch).status() == 201
    expect_parts(id, [part("spjald"), part("tölva", id: tolva)])
  })
}

test "a wrong head is mended by an erratum that changes no form, and needs no new ruling" {
  with_tolva((chair, anna, tolva) => {
    second = publish_namesake(chair, tolva)
    (existing, id) = (add_nominative(anna, "fartölva"), propose(anna, compound("far", second)))
    expect accept_clash(chair, id, "fartölva", existing).status() == 200
    accept_and_release(chair, [id])

    expect revise(anna, id, compound("far", tolva)).text_at("status") == "erratum_drafted"
    expect words_with_errata(anna) == [id]
      and anna.get("/errata").json_at("items.0.changes") == "[]"
    expect rulings(anna, id) == [("It is rare.", true)]
    expect_parts(id, [part("far"), part("tölva", id: second)])

    accept_and_release(chair, [id])
    expect status_of(anna, id) == "published"
    expect_parts(id, [part("far"), part("tölva", id: tolva)])
    expect look_up("fartölvu").json_at("replaced") == "[]"
  })
}

test "a change of parts isn't adopted, and holds back the whole correction" {
  with_tolva((chair, anna, tolva) => {
    id = publish(chair, compound("spjald", tolva))
    rebuilt = compound_of_form(add_nominative(anna, "spjald"), "NFET", tolva)
    expect revise(anna, id, rebuilt).status() == 200
    expect propose_correction(anna, saga_edit("a")).status() == 201
    expect listed_by(anna, 1) == [(tolva, "erratum_accepted"), (id, "erratum_drafted")]
    expect adopt(anna, 1).status() == 200
    refused = release_correction(chair, 1)
    expect refused.status() == 409 and refused.text_at("word") == id

    accept(anna, id)
    expect release_correction(chair, 1).status() == 201
    expect_parts(id, [part("spjald", "NFET"), part("tölva", id: tolva)])
  })
}

test "a correction's fingerprint covers the parts of its words, before and after its adoption" {
  with_tolva((chair, anna, tolva) => {
    id = publish(chair, compound("spjald", tolva))
    rebuilt = compound_of_form(add_nominative(anna, "spjald"), "NFET", tolva)
    seen = propose_correction(anna, saga_edit("a")).text_at("fingerprint")
    expect revise(anna, id, rebuilt).status() == 200
    accept(anna, id)
    expect adopt(anna, 1, seen).text_at("error") == "out_of_date"
    expect adopt(anna, 1).status() == 200 and status_of(anna, id) == "erratum_accepted"

    batch = batch_for(chair, 1)
    expect revise(anna, id, compound("spjald", tolva)).text_at("status") == "erratum_drafted"
    accept(anna, id)
    expect chair.post("/batches", batch).text_at("error") == "out_of_date"
  })
}

test "a change of parts that comes during a release never goes out with it" {
  with_tolva((chair, anna, tolva) => {
    id = propose(anna, compound("spjald", tolva))
    accept(anna, id)
    (batch, odd_head) = (batch_of(chair, [id]), propose(anna, from_stem("dtölv", "saga")))
    rebuilt = `{"revision":1,` + proposal(compound("spjal", odd_head))[1..]
    statuses = simulate(only: [], () => tasks.map_index(2, i => {
      (if i == 0 {
        anna.put("/words/{id}", rebuilt)
      } else {
        chair.post("/batches", batch)
      }).status()
    }))

    expect statuses[0] == 200
    expect (statuses[1], status_of(anna, id)[..]) is (201, "erratum_drafted") | (409, "proposed")
    if statuses[1] == 201 { expect_parts(id, [part("spjald"), part("tölva", id: tolva)]) }
  })
}

test "a head that the compound's forms don't show has its published text, or none" {
  (is_published, is_corrected) = (each(false, true), each(true, false))
  with_tolva((chair, anna, tolva) => {
    head = propose(anna, compound("spjald", tolva))
    if is_published { accept_and_release(chair, [head]) }
    id = propose(anna, compound("smá", head))
    expect set_exception(anna, id, "NFET", ["smáspjaldtölva"]).status() == 200
    if is_corrected {
      endings = pattern("feminine", [("NFET", "an"), ("ÞFET", "u"), ("EFFT", "na")])
      propose_and_adopt(anna, grammar_edit("pattern", "saga", endings))
    }

    accept_and_release(chair, [id])
    expect_parts(id, [
      part("smá"),
      match (is_published, is_corrected) {
        (true, _) => part("spjaldtölva", id: head)
        (false, false) => part("spjaldtölva")
        (false, true) => `{}`
      },
    ])
  })
}

test "a first part from a cell that readers don't have shows only if the compound's forms do" {
  is_hidden = each(true, false)
  with_tolva((chair, anna, tolva) => {
    postur = add_nominative(anna, "póstur")
    endings = pattern("feminine", [("NFET", "a"), ("ÞFET", "u"), ("EFFT", "na"), ("EFET", "ur")])
    propose_and_adopt(anna, grammar_edit("pattern", "saga", endings))
    id = propose(anna, compound_of_form(tolva, "EFET", postur))
    if is_hidden {
      expect set_exception(anna, id, "NFET", ["tölvupóstur"]).status() == 200
    }

    accept_and_release(chair, [id])
    first = if is_hidden {
      json.object().put("id", tolva).finish()
    } else {
      part("tölvur", "EFET", tolva)
    }

    expect_parts(id, [first, part("póstur")])
    expect status_of(anna, id) == "published"
  })
}

fn main_after_earlier_build() -> u8 {
  if upgrade.Waiting.from_name(Env.get("EARLIER") else "") is some(waiting) {
    upgrade.save_earlier_state(waiting) catch _ { return 1 }
  }

  main()
}

test "the first start gives parts to an earlier build's words, and later starts leave them" {
  scenarios.run(main_after_earlier_build, settings: chair_settings + ["EARLIER=letters"], () => {
    chair = log_in("chair")
    mail = [part("tölvu", "ÞFET", "tolva"), part("póstur")]
    expect_parts("mail", mail)
    expect_parts("tablet", [])

    expect revise(chair, "mail", compound("tölvu", "entry")).status() == 200
    accept_and_release(chair, ["tablet"])
    power_loss()
    start(["EARLIER=no"])
    expect_parts("mail", mail)
    expect_parts("tablet", [part("far"), part("tölva", id: "tolva")])
  })
}

test "a word that has an erratum at the first start has no parts until it's released" {
  settings = chair_settings + ["EARLIER=meaning_and_twin"]
  scenarios.run(main_after_earlier_build, settings: settings, () => {
    chair = log_in("chair")
    expect status_of(chair, "small") == "published" and status_of(chair, "netbook") == "accepted"
    expect_parts("small", [part("smá"), part("tölva", id: "tolva")])
    expect_parts("tablet", [])

    expect revise(chair, "tablet", compound("spjald", "tolva")).text_at("status")
      == "erratum_drafted"
    kill()
    start(["EARLIER=no"])
    expect status_of(chair, "tablet") == "erratum_drafted"
      and words_with_errata(chair) == ["tablet"]
    expect_parts("tablet", [])

    accept_and_release(chair, ["tablet"])
    expect_parts("tablet", [part("spjald"), part("tölva", id: "tolva")])
  })
}

test "an earlier build's acceptance is for the parts that its word has at the first start" {
  scenarios.run(main_after_earlier_build, settings: chair_settings + ["EARLIER=letters"], () => {
    chair = log_in("chair")
    expect chair.get("/words/netbook").text_at("accepted.by") == "anna"
    expect status_of(chair, "netbook") == "accepted"
    expect revise(chair, "netbook", from_stem("nettölv", "saga")).text_at("status") == "proposed"
    power_loss()
    start(["EARLIER=no"])
    expect status_of(chair, "netbook") == "proposed"

    expect revise(chair, "netbook", compound("net", "tolva")).text_at("status") == "accepted"
    expect release(chair, ["netbook"]).status() == 201
  })
}

test "a rebuild that comes during a release either stops it or waits for the next" {
  with_committee((chair, anna) => {
    app = publish(chair, from_stem("app"))
    id = propose(anna, compound("smá", app))
    accept(anna, id)
    batch = batch_of(chair, [id])
    rebuilt = `{"revision":1,` + proposal(compound("ör", app))[1..]
    statuses = simulate(only: [], () => tasks.map_index(2, i => {
      (if i == 0 {
        chair.post("/batches", batch)
      } else {
        anna.put("/words/{id}", rebuilt)
      }).status()
    }))

    expect statuses[1] == 200 and statuses[0] is 201 | 409
    if statuses[0] == 201 { expect_parts(id, [part("smá"), part("app", id: app)]) }
    accept_and_release(chair, [id])
    expect_parts(id, [part("ör"), part("app", id: app)])
  })
}

// Takes one correction through to its release, and leaves another proposed.
fn correct_in_stages(chair: TestClient, member: TestClient, name: Str) {
  plural = neuter.replace(`"u"`, json.quote(name)).replace(`"a"`, `"na"`)
  proposed = propose_correction(member, grammar_edit("pattern", name, plural))
  number = proposed.int_at("number")
  expect adopt(member, number, proposed.text_at("fingerprint")).status() == 200
  expect release_correction(chair, number).status() == 201

  two_vowels = `{"rules":[{"from":["a","a"],"to":["ö","u"]}]}`
  expect propose_correction(member, grammar_edit("vowel_change", name, two_vowels)).status() == 201
}

// Takes words through every state, so that the next two tests find a working request for each
// route. There's one committee, so the "customers" share everything.
fn set_up(name: Str) -> Customer {
  chair = log_in("chair")
  (member, leaver) = (join(chair, name), join(chair, "{name}-leaver"))
  expect member.put("/vowel-changes/{name}", u_umlaut).status() == 201
  expect member.put("/patterns/{name}", neuter.replace(`"u"`, json.quote(name))).status() == 201

  stem = name.chars.filter(c => c is 'a'..='z').map(c => "{c}").join("")
  existing = add_entry(member, "{stem}i", "{stem}ja")
  expect chair.put("/dictionary/{existing}", entry("{stem}i", "{stem}ar")).status() == 200
  word = propose(member, from_stem(stem, name))
  accept(member, word)
  expect accept_clash(chair, word, "{stem}i", existing).status() == 200
  expect release(chair, [word]).status() == 201
  correct_in_stages(chair, member, name)

  draft = propose(member, compound("ör", word))
  expect revise(member, draft, compound_of_form(word, "EFET", existing)).status() == 200
  expect set_exception(member, word, "EFET", ["{stem}u"]).status() == 200
  for id in [word, draft] { accept(member, id) }

  passwords = json.object()
    .put("password", "{name}-careful password")
    .put("new_password", "{name} has a secret")
  expect join(chair, "{name}-careful").put("/me/password", passwords.finish()).status() == 200

  chairs_routes = [
    "POST /members",
    "DELETE /members/:id",
    "PUT DELETE /dictionary/:id",
    "POST /words/:id/clash-acceptances",
    "POST /batches",
  ]

  expect chair.delete("/members/{id_of_member(chair, "{name}-leaver")}").status() == 204
  Customer {
    people: [chair, member],
    refused: chairs_routes.map(route => (member, Text(route)))
      + [(leaver, "/* except /forms/* /published/* /batches/* /login /healthz")],
  }
}

test "each route refuses those who may not use it" {
  set_time_limit(5m)
  access_test.run(with_server, set_up, [
    :shared("/*"),

    // What has been released is for anyone to read.
    :shared_reply("GET /forms/:form"),
    :shared_reply("GET /published"),
    :shared_reply("GET /published/:id"),
    :shared_reply("GET /batches/:number/words"),
  ])
}

test "no sequence of requests breaks a rule" (seed: request_search.Seed) {
  set_time_limit(5m)
  request_search.run(with_server, seed, set_up)
}

test "the server agrees with a plain model" (seed: u64) {
  set_time_limit(5m)
  with_committee((chair, anna) => trials.compare(seed, chair, anna))
}
