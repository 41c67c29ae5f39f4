// The pattern saga and the words on it that many scenes begin with.
import server/scenarios { TestClient }
import ./steps {
  accept, accept_and_release, accept_clash, add_entry, add_nominative, compound, compound_of_form,
  expect_parts, from_stem, grammar_edit, part, pattern, proposal, propose, release, set_exception,
  with_committee,
}

pub fn saga(genitive_plural: Str) -> Text {
  pattern("feminine", [("NFET", "a"), ("ÞFET", "u"), ("EFFT", genitive_plural)])
}

pub fn without_accusative() -> Text { pattern("feminine", [("NFET", "a"), ("EFFT", "na")]) }

pub fn saga_edit(genitive_plural: Str, revision: Int = 1) -> Text {
  grammar_edit("pattern", "saga", saga(genitive_plural), revision)
}

// Runs a scene with the pattern saga, and the id of tölva, which is only proposed.
pub fn with_proposed_tolva(scene: fn(TestClient, TestClient, Str)) {
  with_committee((chair, anna) => {
    expect anna.put("/patterns/saga", saga("na")).status() == 201
    scene(chair, anna, propose(anna, from_stem("tölv", "saga")))
  })
}

// The same, with tölva published in batch 1.
pub fn with_tolva(scene: fn(TestClient, TestClient, Str)) {
  with_proposed_tolva((chair, anna, tolva) => {
    accept_and_release(chair, [tolva])
    scene(chair, anna, tolva)
  })
}

pub data Sagas {
  tolvi: Text,
  tolva: Text,
  spjaldtolva: Text,
  thota: Text,
  tolvupostur: Text,
  thyrla: Text,
  veira: Text,
}

// Runs a scene with six words that inherit from saga. The first four are published, þyrla is
// accepted, and veira is only proposed. þota has an exception for EFFT.
pub fn with_sagas(scene: fn(TestClient, TestClient, Sagas)) {
  with_proposed_tolva((chair, anna, tolva) => {
    (postur, tolvi) = (add_nominative(anna, "póstur"), add_nominative(anna, "tölvi"))
    spjaldtolva = propose(anna, compound("spjald", tolva))
    thota = propose(anna, from_stem("þot", "saga"))
    expect set_exception(anna, thota, "EFFT", ["þotna"]).status() == 200
    tolvupostur = propose(anna, compound_of_form(tolva, "ÞFET", postur))
    thyrla = propose(anna, from_stem("þyrl", "saga"))
    veira = propose(anna, from_stem("veir", "saga"))
    for id in [tolva, spjaldtolva, thota, tolvupostur, thyrla] { accept(anna, id) }
    expect release(chair, [tolva, spjaldtolva, thota, tolvupostur]).int_at("number") == 1
    scene(chair, anna, Sagas { tolvi, tolva, spjaldtolva, thota, tolvupostur, thyrla, veira })
  })
}

// Proposes another tölva, with another meaning, and returns its id.
pub fn propose_namesake(member: TestClient) -> Text {
  member.post("/words", proposal(from_stem("tölv", "saga"), "a seeress")).text_at("id")
}

// The same, and has the chair accept its three clashes with the first.
pub fn rule_on_namesake(chair: TestClient, tolva: Str) -> Text {
  id = propose_namesake(chair)
  for form in ["tölva", "tölvu", "tölvna"] {
    expect accept_clash(chair, id, form, tolva).status() == 200
  }

  id
}

// The same, and releases it.
pub fn publish_namesake(chair: TestClient, tolva: Str) -> Text {
  id = rule_on_namesake(chair, tolva)
  accept_and_release(chair, [id])
  id
}

pub data Compounds {
  postur: Text,
  island: Text,
  tolva: Text,
  spjaldtolva: Text,
  smaspjaldtolva: Text,
  tolvupostur: Text,
  islandstolva: Text,
  nyisland: Text,
}

// Runs a scene with two dictionary entries, and tölva and five compounds in batch 1.
pub fn with_compounds(scene: fn(TestClient, TestClient, Compounds)) {
  with_proposed_tolva((chair, anna, tolva) => {
    (postur, island) = (add_nominative(anna, "póstur"), add_entry(anna, "Ísland", "Íslands"))
    spjaldtolva = propose(anna, compound("spjald", tolva))
    smaspjaldtolva = propose(anna, compound("smá", spjaldtolva))
    tolvupostur = propose(anna, compound_of_form(tolva, "ÞFET", postur))
    islandstolva = propose(anna, compound_of_form(island, "EFET", tolva))
    nyisland = propose(anna, compound("ný", island))
    words = [tolva, spjaldtolva, smaspjaldtolva, tolvupostur, islandstolva, nyisland]
    for id in words { accept(anna, id) }
    expect release(chair, words).int_at("number") == 1
    scene(chair, anna, Compounds {
      postur,
      island,
      tolva,
      spjaldtolva,
      smaspjaldtolva,
      tolvupostur,
      islandstolva,
      nyisland,
    })
  })
}

pub fn expect_parts_as_in_batch_1(ids: Compounds) {
  tolva = part("tölva", id: ids.tolva)
  expect_parts(ids.tolva, [])
  expect_parts(ids.spjaldtolva, [part("spjald"), tolva])
  expect_parts(ids.smaspjaldtolva, [part("smá"), part("spjaldtölva", id: ids.spjaldtolva)])
  expect_parts(ids.tolvupostur, [part("tölvu", "ÞFET", ids.tolva), part("póstur")])
  expect_parts(ids.islandstolva, [part("Íslands", "EFET"), tolva])
  expect_parts(ids.nyisland, [part("ný"), part("Ísland")])
}
