// The pattern saga and the words on it that many scenes begin with.
import server/scenarios { TestClient }
import ./steps { accept_and_release, from_stem, grammar_edit, pattern, propose, with_committee }

pub fn saga(genitive_plural: Str) -> Text {
  pattern("feminine", [("NFET", "a"), ("ÞFET", "u"), ("EFFT", genitive_plural)])
}

pub fn saga_edit(genitive_plural: Str, revision: Int = 1) -> Text {
  grammar_edit("pattern", "saga", saga(genitive_plural), revision)
}

// Runs a scene with the pattern saga, and the id of tölva, which is only proposed.
pub fn with_proposed_tolva(scene: fn(TestClient, TestClient, Str)) {
  with_committee((chair, anna) => {
    expect anna.put("/patterns/saga", saga("na")).status() == 201
    scene(chair, anna, propose(anna, from_stem("tölv", "saga")))
  })
}

// The same, with tölva published in batch 1.
pub fn with_tolva(scene: fn(TestClient, TestClient, Str)) {
  with_proposed_tolva((chair, anna, tolva) => {
    accept_and_release(chair, [tolva])
    scene(chair, anna, tolva)
  })
}
