// Starts the server for the scenes in src/scenes, and has the tests that take in every route.
import json
import server/access_test { Customer }
import server/request_search
import server/scenarios { TestClient }
import ./scenes/steps {
  accept, accept_clash, add_entry, adopt, chair_settings, compound, compound_of_form, entry,
  from_stem, grammar_edit, id_of_member, join, log_in, neuter, propose, propose_correction, release,
  release_correction, revise, set_exception, u_umlaut, with_committee,
}
import ./trials

with scenarios

pub fn with_server(scene: fn()) { scenarios.run(main, settings: chair_settings, scene) }

// Starts the server, first leaving an earlier build's data on the disk if EARLIER asks for that.
fn main_after_earlier_build() -> u8 {
  if upgrade.Waiting.from_name(Env.get("EARLIER") else "") is some(waiting) {
    upgrade.save_earlier_state(waiting) catch _ { return 1 }
  }

  main()
}

// Runs a scene on the data in `upgrade.earlier_state`, with this change waiting.
pub fn after_earlier_build(waiting: upgrade.Waiting, scene: fn()) {
  settings = chair_settings + ["EARLIER={waiting.name}"]
  scenarios.run(main_after_earlier_build, settings: settings, scene)
}

// Takes one correction through to its release, and leaves another proposed.
fn correct_in_stages(chair: TestClient, member: TestClient, name: Str) {
  plural = neuter.replace(`"u"`, json.quote(name)).replace(`"a"`, `"na"`)
  proposed = propose_correction(member, grammar_edit("pattern", name, plural))
  number = proposed.int_at("number")
  expect adopt(member, number, proposed.text_at("fingerprint")).status() == 200
  expect release_correction(chair, number).status() == 201

  two_vowels = `{"rules":[{"from":["a","a"],"to":["ö","u"]}]}`
  expect propose_correction(member, grammar_edit("vowel_change", name, two_vowels)).status() == 201
}

// Takes words through every state, so that the next two tests find a working request for each
// route. There's one committee, so the "customers" share everything.
fn set_up(name: Str) -> Customer {
  chair = log_in("chair")
  (member, leaver) = (join(chair, name), join(chair, "{name}-leaver"))
  expect member.put("/vowel-changes/{name}", u_umlaut).status() == 201
  expect member.put("/patterns/{name}", neuter.replace(`"u"`, json.quote(name))).status() == 201

  stem = name.chars.filter(c => c is 'a'..='z').map(c => "{c}").join("")
  existing = add_entry(member, "{stem}i", "{stem}ja")
  expect chair.put("/dictionary/{existing}", entry("{stem}i", "{stem}ar")).status() == 200
  word = propose(member, from_stem(stem, name))
  accept(member, word)
  expect accept_clash(chair, word, "{stem}i", existing).status() == 200
  expect release(chair, [word]).status() == 201
  correct_in_stages(chair, member, name)

  draft = propose(member, compound("ör", word))
  expect revise(member, draft, compound_of_form(word, "EFET", existing)).status() == 200
  expect set_exception(member, word, "EFET", ["{stem}u"]).status() == 200
  for id in [word, draft] { accept(member, id) }

  passwords = json.object()
    .put("password", "{name}-careful password")
    .put("new_password", "{name} has a secret")
  expect join(chair, "{name}-careful").put("/me/password", passwords.finish()).status() == 200

  chairs_routes = [
    "POST /members",
    "DELETE /members/:id",
    "PUT DELETE /dictionary/:id",
    "POST /words/:id/clash-acceptances",
    "POST /batches",
  ]

  expect chair.delete("/members/{id_of_member(chair, "{name}-leaver")}").status() == 204
  Customer {
    people: [chair, member],
    refused: chairs_routes.map(route => (member, Text(route)))
      + [(leaver, "/* except /forms/* /published/* /batches/* /login /healthz")],
  }
}

test "each route refuses those who may not use it" {
  set_time_limit(5m)
  access_test.run(with_server, set_up, [
    :shared("/*"),

    // What has been released is for anyone to read.
    :shared_reply("GET /forms/:form"),
    :shared_reply("GET /published"),
    :shared_reply("GET /published/:id"),
    :shared_reply("GET /batches/:number/words"),
  ])
}

test "no sequence of requests breaks a rule" (seed: request_search.Seed) {
  set_time_limit(5m)
  request_search.run(with_server, seed, set_up)
}

test "the server agrees with a plain model" (seed: u64) {
  set_time_limit(5m)
  with_committee((chair, anna) => trials.compare(seed, chair, anna))
}
