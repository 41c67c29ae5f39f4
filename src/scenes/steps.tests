// Steps that the scenes share. A scene runs the real server on a simulated network, disk and clock.
import json
import server/scenarios { anonymous, as_user, Reply, TestClient }
import ../main { with_server }

pub const chair_settings: List<Text> = ["CHAIR_NAME=chair", "CHAIR_PASSWORD=chair password"]

pub fn log_in(name: Str) -> TestClient {
  as_user(name)
    .with_login(anonymous().post("/login", "name={name}&password={name}+password", :form))
}

// Has the chair add a member, and logs them in.
pub fn join(chair: TestClient, name: Str) -> TestClient {
  body = json.object().put("name", name).put("password", "{name} password").finish()
  expect chair.post("/members", body).status() == 201
  log_in(name)
}

pub fn id_of_member(client: TestClient, name: Str) -> Text {
  listed = client.get("/members")
  for i in 0..listed.int_at("members.size") {
    if listed.text_at("members.{i}.name") == name { return listed.text_at("members.{i}.id") }
  }

  panic("there's no such member")
}

// A few cells of the strong neuter nouns, such as "barn".
pub const neuter = `{"class":"neuter","endings":[{"cell":"NFET","ending":""},`
  + `{"cell":"ÞGFET","ending":"i"},{"cell":"EFET","ending":"s"},`
  + `{"cell":"NFFT","ending":"","vowel_change":"u"},{"cell":"EFFT","ending":"a"}]}`

pub const u_umlaut = `{"rules":[{"from":["a"],"to":["ö"]}]}`

// A pattern with no vowel changes, from its cells and their endings.
pub fn pattern(class: Str, endings: [(Str, Str)]) -> Text {
  lines = endings.map(((cell, ending)) => {
    json.object().put("cell", cell).put("ending", ending).finish()
  })

  `{"class":` + json.quote(class) + `,"endings":[` + lines.join(",") + "]}"
}

pub fn add_grammar(member: TestClient) {
  expect member.put("/vowel-changes/u", u_umlaut).status() == 201
  expect member.put("/patterns/neuter", neuter).status() == 201
}

// Runs a scene with the chair and one member, who has entered the grammar.
pub fn with_committee(scene: fn(TestClient, TestClient)) {
  with_server(() => {
    chair = log_in("chair")
    anna = join(chair, "anna")
    add_grammar(anna)
    scene(chair, anna)
  })
}

// Replaces the pattern or the vowel change at `path`, whatever its revision is.
pub fn correct(member: TestClient, path: Str, body: Str) {
  revision = member.get(path).int_at("revision")
  expect member.put(path, `{"revision":` + "{revision},{body[1..]}").status() == 200
}

pub fn from_stem(stem: Str, pattern: Str = "neuter") -> Text {
  json.object().put("kind", "stem").put("stem", stem).put("pattern", pattern).finish()
}

pub fn proposal(build: Str, meaning: Str = "a thing") -> Text {
  `{"meaning":` + json.quote(meaning) + `,"build":` + build + "}"
}

// Returns the new word's id.
pub fn propose(member: TestClient, build: Str) -> Text {
  member.post("/words", proposal(build)).text_at("id")
}

pub fn revise(member: TestClient, id: Str, build: Str, meaning: Str = "a thing") -> Reply {
  revision = member.get("/words/{id}").int_at("revision")
  member.put("/words/{id}", `{"revision":` + "{revision},{proposal(build, meaning)[1..]}")
}

// Changes a word's meaning, and nothing else.
pub fn redefine(member: TestClient, id: Str, meaning: Str) -> Reply {
  word = member.get("/words/{id}")
  body = json.object().put("revision", word.int_at("revision")).put("meaning", meaning).finish()
  member.put("/words/{id}", `{"build":` + "{word.json_at("build")},{body[1..]}")
}

// The forms in one cell of a word's draft, as JSON.
pub fn drafted(member: TestClient, id: Str, cell: Str) -> Text {
  member.get("/words/{id}").json_at("edition.table.{cell}")
}

pub fn set_exception(member: TestClient, id: Str, cell: Str, forms: [Str]) -> Reply {
  body = json.object().put("forms", forms.map(form => Text(form))).finish()
  member.put("/words/{id}/exceptions/{cell.percent_encode()}", body)
}

pub fn compound(letters: Str, head: Str) -> Text {
  first = json.object().put("letters", letters)
  json.object().put("kind", "compound").object("first", first).put("head", head).finish()
}

pub fn compound_of_form(id: Str, cell: Str, head: Str) -> Text {
  first = json.object().object("form_of", json.object().put("id", id).put("cell", cell))
  json.object().put("kind", "compound").object("first", first).put("head", head).finish()
}

// A dictionary entry with one form in each of these cells, in this order.
pub fn entry_with(headword: Str, cells: [(Str, Str)], class: Str = "masculine") -> Text {
  var table = json.object()
  for (cell, form) in cells { table = table.put(cell, List.filled(1, Text(form))) }
  json.object().put("headword", headword).put("class", class).object("table", table).finish()
}

// A dictionary entry with a nominative and a genitive.
pub fn entry(headword: Str, genitive: Str) -> Text {
  entry_with(headword, [("NFET", headword), ("EFET", genitive)])
}

// Returns the new entry's id.
pub fn import_entry(member: TestClient, body: Str) -> Text {
  member.post("/dictionary", `{"entries":[` + body + "]}").text_at("ids.0")
}

pub fn add_entry(member: TestClient, headword: Str, genitive: Str) -> Text {
  import_entry(member, entry(headword, genitive))
}

pub fn add_nominative(member: TestClient, headword: Str) -> Text {
  import_entry(member, entry_with(headword, [("NFET", headword)]))
}

pub fn status_of(member: TestClient, id: Str) -> Text {
  member.get("/words/{id}").text_at("status")
}

pub fn fingerprint(member: TestClient, id: Str) -> Text {
  member.get("/words/{id}").text_at("fingerprint")
}

pub fn accept(member: TestClient, id: Str) {
  body = json.object().put("fingerprint", fingerprint(member, id)).finish()
  expect member.put("/words/{id}/acceptance", body).status() == 200
}

pub fn accept_clash(
  chair: TestClient,
  id: Str,
  form: Str,
  other: Str,
  reason: Str = "It is rare.",
  seen: Str? = none,
) -> Reply {
  clash = json.object().put("form", form).put("other", other).finish()
  carried = if seen is some(print) { `,"fingerprint":` + json.quote(print) } else { "" }
  body = `{"reason":` + json.quote(reason) + carried + `,"clashes":[` + clash + "]}"
  chair.post("/words/{id}/clash-acceptances", body)
}

// The reason in each of the word's clash acceptances, and whether it counts.
pub fn rulings(member: TestClient, id: Str) -> List<(Text, Bool)> {
  word = member.get("/words/{id}")
  List.filled_by(word.int_at("clash_acceptances.size"), i => {
    record = "clash_acceptances.{i}"
    (word.text_at("{record}.reason"), word.json_at("{record}.counts") == "true")
  })
}

pub fn batch_of(member: TestClient, ids: [Text]) -> Text {
  words =
    ids.map(id => json.object().put("id", id).put("fingerprint", fingerprint(member, id)).finish())
  `{"title":"Spring","words":[` + words.join(",") + "]}"
}

pub fn release(chair: TestClient, ids: [Text]) -> Reply {
  chair.post("/batches", batch_of(chair, ids))
}

pub fn accept_and_release(chair: TestClient, ids: [Text]) {
  for id in ids { accept(chair, id) }
  expect release(chair, ids).status() == 201
}

// Proposes, accepts and releases a word that has no clashes, and returns its id.
pub fn publish(chair: TestClient, build: Str) -> Text {
  id = propose(chair, build)
  accept_and_release(chair, [id])
  id
}

pub fn look_up(form: Str) -> Reply { anonymous().get("/forms/{form.percent_encode()}") }

// The ids of the words that a reader finds.
pub fn words_with(form: Str) -> List<Text> {
  found = look_up(form)
  List.filled_by(found.int_at("words.size"), i => found.text_at("words.{i}.id"))
}

// The ids of the words that have an erratum waiting.
pub fn words_with_errata(member: TestClient) -> List<Text> {
  listed = member.get("/errata")
  List.filled_by(listed.int_at("items.size"), i => listed.text_at("items.{i}.id"))
}

pub const correction_reason = "The genitive plural has no n."

// The fields of a correction that make an edit, from the body that a PUT would take. `kind` is
// "pattern" or "vowel_change".
pub fn grammar_edit(kind: Str, name: Str, body: Str, revision: Int = 1) -> Text {
  json.quote(kind) + `:{"name":` + json.quote(name) + `,"revision":` + "{revision},{body[1..]}"
}

pub fn propose_correction(
  member: TestClient,
  fields: Str,
  reason: Str = correction_reason,
) -> Reply {
  member.post("/corrections", "\{" + fields + `,"reason":` + json.quote(reason) + "}")
}

pub fn correction_status(member: TestClient, number: Int) -> Text {
  member.get("/corrections/{number}").text_at("status")
}

pub fn correction_fingerprint(member: TestClient, number: Int) -> Text {
  member.get("/corrections/{number}").text_at("fingerprint")
}

// The id and status of each word that a correction lists.
pub fn listed_by(member: TestClient, number: Int) -> List<(Text, Text)> {
  listed = member.get("/corrections/{number}/words")
  size = listed.int_at("items.size")
  expect member.get("/corrections/{number}").int_at("word_count") == size
  List.filled_by(size, i => (listed.text_at("items.{i}.id"), listed.text_at("items.{i}.status")))
}

// Sends the fingerprint that was `seen`, or else the present one.
pub fn adopt(member: TestClient, number: Int, seen: Str? = none) -> Reply {
  body = json.object().put("fingerprint", seen else correction_fingerprint(member, number))
  member.put("/corrections/{number}/adoption", body.finish())
}

pub fn propose_and_adopt(member: TestClient, fields: Str, reason: Str = correction_reason) {
  proposed = propose_correction(member, fields, reason)
  expect proposed.status() == 201
  expect adopt(member, proposed.int_at("number")).status() == 200
}

// The body that releases a correction's list as it is now.
pub fn batch_for(member: TestClient, number: Int) -> Text {
  body = json.object().put("title", "Errata").put("correction", number)
  body.put("fingerprint", correction_fingerprint(member, number)).finish()
}

pub fn release_correction(chair: TestClient, number: Int) -> Reply {
  chair.post("/batches", batch_for(chair, number))
}

// A part as JSON, with just the fields that are given.
pub fn part(text: Str, cell: Str? = none, id: Str? = none) -> Text {
  var fields = json.object().put("text", text)
  if cell is some(name) { fields = fields.put("cell", name) }
  if id is some(source) { fields = fields.put("id", source) }
  fields.finish()
}

// Checks a word's own page, a lookup of its headword, and the list at two words to a page.
pub fn expect_parts(id: Str, parts: [Text]) {
  (reader, expected) = (anonymous(), "[{parts.join(",")}]")
  word = reader.get("/published/{id}")
  expect word.json_at("parts") == expected

  headword = word.text_at("edition.headword")
  at = words_with(headword).find(id) else panic("a lookup finds it")
  expect look_up(headword).json_at("words.{at}.parts") == expected

  var from = ""
  loop {
    page = reader.get("/published?limit=2&from={from}")
    for i in 0..page.int_at("items.size") {
      if page.text_at("items.{i}.id") != id { continue }
      expect page.json_at("items.{i}.parts") == expected
      return
    }

    from = page.text_at("next")
  }
}
