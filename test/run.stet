// Takes the built server through the largest import, table, ruling and batch, and a correction of
// 1,000 words, and kills it to see that they're really on the disk. Tests of behavior go in
// src/scenes.
//
// This runs in an empty folder, with the program's path in PROGRAM and its address in URL.
import exec
import json { Json }
import settings
import web

data Entry is Json { headword: Text, class: Text = "neuter", table: Map<Text, List<Text>> }
data Import is Json { entries: List<Entry> }
data Ending is Json { cell: Text, ending: Text }
data Pattern is Json { class: Text = "neuter", endings: List<Ending>, revision: Int? }
data FromStem { stem: Text, pattern: Text }
data FirstPart { letters: Text }
data Compound { first: FirstPart, head: Text }
type Build = stem(FromStem) | compound(Compound)
Build is Json { tag = :member("kind") }
data Proposal is Json { meaning: Text, build: Build }
data Revised is Json { meaning: Text, build: Build, revision: Int }
data Seen is Json { fingerprint: Text }
data Clash is Json { form: Text, other: Text }
data Ruling is Json { clashes: List<Clash>, reason: Text }
data Batch is Json { title: Text, words: List<Word> }

data PatternEdit is Json {
  name: Text,
  class: Text = "neuter",
  endings: List<Ending>,
  revision: Int,
}

data NewCorrection is Json { reason: Text, pattern: PatternEdit }
data CorrectionBatch is Json { title: Text, correction: Int, fingerprint: Text }

data LoggedIn is Json { token: Text }
data Imported is Json { ids: List<Text> }
data Word is Json { id: Text, fingerprint: Text }
data Id is Json { id: Text }
data Found is Json { words: List<Id>, replaced: List<Id> }
data Part is Json { text: Text, id: Text? }
data Published is Json { parts: List<Part> }
data Listing is Json { items: List<Id>, next: Text? }
data Correction is Json { number: Int, word_count: Int, fingerprint: Text }
data Released is Json { number: Int }

const password = "a long password"

// Starts the server, and waits until it says that it's ready.
fn start() -> exec.Child {
  program = settings.program("PROGRAM") else panic("PROGRAM isn't set")
  options = exec.Start {
    output: :pipe,
    error: :inherit,
    env: [
      exec.Variable { name: "CHAIR_NAME", value: "chair" },
      exec.Variable { name: "CHAIR_PASSWORD", value: password },
    ],
    overrides: exec.any_environment(),
  }

  :started(server) = exec.start(program, options) else panic("the server didn't start")
  if Exec.stream(server, :output)?.next() is none { panic("the server didn't start") }
  server
}

// Spells a number below 1,000 as three consonants.
fn letters(number: Int) -> Text {
  number.zero_pad(3).bytes.map(digit => "{Char("bdfgklmnpr"[digit - '0'])}").join("")
}

fn put<T: Json>(api: web.Client, path: Url, body: T) {
  _ = api.request(path, web.Request { method: "PUT", body: :json(json.encode(body)) })
}

fn pattern(cells: Int, link: Str, revision: Int?) -> Pattern {
  endings = List.filled_by(cells, i => Ending { cell: "C{i}", ending: link + letters(i) })
  Pattern { endings, revision }
}

// Proposes a word, and accepts it.
fn propose(api: web.Client, build: Build) -> Word {
  word = api.post_json<Word>("/words", json.encode(Proposal { meaning: "þ".repeat(2_000), build }))
  put(api, "/words/{word.id}/acceptance", Seen { fingerprint: word.fingerprint })
  word
}

fn release(api: web.Client, words: List<Word>) {
  _ = api.post("/batches", :json(json.encode(Batch { title: "Spring", words })))
}

fn import_dictionary(api: web.Client) {
  entries = List.filled_by(1_000, i => {
    var table = Map<Text, List<Text>>()
    for cell in 0..16 { table["C{cell}"] = ["orð{letters(i)}{letters(cell)}"] }
    Entry { headword: "orð{letters(i)}{letters(0)}", table }
  })

  imported = api.post_json<Imported>("/dictionary", json.encode(Import { entries }))
  if imported.ids.size != 1_000 { panic("entries are missing") }
}

// Returns a word of 400 forms, once the chair has accepted its 1,000 clashes in one ruling.
fn rule_on_clashes(api: web.Client) -> Word {
  form = "u" + letters(0)
  entries = List.filled(1_000, Entry { headword: form, table: Map.of_pairs([("C0", [form])]) })
  ids = api.post_json<Imported>("/dictionary", json.encode(Import { entries })).ids
  word = propose(api, :stem(FromStem { stem: "u", pattern: "large" }))
  ruling = Ruling { clashes: ids.map(other => Clash { form, other }), reason: "þ".repeat(2_000) }
  _ = api.post("/words/{word.id}/clash-acceptances", :json(json.encode(ruling)))
  word
}

fn expect_found(api: web.Client, form: Str, word: Word) {
  if api.get_json<Found>("/forms/{form}").words != [Id { id: word.id }] { panic("a word is lost") }
}

// Gives a published compound an unpublished twin of its head, which is "ö" and `inner`. Releases
// that erratum, and returns the compound's parts.
fn swap_head(api: web.Client, word: Word, inner: Word) -> List<Part> {
  first = FirstPart { letters: "ö" }
  twin = propose(api, :compound(Compound { first, head: inner.id }))
  build: Build = :compound(Compound { first, head: twin.id })
  put(api, "/words/{word.id}", Revised { meaning: "þ".repeat(2_000), build, revision: 1 })
  rebuilt = api.get_json<Word>("/words/{word.id}")
  put(api, "/words/{word.id}/acceptance", Seen { fingerprint: rebuilt.fingerprint })
  release(api, [rebuilt])
  api.get_json<Published>("/published/{word.id}").parts
}

// Large items end a page before its limit.
fn all_listed(api: web.Client, path: Url) -> List<Id> {
  var all = List<Id>(), from = ""
  loop {
    page = api.get_json<Listing>("{path}?limit=200&from={from}")
    all.extend(page.items)
    from = page.next else return all
  }
}

// Changes one of 16 cells in 1,000 published words, by one adoption and one batch. Returns them.
fn correct_many(api: web.Client) -> List<Word> {
  put(api, "/patterns/many", pattern(16, "i", none))
  words = List.filled_by(1_000, i => propose(api, :stem(FromStem {
    stem: "e" + letters(i),
    pattern: "many",
  })))

  for half in words.chunks(500) { release(api, half) }

  var endings = pattern(16, "i", none).endings
  endings[15].ending = "u"
  new = NewCorrection {
    reason: "þ".repeat(2_000),
    pattern: PatternEdit { name: "many", endings, revision: 1 },
  }

  proposed = api.post_json<Correction>("/corrections", json.encode(new))
  (number, ids) = (proposed.number, words.map(word => Id { id: word.id }))
  if proposed.word_count != 1_000 or all_listed(api, "/corrections/{number}/words") != ids {
    panic("the preview doesn't list each word once")
  }

  put(api, "/corrections/{number}/adoption", Seen { fingerprint: proposed.fingerprint })
  if all_listed(api, "/corrections/{number}/words") != ids { panic("errata aren't waiting") }
  fingerprint = api.get_json<Correction>("/corrections/{number}").fingerprint
  batch = CorrectionBatch { title: "Errata", correction: number, fingerprint }
  released = api.post_json<Released>("/batches", json.encode(batch))
  if all_listed(api, "/batches/{released.number}/words") != ids { panic("the batch lacks words") }
  words
}

fn main() {
  url = settings.url("URL") else panic("URL isn't set")
  var api = web.Client { site: web.site(url) }, server = start()
  login = json.object().put("name", "chair").put("password", password).finish()
  api.auth = web.bearer_from_secret(api.post_json<LoggedIn>("/login", login).token, url)
  import_dictionary(api)

  put(api, "/patterns/noun", pattern(16, "i", none))
  nouns = List.filled_by(500, i => propose(api, :stem(FromStem {
    stem: "a" + letters(i),
    pattern: "noun",
  })))

  release(api, nouns)

  // 400 forms of 100 letters, in a compound of 32 words.
  put(api, "/patterns/large", pattern(400, "", none))
  var large = propose(api, :stem(FromStem { stem: "þ".repeat(65), pattern: "large" }))
  var head = large, inner = large
  for _ in 0..32 {
    inner = head
    head = large
    large = propose(api, :compound(Compound { first: FirstPart { letters: "ö" }, head: head.id }))
  }

  release(api, [large, head])
  ruled = rule_on_clashes(api)
  corrected = correct_many(api)
  put(api, "/patterns/noun", pattern(16, "u", 1))

  _ = exec.stop(server, :kill, 0s)
  server = start()
  expect_found(api, "a{letters(499)}i{letters(15)}", nouns[499])
  expect_found(api, "ö".repeat(32) + "þ".repeat(65) + letters(399), large)
  headword = "ö".repeat(31) + "þ".repeat(65) + letters(0)
  parts: List<Part> = [Part { text: "ö", id: none }, Part { text: headword, id: head.id }]
  if api.get_json<Published>("/published/{large.id}").parts != parts { panic("parts are lost") }
  if all_listed(api, "/published").size != 1_502 { panic("published words are missing") }
  expect_found(api, "e{letters(999)}u", corrected[999])
  lost = api.get_json<Found>("/forms/e{letters(999)}i{letters(15)}")
  if lost.replaced != [Id { id: corrected[999].id }] { panic("a replaced form is lost") }
  if all_listed(api, "/errata") != nouns.map(word => Id { id: word.id }) {
    panic("errata are missing")
  }

  release(api, [ruled])
  if swap_head(api, large, inner) != [parts[0], Part { text: headword, id: none }] {
    panic("a change of parts isn't released")
  }

  if exec.stop(server, :term, 10s) is not :exited(0) { panic("the server didn't stop cleanly") }
}
