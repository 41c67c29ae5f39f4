// Takes random steps on both the server and the model, and compares them after each. The words have
// very few letters and cells, so they clash often.
import json { Json }
import random
import server/scenarios { TestClient, anonymous, kill, start }
import ./model {
  Clash, Correction, Edit, Edition, Line, Made, Model, Pattern, Release, Replaced, ShownPart, Table,
  Word,
}
import ./scenes/steps

const cells: List<Text> = ["NFET", "ÞGFET", "EFET", "NFFT"]
const stems: List<Text> = ["ap", "aps", "öp", "lap", "Ap", "Öp", "ÖP"]
const first_parts: List<Text> = ["l", "L", "l-"]
const endings: List<Text> = ["", "s", "i"]
const classes: List<Text> = ["neuter", "feminine"]

type Trial {
  model: Model,
  rng: random.Rng,
  chair: TestClient,
  member: TestClient,
  ever_published: Set<Text> = Set(),
  lists: Map<Text, Text> = Map(),  // each list that a correction has had, by its fingerprint
  versions: List<Version> = [],
}

// A word as it has been at some time.
data Version { word: Int, fingerprint: Text, edition: Edition?, makeup: Made? }

fn Trial.pick<T: Copy + Owned>(edit self, items: [T]) -> T { items[@rng.below(items.size)] }

fn Trial.some_forms(edit self, count: Int) -> List<Text> {
  var forms = List<Text>()
  for _ in 0..count { forms.push(@pick(stems) + @pick(endings)) }
  forms
}

fn Trial.some_line(edit self) -> Line {
  vowel_change: Text? = if @rng.below(2) == 0 { "u" } else { none }
  Line { cell: @pick(cells), ending: @pick(endings), vowel_change }
}

fn Trial.id(self, word: Int) -> Text { @model.words[word].id }

// Lines come, go and move to other cells, which adds and drops both variants and cells.
fn Trial.some_pattern_edit(edit self) -> Edit {
  number = @rng.below(2)
  var pattern = @model.patterns[number]
  at = @rng.below(pattern.endings.size)
  match @rng.below(8) {
    0 => pattern.class = @pick(classes)
    1 => @rng.shuffle(edit pattern.endings)
    2 => pattern.endings.push(@some_line())
    3 if pattern.endings.size > 1 => _ = pattern.endings.remove(at)
    4 | 5 => pattern.endings[at].cell = @pick(cells)
    else => pattern.endings[at].ending = @pick(endings)
  }

  :pattern(number, pattern)
}

fn Trial.vowel_edit(self) -> Edit {
  :vowel(if @model.vowel == "ö" { "a" } else { "ö" })
}

// The path and the body of the PUT that makes an edit.
fn request_for(change: Edit) -> (Text, Text) {
  match change {
    :pattern(number, pattern) => ("/patterns/p{number}", json.encode(pattern))
    :vowel(vowel) => ("/vowel-changes/u", steps.u_umlaut.replace("ö", vowel))
  }
}

fn Trial.edit_directly(edit self, change: Edit) {
  (path, body) = request_for(change)
  steps.correct(@member, path, body)
  @model.make_edit(change)
}

fn Trial.correct_pattern(edit self) { @edit_directly(@some_pattern_edit()) }

data Entry is Json { headword: Text, class: Text, table: Table }

fn Trial.some_entry(edit self) -> Entry {
  var table = Table(), order = copy cells
  @rng.shuffle(edit order)
  table[order[0]] = @some_forms(1 + @rng.below(2))
  for cell in order[1..2 + @rng.below(2)] { table[cell] = @some_forms(@rng.below(3)) }
  Entry { headword: table[order[0]][0], class: @pick(classes), table }
}

// Returns its place in the model.
fn Trial.add_entry(edit self, entry: Entry) -> Int {
  id = @member.post("/dictionary", `{"entries":[` + json.encode(entry) + "]}").text_at("ids.0")
  @model.words.push(Word { id, made: :existing(entry.class, entry.table) })
  @model.words.size - 1
}

fn Trial.add_some_entry(edit self) { _ = @add_entry(@some_entry()) }

fn Trial.remove(edit self, word: Int, client: TestClient, path: Str) {
  if not @model.may_remove(word) {
    expect client.delete(path).status() == 409
    return
  }

  expect client.delete(path).status() == 204
  expect client.get(path).status() == 404
  @model.words[word].is_removed = true
}

fn Trial.correct_dictionary(edit self) {
  entries = @model.all().filter(word => not @model.new_words().has(word))
  if entries.is_empty() { return @add_some_entry() }
  word = @pick(entries)
  path = "/dictionary/{@id(word)}"
  if @rng.below(3) == 0 { return @remove(word, @chair, path) }

  entry = @some_entry()
  expect @chair.put(path, json.encode(entry)).status() == 200
  @model.words[word].made = :existing(entry.class, entry.table)
}

fn Trial.some_build(edit self) -> Made {
  parts = @model.all()
  if parts.is_empty() or @rng.below(2) == 0 { return :stem(@pick(stems), @rng.below(2)) }
  (first, cell, head) = (@pick(parts), @pick(cells), @pick(parts))
  if @rng.below(2) == 0 {
    :after_form(first, cell, head)
  } else {
    :after_letters(@pick(first_parts), head)
  }
}

fn Trial.as_json(self, made: Made) -> Text {
  match made {
    :stem(stem, pattern) => steps.from_stem(stem, "p{pattern}")
    :after_letters(letters, head) => steps.compound(letters, @id(head))
    :after_form(first, cell, head) => steps.compound_of_form(@id(first), cell, @id(head))
    :existing(_, _) => panic("an entry has no build")
  }
}

fn Trial.propose(edit self) {
  made = @some_build()
  reply = @member.post("/words", steps.proposal(@as_json(made)))
  word = @model.words.size
  @model.words.push(Word { id: "", made })
  if @model.edition(word) is none {
    expect reply.status() == 409
    @model.words.truncate(word)
  } else {
    @model.words[word].id = reply.text_at("id")
  }
}

// An edit is refused if it would leave its own word with no table.
fn Trial.save(edit self, word: Int, take edited: Word, status: Int) {
  was = replace(edit @model.words[word], edited)
  if @model.edition(word) is none {
    expect status == 409
    @model.words[word] = was
  } else {
    expect status == 200
  }
}

// The new build may name the word itself, or a compound that's made of it.
fn Trial.rebuild(edit self, word: Int, made: Made) {
  status = steps.revise(@member, @id(word), @as_json(made), @model.words[word].meaning).status()
  @save(word, Word { ..@model.words[word], made }, status)
}

// Adds an entry with this table, which has to have a form.
fn Trial.import_table(edit self, class: Str, table: Table) -> Int {
  order = table.keys().sorted_by(cell => table[cell].is_empty())
  @add_entry(Entry {
    headword: table[order[0]][0],
    class,
    table: Map.of(order, cell => (cell, table[cell])),
  })
}

// An entry that's spelled as the word is, or the word itself if it has no table.
fn Trial.namesake(edit self, word: Int) -> Int {
  edition = @model.edition(word) else return word
  @import_table(edition.class, edition.table)
}

// Another build, which mostly gives the same forms.
fn Trial.lookalike(edit self, made: Made) -> Made {
  match (made, @rng.below(4)) {
    (:after_letters(letters, head), 0 | 1) => :after_letters(letters, @namesake(head))
    (:after_letters(letters, head), _) =>
      :after_form(@import_table("neuter", Map.of_pairs([("NFET", [letters])])), "NFET", head)
    (:after_form(first, cell, head), 0) => :after_form(first, cell, @namesake(head))
    (:after_form(first, cell, head), 1) => :after_form(@namesake(first), cell, head)
    (:after_form(first, _, head), 2) => :after_form(first, @pick(cells), head)
    (:after_form(first, cell, head), _) =>
      :after_letters(@model.edition(first)?.table.get(cell)?.first() else "l", head)
    (:stem(stem, pattern), _) => {
      rest = stem.strip_prefix("l") else return :stem(stem, 1 - pattern)
      :after_letters(
        "l",
        @import_table(
          @model.patterns[pattern].class,
          @model.inflect(rest, @model.patterns[pattern]),
        ),
      )
    }
    (:existing(_, _), _) => panic("an entry has no build")
  }
}

// Prefers a word that has been accepted or published, and sometimes changes it back.
fn Trial.swap_parts(edit self) {
  agreed = @model.new_words().filter(word => @model.status(word) != "proposed")
  word = @pick(if agreed.is_empty() { @model.new_words() } else { agreed })
  was = copy @model.words[word].made
  @rebuild(word, @lookalike(was))
  if @rng.below(3) > 0 { return }
  @expect_same_drafts()
  @rebuild(word, was)
}

fn Trial.redefine(edit self, word: Int) {
  meaning = if @model.words[word].meaning == "a thing" { "an idea" } else { "a thing" }
  status = steps.redefine(@member, @id(word), meaning).status()
  @save(word, Word { ..@model.words[word], meaning }, status)
}

// For a cell that the word is known to have.
fn Trial.enter_exception(edit self, word: Int, cell: Str, forms: List<Text>) {
  status = steps.set_exception(@member, @id(word), cell, forms.map(form => form[..])).status()
  var edited = @model.words[word]
  edited.exceptions[cell] = forms
  @save(word, edited, status)
}

fn Trial.set_exception(edit self, word: Int) {
  (cell, forms) = (@pick(cells), @some_forms(@rng.below(3)))
  (draft, published) = (@model.edition(word), @model.words[word].published)
  if draft?.table.get(cell) is not none or published?.table.get(cell) is not none {
    return @enter_exception(word, cell, forms)
  }

  status = steps.set_exception(@member, @id(word), cell, forms.map(form => form[..])).status()
  expect status == if draft is none { 409 } else { 404 }
}

// Whatever the corrections were, a member can put back each cell that readers have.
fn Trial.turn_down_erratum(edit self) {
  waiting = @model.new_words().filter(word => @model.status(word).starts_with("erratum"))
  if waiting.is_empty() { return @correct_pattern() }
  word = @pick(waiting)
  published = copy @model.words[word].published else panic("only a published word has an erratum")
  for cell, forms in published.table {
    if @model.edition(word)?.table.get(cell) != some(forms) { @enter_exception(word, cell, forms) }
  }
}

fn Trial.remove_exception(edit self, word: Int) {
  cell = @model.words[word].exceptions.keys().first() else return
  expect @member.delete("/words/{@id(word)}/exceptions/{cell.percent_encode()}").status() == 200
  @model.words[word].exceptions.retain((other, _) => other != cell)
}

data Record is Json { form: Text, other: Text, reason: Text, counts: Bool }

data Draft is Json {
  status: Text,
  edition: Edition?,
  fingerprint: Text = "",
  problem: Text?,
  orphan_cells: List<Text>,
  clashes: List<Clash>,
  clash_acceptances: List<Record>,
}

fn Trial.read(self, word: Int) -> Draft {
  json.decode<Draft>(@member.get("/words/{@id(word)}").body)
}

fn Trial.accept(edit self, word: Int) {
  body = json.object().put("fingerprint", @read(word).fingerprint).finish()
  status = @member.put("/words/{@id(word)}/acceptance", body).status()
  if @model.edition(word) is none or @model.status(word) == "published" {
    expect status == 409
  } else {
    expect status == 200
    @model.accept(word)
  }
}

fn Trial.take_back(edit self, word: Int) {
  status = @member.delete("/words/{@id(word)}/acceptance").status()
  expect status == if @model.words[word].accepted.take() is none { 404 } else { 204 }
}

data Named is Json { form: Text, other: Text }
data Ruling is Json { clashes: List<Named>, reason: Text }

// Sometimes leaves one out. It names those that are accepted already too, which adds nothing.
fn Trial.accept_clashes(edit self, word: Int) {
  var clashes = @model.clashes(word)
  if not clashes.is_empty() and @rng.below(4) == 0 { _ = clashes.remove(@rng.below(clashes.size)) }
  if clashes.is_empty() { return }
  reason = "Reason {@model.words[word].rulings.size}."
  named = clashes.map(clash => Named { form: clash.form, other: clash.other })
  ruling = Ruling { clashes: named, reason }
  expect @chair.post("/words/{@id(word)}/clash-acceptances", json.encode(ruling)).status() == 200

  seen = @model.edition(word) else panic("a word that clashes has a table")
  for clash in clashes.filter(clash => not clash.is_accepted) {
    record = model.Ruling { form: clash.form, other: clash.other, reason, seen }

    // A clash is listed twice if the other word is published and has an accepted erratum.
    _ = @model.words[word].rulings.push_unique(record)
  }
}

data Chosen is Json { id: Text, fingerprint: Text }
data Batch is Json { title: Text = "Spring", words: List<Chosen> }

// Mostly accepts the batch's words and clashes first, so that many releases go through.
fn Trial.release(edit self, word: Int) {
  var batch: List<Int> = [word]
  waiting = @model.new_words().filter(other => @model.status(other) != "published")
  if not waiting.is_empty() and @rng.below(2) == 0 { _ = batch.push_unique(@pick(waiting)) }
  for chosen in batch {
    if @rng.below(6) > 0 { @accept(chosen) }
  }

  for chosen in batch { @accept_clashes(chosen) }

  words = batch.map(chosen => Chosen { id: @id(chosen), fingerprint: @read(chosen).fingerprint })
  status = @chair.post("/batches", json.encode(Batch { words })).status()
  if not @model.may_release(batch) {
    expect status == 409
    return
  }

  expect status == 201
  @record_batch(batch)
}

fn Trial.record_batch(edit self, batch: [Int]) {
  for edit correction in @model.corrections { correction.words.retain(word => not batch.has(word)) }
  var released = List<Release>()
  for chosen in batch.sorted() {
    // It reads as what was accepted, but its cells may have been put in another order since.
    edition = @model.edition(chosen) else panic("an accepted word has a table")
    expect @model.words[chosen].accepted.take() == some(edition)
    @ever_published.add_all(model.forms_in(edition.table))
    released.push(Release { id: @id(chosen), edition, replaces: @model.words[chosen].published })
    @model.words[chosen].published = edition
    @model.words[chosen].published_makeup = @model.makeup(chosen)
  }

  for chosen in batch {
    @model.words[chosen].published_parts = @model.released_parts(chosen)
  }

  @model.batches.push(released)
}

// Half of them are adopted at once, and the rest wait while other things change.
fn Trial.propose_correction(edit self) {
  change = if @rng.below(5) == 0 { @vowel_edit() } else { @some_pattern_edit() }
  (path, body) = request_for(change)
  source = @member.get(path)
  kind = if change is :vowel(_) { "vowel_change" } else { "pattern" }
  fields = steps.grammar_edit(kind, source.text_at("name"), body, source.int_at("revision"))
  at = @model.corrections.size
  reason = "Correction {at}."
  expect steps.propose_correction(@member, fields, reason).int_at("number") == at + 1
  @model.corrections.push(Correction { change, reason })
  if @rng.below(2) == 0 { @adopt(at) }
}

fn Trial.withdraw_correction(edit self, at: Int) {
  status = @member.delete("/corrections/{at + 1}").status()
  if ["adopted", "released"].has(@model.corrections[at].status) {
    expect status == 409
  } else {
    expect status == 204
    @model.corrections[at].status = "withdrawn"
  }
}

data Listed is Json {
  id: Text,
  status: Text,
  edition: Edition?,
  corrected: Edition?,
  problem: Text?,
  orphan_cells: List<Text>,
  clashes: List<Clash>,
}

fn Trial.listed(self, at: Int) -> List<Listed> {
  json.decode<Items<Listed>>(@member.get("/corrections/{at + 1}/words?limit=200").body).items
}

fn Trial.adopt(edit self, at: Int) {
  if @model.corrections[at].status != "proposed" {
    expect steps.adopt(@member, at + 1).status() == 409
    return
  }

  @expect_same_list(at)
  (preview, words) = (@listed(at), @model.new_words())
  before = words.map(word => @read(word))
  expect steps.adopt(@member, at + 1).status() == 200
  @model = @model.adopting(at)

  // The model doesn't tell one problem from another, so this compares the server with itself.
  for i, word in words {
    (was, now) = (before[i], @read(word))
    shown = preview.first_where(item => item.id == @id(word))
    expect (shown is none) == ((was.edition, was.problem) == (now.edition, now.problem))
    if shown is some(item) {
      expect (item.problem, item.clashes) == (now.problem, now.clashes)
    }
  }
}

fn Trial.release_correction(edit self, at: Int) {
  batch = @model.waiting(at)
  for word in batch {
    if @rng.below(2) > 0 { @accept(word) }
  }

  for word in batch { @accept_clashes(word) }

  reply = steps.release_correction(@chair, at + 1)
  if batch.is_empty() or not @model.may_release(batch) {
    expect reply.status() == 409
    if not batch.is_empty() { expect batch.any(word => @id(word) == reply.text_at("word")) }
    return
  }

  expect reply.status() == 201
  @record_batch(batch)
  @model.reasons[@model.batches.size] = @model.corrections[at].reason
  @model.corrections[at].status = "released"
}

fn Trial.stored_corrections(self) -> List<Int> {
  List
    .filled_by(@model.corrections.size, at => at)
    .filter(at => @model.corrections[at].status != "withdrawn")
}

// Mostly picks a correction that has errata waiting, if there is one.
fn Trial.advance_correction(edit self) {
  stored = @stored_corrections()
  if stored.is_empty() { return @propose_correction() }
  ready = stored.filter(at => not @model.waiting(at).is_empty())
  if not ready.is_empty() and @rng.below(2) == 0 { return @release_correction(@pick(ready)) }
  at = @pick(stored.last_items(3))
  match @rng.below(4) {
    0 => @withdraw_correction(at)
    1 => @release_correction(at)
    else => @adopt(at)
  }
}

fn Trial.step(edit self) {
  if @model.new_words().is_empty() { return @propose() }
  word = @pick(@model.new_words())
  match @rng.below(49) {
    0..=4 => @propose()
    5 => @add_some_entry()
    6 | 7 => @correct_dictionary()
    8..=10 => @correct_pattern()
    11 => @edit_directly(@vowel_edit())
    12..=14 => @set_exception(word)
    15 => @remove_exception(word)
    16 | 17 => @rebuild(word, @some_build())
    18 => @redefine(word)
    19 => @remove(word, @member, "/words/{@id(word)}")
    20 | 21 => @accept(word)
    22 => @take_back(word)
    23 => {
      kill()
      start([])
    }
    24 | 25 => @turn_down_erratum()
    26..=28 => @accept_clashes(word)
    29..=32 => @propose_correction()
    33..=36 => @advance_correction()
    37..=40 => @swap_parts()
    else => @release(word)
  }
}

fn in_order(clashes: [Clash]) -> List<Clash> {
  clashes.sorted_by(clash => "{clash.other} {clash.source} {clash.form}")
}

// The records for one clash stay in the order that they were made.
fn Trial.records(self, word: Int) -> List<Record> {
  @model.words[word].rulings.sorted_by(ruling => "{ruling.other} {ruling.form}").map(ruling => {
    counts = @model.counts(word, ruling)
    Record { form: ruling.form, other: ruling.other, reason: ruling.reason, counts }
  })
}

data Items<T> { items: List<T> }
Items<T: Json> is Json

data Erratum is Json {
  id: Text,
  status: Text,
  published: Edition,
  corrected: Edition?,
  orphan_cells: List<Text>,
}

// A word has the same fingerprint again exactly when it has the same edition and parts.
fn Trial.expect_fitting(edit self, word: Int, fingerprint: Str) {
  now = Version { word, fingerprint, edition: @model.edition(word), makeup: @model.makeup(word) }
  for was in @versions.filter(version => version.word == word) {
    expect (was.fingerprint == fingerprint)
      == ((was.edition, was.makeup) == (now.edition, now.makeup))
  }

  _ = @versions.push_unique(now)
}

fn Trial.expect_same_drafts(edit self) {
  for word in @model.new_words() {
    draft = @read(word)
    if draft.edition is not none { @expect_fitting(word, draft.fingerprint) }
    expect draft.edition == @model.edition(word)
    expect draft.status == @model.status(word)
    expect draft.orphan_cells == @model.orphan_cells(word)
    expect in_order(draft.clashes) == in_order(@model.clashes(word))
    expect draft.clash_acceptances == @records(word)
  }

  errata = @model.new_words().filter_map(word => {
    (published, corrected) = (try @model.words[word].published, @model.edition(word))
    if @model.status(word) == "published" { return none }
    orphan_cells = @model.orphan_cells(word)
    Erratum { id: @id(word), status: @model.status(word), published, corrected, orphan_cells }
  })

  expect json.decode<Items<Erratum>>(@member.get("/errata").body).items == errata
}

fn Trial.expect_same_list(self, at: Int) {
  is_proposed = @model.corrections[at].status == "proposed"
  shown = if is_proposed { @model.adopting(at) } else { copy @model }
  words = if is_proposed { @model.changed_in(shown) } else { @model.waiting(at) }

  // A word may go from one problem to another, which `adopt` checks.
  tableless = @model.new_words().filter(word => @model.edition(word) is none).map(word => @id(word))
  listed = @listed(at)
    .filter(item => not is_proposed or item.edition is not none or not tableless.has(item.id))
  expect listed.map(item => item.id) == words.map(word => @id(word))
  for i, word in words {
    expect (if is_proposed { listed[i].edition } else { listed[i].corrected })
      == shown.edition(word)
    expect listed[i].status == shown.status(word)
    expect listed[i].orphan_cells == shown.orphan_cells(word)
    expect in_order(listed[i].clashes) == in_order(shown.clashes(word))
  }
}

// A fingerprint is only ever given for one list.
fn Trial.expect_same_corrections(edit self) {
  for at in @stored_corrections() {
    path = "/corrections/{at + 1}"
    (correction, list) = (@member.get(path), @member.get("{path}/words?limit=200"))
    expect correction.text_at("status") == @model.corrections[at].status
    expect correction.int_at("word_count") == list.int_at("items.size")
    expect @lists.get_or_insert(correction.text_at("fingerprint"), list.body) == list.body
    @expect_same_list(at)
  }
}

data Found is Json { id: Text, cells: List<Text>, edition: Edition, parts: List<ShownPart> }
data Lookup is Json { words: List<Found>, replaced: List<Replaced> }

fn Trial.expect_same_lookups(self) {
  for form in @ever_published.union(Set.of(stems)) {
    having = @model.words.filter_map(word => {
      edition = try word.published
      found = Found {
        id: word.id,
        cells: model.cells_with(edition.table, form),
        edition,
        parts: @model.shown_parts(word),
      }

      if found.cells.is_empty() { none } else { found }
    })

    found = json.decode<Lookup>(anonymous().get("/forms/{form.percent_encode()}").body)
    expect found.words == having
    expect found.replaced == @model.new_words().filter_map(word => @model.replaced(word, form))
  }
}

data Published is Json { id: Text, parts: List<ShownPart> }

fn Trial.expect_same_parts(self) {
  published = @model.words
    .filter(word => word.published is not none)
    .map(word => Published { id: word.id, parts: @model.shown_parts(word) })
  expect json.decode<Items<Published>>(anonymous().get("/published").body).items == published
  for word in published {
    expect json.decode<Published>(anonymous().get("/published/{word.id}").body) == word
  }
}

data Announced is Json { reason: Text? }

fn Trial.expect_same_batches(self) {
  expect anonymous().get("/batches").int_at("items.size") == @model.batches.size
  for i, released in @model.batches {
    expect json.decode<Items<Release>>(anonymous().get("/batches/{i + 1}/words").body).items
      == released
    batch = json.decode<Announced>(anonymous().get("/batches/{i + 1}").body)
    expect batch.reason == @model.reasons.get(i + 1)
  }
}

pub fn compare(seed: u64, chair: TestClient, member: TestClient) {
  var trial = Trial { model: Model { patterns: [] }, rng: random.new(seed), chair, member }
  for number in 0..2 {
    var pattern = Pattern { class: "neuter", endings: [] }
    for cell in cells { pattern.endings.push(Line { ..trial.some_line(), cell }) }
    pattern.endings.push(trial.some_line())
    expect member.put("/patterns/p{number}", json.encode(pattern)).status() == 201
    trial.model.patterns.push(pattern)
  }

  for _ in 0..78 {
    trial.step()
    trial.expect_same_drafts()
    trial.expect_same_corrections()
    trial.expect_same_lookups()
    trial.expect_same_parts()
  }

  trial.expect_same_batches()
}
