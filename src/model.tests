// A slow, plain model of the service, which trials.tests compares it with. It's written from
// NOTES.md, and calls none of the server's code. Words are named by their place in `words`.
import json { Json }

pub type Table = Map<Text, List<Text>>
pub data Edition is Json { headword: Text, class: Text, meaning: Text, table: Table }
pub data Line is Json { cell: Text, ending: Text, vowel_change: Text? = none }
pub data Pattern is Json { class: Text, endings: List<Line> }

pub type Made =
  | stem(Text, Int)
  | after_letters(Text, Int)
  | after_form(Int, Text, Int)
  | existing(Text, Table)  // The cell with its given headword comes first.

// `seen` is the word as it was when the chair ruled.
pub data Ruling { form: Text, other: Text, reason: Text, seen: Edition }

// `word` is the word or the dictionary entry that it comes from.
pub data Part { text: Text?, cell: Text? = none, word: Int? = none }
pub data ShownPart is Json { text: Text?, cell: Text?, id: Text? }

pub data Word {
  id: Text,
  made: Made,
  meaning: Text = "a thing",
  exceptions: Table = Table(),
  accepted: Edition? = none,
  accepted_makeup: Made? = none,
  published: Edition? = none,
  published_makeup: Made? = none,
  published_parts: List<Part> = [],
  rulings: List<Ruling> = [],
  is_removed: Bool = false,
}

pub data Release is Json { id: Text, edition: Edition, replaces: Edition? }

pub data Clash is Json {
  form: Text,
  cells: List<Text>,
  other: Text,
  other_headword: Text,
  other_cells: List<Text>,
  source: Text,
  is_accepted: Bool,
}

pub data Replaced is Json {
  id: Text,
  edition: Edition,
  batch: Int,
  reason: Text?,
  cells: List<Text>,
}

// A new pattern for the one with this number, or a new vowel for the vowel change.
pub type Edit = pattern(Int, Pattern) | vowel(Text)

// `words` are those whose errata it would still release.
pub data Correction { change: Edit, reason: Text, status: Text = "proposed", words: List<Int> = [] }

pub data Model {
  patterns: List<Pattern>,
  vowel: Text = "ö",  // What the one vowel change makes of an "a". No stem has two vowels.
  words: List<Word> = [],
  batches: List<List<Release>> = [],
  reasons: Map<Int, Text> = Map(),  // by the batch's number
  corrections: List<Correction> = [],
}

// These are the only capitals that the trials use.
fn lower(form: Str) -> Text {
  form.replace("A", "a").replace("Ö", "ö").replace("L", "l").replace("P", "p")
}

pub fn forms_in(table: Table) -> Set<Text> {
  Set.of(table.values().flat_map(forms => forms.map(form => lower(form))))
}

pub fn cells_with(table: Table, form: Str) -> List<Text> {
  table.keys().filter(cell => table[cell].any(other => lower(other) == lower(form)))
}

pub fn Model.all(self) -> List<Int> {
  List.filled_by(@words.size, i => i).filter(i => not @words[i].is_removed)
}

pub fn Model.new_words(self) -> List<Int> {
  @all().filter(i => @words[i].made is not :existing(_, _))
}

fn Model.parts(self, word: Int) -> List<Int> {
  match @words[word].made {
    :after_letters(_, head) => [head]
    :after_form(first, _, head) => [first, head]
    :stem(_, _) | :existing(_, _) => []
  }
}

pub fn Model.may_remove(self, word: Int) -> Bool {
  @words[word].published is none and @all().all(other => not @parts(other).has(word))
}

// A word that contains itself has too many as well.
fn Model.has_too_many_parts(self, word: Int) -> Bool {
  var left = @parts(word)
  for _ in 0..32 { left.extend(@parts(left.pop() else return false)) }
  not left.is_empty()
}

fn Model.class(self, word: Int) -> Text {
  match @words[word].made {
    :stem(_, pattern) => @patterns[pattern].class
    :after_letters(_, head) | :after_form(_, _, head) => @class(head)
    :existing(class, _) => class
  }
}

pub fn Model.inflect(self, stem: Str, pattern: Pattern) -> Table {
  changed = stem.replace("a", @vowel).replace("A", if @vowel == "ö" { "Ö" } else { "A" })
  var table = Table()
  for line in pattern.endings {
    form = (if line.vowel_change is none { stem } else { changed }) + line.ending
    earlier: List<Text> = table.get(line.cell) else []
    table[line.cell] = if earlier.has(form) { earlier } else { earlier + [form] }
  }

  table
}

fn join(first: Str, form: Str) -> Text {
  var letters = form.chars.map(c => "{c}")
  is_acronym = letters.size > 1 and letters[1] != lower(letters[1])
  if not first.ends_with("-") and not is_acronym { letters[0] = lower(letters[0]) }
  first + letters.join("")
}

fn after(first: Str, head: Table) -> Table {
  Map.of(head.keys(), cell => (cell, head[cell].map(form => join(first, form))))
}

fn Model.table(self, word: Int) -> Table? {
  var table: Table = match @words[word].made {
    :stem(stem, pattern) => @inflect(stem, @patterns[pattern])
    :after_letters(letters, head) => after(letters, try @table(head))
    :after_form(first, cell, head) => after(try @table(first)?.get(cell)?.first(), try @table(head))
    :existing(_, entered) => entered
  }

  for cell, forms in @words[word].exceptions { table[cell] = forms }
  if forms_in(table).any(form => form.char_count() > 100) { none } else { table }
}

// The table's cells, in the order that they're tried for a word's headword.
fn by_rank(table: Table) -> List<Text> {
  table.keys().sorted_by(cell => (cell != "NFET", cell != "NFFT"))
}

// This is none if the word has a problem.
pub fn Model.edition(self, word: Int) -> Edition? {
  if @has_too_many_parts(word) { return none }
  table = try @table(word)
  cells = if @words[word].made is :existing(_, _) { table.keys() } else { by_rank(table) }
  headword = try cells.flat_map(cell => table[cell]).first()
  Edition { headword, class: @class(word), meaning: @words[word].meaning, table }
}

// The word's cells if nobody had ever entered an exception.
fn Model.regular_cells(self, word: Int) -> List<Text> {
  match @words[word].made {
    :stem(stem, pattern) => @inflect(stem, @patterns[pattern]).keys()
    :after_letters(_, head) | :after_form(_, _, head) => @regular_cells(head)
    :existing(_, entered) => entered.keys()
  }
}

pub fn Model.orphan_cells(self, word: Int) -> List<Text> {
  edition = @edition(word) else return []
  edition.table.keys().filter(cell => not @regular_cells(word).has(cell))
}

// What a compound is made of. It's none for a word from a stem.
pub fn Model.makeup(self, word: Int) -> Made? {
  if @words[word].made is :stem(_, _) { none } else { @words[word].made }
}

pub fn Model.accept(edit self, word: Int) {
  @words[word].accepted = @edition(word)
  @words[word].accepted_makeup = @makeup(word)
}

pub fn Model.is_accepted(self, word: Int) -> Bool {
  @words[word].accepted is not none
    and @words[word].accepted == @edition(word)
    and @words[word].accepted_makeup == @makeup(word)
}

pub fn Model.status(self, word: Int) -> Text {
  published = @words[word].published else {
    return if @is_accepted(word) { "accepted" } else { "proposed" }
  }

  if @edition(word) == some(published) and @makeup(word) == @words[word].published_makeup {
    return "published"
  }

  if @is_accepted(word) { "erratum_accepted" } else { "erratum_drafted" }
}

pub fn Model.counts(self, word: Int, ruling: Ruling) -> Bool {
  (was, now) = (ruling.seen, @edition(word) else return false)
  (was.headword, was.class, was.meaning) == (now.headword, now.class, now.meaning)
    and cells_with(was.table, ruling.form).sorted() == cells_with(now.table, ruling.form).sorted()
}

fn Model.clashes_with(self, word: Int, other: Int, source: Str, rival: Edition?) -> List<Clash> {
  (some(own), some(theirs)) = (@edition(word)?.table, rival) else return []
  forms_in(own).intersection(forms_in(theirs.table)).keys().map(form => Clash {
    form,
    cells: cells_with(own, form),
    other: @words[other].id,
    other_headword: theirs.headword,
    other_cells: cells_with(theirs.table, form),
    source,
    is_accepted: @words[word].rulings.any(ruling => {
      ruling.form == form and ruling.other == @words[other].id and @counts(word, ruling)
    }),
  })
}

// The clashes that the word lists.
pub fn Model.clashes(self, word: Int) -> List<Clash> {
  @all().filter(other => other != word).flat_map(other => {
    if @words[other].made is :existing(_, _) {
      return @clashes_with(word, other, "dictionary", @edition(other))
    }

    @clashes_with(word, other, "published", @words[other].published) + @clashes_with(
      word,
      other,
      "accepted",
      if @is_accepted(other) { @edition(other) } else { none },
    )
  })
}

// In a batch, a word is compared with what the others will be once it's out.
pub fn Model.may_release(self, batch: [Int]) -> Bool {
  batch.all(word => {
    @is_accepted(word) and @all().all(other => {
      is_current = batch.has(other) or @words[other].made is :existing(_, _)
      rival = if is_current { @edition(other) } else { @words[other].published }
      other == word or @clashes_with(word, other, "", rival).all(clash => clash.is_accepted)
    })
  })
}

// The parts of a word whose batch has just been published.
pub fn Model.released_parts(self, word: Int) -> List<Part> {
  (first, head) = match @words[word].made {
    :after_letters(letters, head) => (Part { text: letters }, head)
    :after_form(source, cell, head) => {
      text = @first_text(word, source, cell, head)
      (Part { text, cell: if text is none { none } else { cell }, word: source }, head)
    }
    :stem(_, _) | :existing(_, _) => return []
  }

  [first, Part { text: @head_text(word, head, first.text), word: head }]
}

fn Model.first_text(self, word: Int, source: Int, cell: Str, head: Int) -> Text? {
  (new, own) = (try @table(source)?.get(cell)?.first(), try @table(word))
  if @words[source].made is :existing(_, _) { return new }
  for name, forms in after(new, try @table(head)) {
    if Set.of(own[name]).has_any(Set.of(forms)) { return new }
  }

  @words[source].published?.table.get(cell)?.first()
}

fn ends_as(form: Str, head: Str) -> Bool {
  ["x", "x-"].any(first => form.ends_with(join(first, head)[first.size..]))
}

fn Model.head_text(self, word: Int, head: Int, first: Text?) -> Text? {
  known = @words[head].published?.headword
  (new, own) = (@edition(head) else return known, try @table(word))
  if @words[head].made is :existing(_, _) { return new.headword }
  for form in own[try by_rank(own).first_where(cell => not own[cell].is_empty())] {
    var fitting =
      [known, some(new.headword)].filter_map(text => text).filter(text => ends_as(form, text))
    if fitting.size == 2 and first is some(letters) {
      fitting.retain(text => join(letters, text) == form)
    }

    if fitting.first() == some(new.headword) { return new.headword }
  }

  known
}

pub fn Model.shown_parts(self, word: Word) -> List<ShownPart> {
  word.published_parts.map(part => {
    var shown = ShownPart { text: part.text, cell: part.cell, id: none }
    if part.word is some(source) and @words[source].published is not none {
      shown.id = @words[source].id
    }

    shown
  })
}

// Goes back through the batches to the last edition that had the form.
pub fn Model.replaced(self, word: Int, form: Str) -> Replaced? {
  (id, edition) = (@words[word].id, try @words[word].published)
  if not cells_with(edition.table, form).is_empty() { return none }
  var next_batch = 0
  for i, batch in reverse @batches {
    release = batch.first_where(release => release.id == id) else continue
    cells = cells_with(release.edition.table, form)
    if not cells.is_empty() {
      return Replaced { id, edition, batch: next_batch, reason: @reasons.get(next_batch), cells }
    }

    next_batch = i + 1
  }

  none
}

pub fn Model.make_edit(edit self, change: Edit) {
  match change {
    :pattern(number, pattern) => @patterns[number] = pattern
    :vowel(vowel) => @vowel = vowel
  }

  for edit correction in @corrections {
    is_same_source = match (correction.change, change) {
      (:pattern(one, _), :pattern(other, _)) => one == other
      (:vowel(_), :vowel(_)) => true
      else => false
    }

    if is_same_source and correction.status == "proposed" { correction.status = "outdated" }
  }
}

pub fn Model.changed_in(self, later: Model) -> List<Int> {
  @new_words().filter(word => @edition(word) != later.edition(word))
}

// The model as it is just after the correction at this place is adopted.
pub fn Model.adopting(self, at: Int) -> Model {
  var after = copy self
  after.make_edit(@corrections[at].change)
  after.corrections[at].status = "adopted"
  for word in @changed_in(after) {
    if @words[word].published is not none { after.corrections[at].words.push(word) }
    was_agreed = ["published", "accepted", "erratum_accepted"].has(@status(word))
    if was_agreed and after.edition(word) is not none and after.status(word) != "published" {
      after.accept(word)
    }
  }

  after
}

pub fn Model.waiting(self, at: Int) -> List<Int> {
  if @corrections[at].status != "adopted" { return [] }
  @corrections[at].words.filter(word => @status(word) != "published")
}
