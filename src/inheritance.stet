// What a word's class and forms have to be, which lexicon.stet is proved to generate. None of this
// runs, and it shares only `vowels.change` with the code that it judges.
import server/store
import ./inflection { Ending, Table, WordClass }
import ./spelling { Letters }
import ./state { ByForm, Edition, Entry, FirstPart, Pattern, State, VowelChange, Word, WordIndexes }
import ./vowels

// The tables that forms come from. A release changes none of them.
pub spec data Sources {
  dictionary: store.Table<Text, Entry, store.InMemory, ByForm>,
  vowel_changes: store.Table<Text, VowelChange>,
  patterns: store.Table<Text, Pattern>,
  words: store.Table<Text, Word, store.InMemory, WordIndexes>,
}

pub spec fn sources_of(state: State) -> Sources {
  State { dictionary, vowel_changes, patterns, words, .. } = state
  Sources { dictionary, vowel_changes, patterns, words }
}

pub type Forms = List<List<u8>>

// A recursive spec can only call code whose result is optional.
fn changed(stem: Letters, rules: [vowels.Rule]) -> Text? { vowels.change(stem, rules) }

pub spec fn Sources.changed_stem(self, stem: Letters, name: Str) -> List<u8> {
  change = @vowel_changes.row(name) else return []
  changed(stem, change.rules) else ""
}

pub spec fn Sources.form_on_line(self, stem: Letters, line: Ending) -> List<u8> {
  name = line.vowel_change else return stem + line.ending
  @changed_stem(stem, name) + line.ending
}

// Each line for the cell gives a variant, unless an earlier one gave the same.
pub spec fn Sources.regular_forms(self, stem: Letters, lines: [Ending], cell: Str) -> Forms? {
  line = try lines.last()
  earlier = @regular_forms(stem, lines[..lines.size - 1], cell)
  if line.cell != cell { return earlier }
  (forms, form) = (earlier else [], @form_on_line(stem, line))
  if forms.has(form) { forms } else { forms + [form] }
}

// The size in UTF-8 of the capital that a form begins with, or 0. They are A to Z, and À to Þ but
// ×.
spec fn capital_size(form: [u8]) -> Int {
  match form {
    ['A'..='Z', ..] => 1
    [0xc3, 0x80..=0x96 | 0x98..=0x9e, ..] => 2
    else => 0
  }
}

// A small letter has 32 more in its last byte.
spec fn with_small_first(form: [u8]) -> List<u8> {
  size = capital_size(form)
  if size == 0 { form } else { form[..size - 1] + [form[size - 1] + 32] + form[size..] }
}

// A head's form keeps its capital only after a hyphen, or before another capital.
pub spec fn joined(first: [u8], form: [u8]) -> List<u8> {
  keeps_capital = first.ends_with("-") or capital_size(form[capital_size(form)..]) > 0
  first + if keeps_capital { form } else { with_small_first(form) }
}

// The forms of a word or a dictionary entry, looking at most `depth` words down.
pub spec fn Sources.part_forms(self, id: Str, cell: Str, depth: Int) -> Forms? {
  decreases (depth, 0)

  if depth <= 0 { return none }
  if @words.row(id) is some(word) { return @word_forms(word, cell, depth - 1) }
  @dictionary.row(id)?.table.get(cell)
}

pub spec fn Sources.first_letters(self, first: FirstPart, depth: Int) -> List<u8>? {
  decreases (depth, 1)

  match first {
    :letters(letters) => letters
    :form_of(form) => @part_forms(form.id, form.cell, depth)?.first()
  }
}

pub spec fn Sources.word_forms(self, word: Word, cell: Str, depth: Int) -> Forms? {
  decreases (depth, 2)

  if word.exceptions.get(cell) is some(forms) { return forms }
  match word.build {
    :stem(from) => @regular_forms(from.stem, (try @patterns.row(from.pattern)).endings, cell)
    :compound(compound) => {
      first = try @first_letters(compound.first, depth)
      (try @part_forms(compound.head, cell, depth)).map(form => joined(first, form))
    }
  }
}

pub spec fn Sources.part_class(self, id: Str, depth: Int) -> WordClass? {
  decreases (depth, 0)

  if depth <= 0 { return none }
  if @words.row(id) is some(word) { return @word_class(word, depth - 1) }
  @dictionary.row(id)?.class
}

pub spec fn Sources.word_class(self, word: Word, depth: Int) -> WordClass? {
  decreases (depth, 1)

  match word.build {
    :stem(from) => @patterns.row(from.pattern)?.class
    :compound(compound) => @part_class(compound.head, depth)
  }
}

pub spec fn Sources.gives_part(self, id: Str, class: WordClass, table: Table, depth: Int) -> Bool {
  @part_class(id, depth) == some(class)
    and every cell: Text { table.get(cell) == @part_forms(id, cell, depth) }
}

pub spec fn Sources.gives_word(
  self,
  word: Word,
  class: WordClass,
  table: Table,
  depth: Int,
) -> Bool {
  @word_class(word, depth) == some(class)
    and every cell: Text { table.get(cell) == @word_forms(word, cell, depth) }
}

// Whether the headword is the first form in NFET, or failing that in NFFT, or else in some cell.
pub spec fn is_headed_by(table: Table, headword: Str) -> Bool {
  if table.get("NFET")?.first() is some(singular) { return headword == singular }
  if table.get("NFFT")?.first() is some(plural) { return headword == plural }
  any cell: Text { table.get(cell)?.first() is some(form) and headword == form }
}

// Whether the edition has the word's meaning, and the class, forms and headword that it inherits
// today.
pub spec fn Sources.is_current(self, word: Word, edition: Edition) -> Bool {
  edition.meaning == word.meaning
    and @gives_word(word, edition.class, edition.table, 32)
    and is_headed_by(edition.table, edition.headword)
}

// The exception that a word has for this cell, or else the nearest one among its heads.
pub spec fn Sources.nearest_exception(self, word: Word, cell: Str, depth: Int) -> List<Text>? {
  decreases depth

  if word.exceptions.get(cell) is some(forms) { return forms }
  :compound(compound) = word.build else return none
  if depth <= 0 { return none }
  @nearest_exception(try @words.row(compound.head), cell, depth - 1)
}

// Whether the cell has just the exception's variants, each after some letters, and perhaps without
// its capital.
pub spec fn ends_in(table: Table, cell: Str, exception: [Text]) -> Bool {
  table.get(cell) is some(forms) and forms.size == exception.size and every i, ending in exception {
    forms[i].ends_with(ending) or forms[i].ends_with(with_small_first(ending))
  }
}

// No pattern brings a regular form back into a compound, however far down the exception is.
pub spec fn Sources.carries_exceptions(self, word: Word, table: Table) -> Bool {
  every cell: Text, depth: Int {
    if @nearest_exception(word, cell, depth) is some(exception) { ends_in(table, cell, exception) }
  }
}
