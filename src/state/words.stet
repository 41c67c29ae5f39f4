// The committee's new words, and what each is built from.
part of state

pub data FromStem { stem: Form, pattern: Name }

// The first part of a compound is fixed letters, or another word's form, such as its genitive.
pub type FirstPart = letters(Form) | form_of(FormOf)
pub data FormOf { id: Text, cell: Name }

// A part's id is that of a new word or of a dictionary entry.
pub data Compound { first: FirstPart, head: Text }

pub type Build = stem(FromStem) | compound(Compound)
pub Build is Json { tag = :member("kind") }

// The ids of the words and entries that it's directly made of.
pub fn Build.part_ids(self) -> List<Text> {
  :compound(Compound { first, head }) = self else return []
  if first is :form_of(form) { [form.id, head] } else { [head] }
}

pub type Meaning = Text where 1 <= it.char_count() <= 2_000

// This isn't part of Meaning, since words that were saved with a blank one still have to open.
pub fn says_something(meaning: Str) -> Bool {
  meaning.chars.any(c => not c.is_space() and unicode.category(c) is not :control)
}

// A new word as members entered it. Its forms come from lexicon.stet.
pub data Word {
  build: Build,
  meaning: Meaning,
  exceptions: Table = Table(),
  revision: Int,
  saved: Stamp,
}

pub data WordIndexes { part: store.Index<Text>, pattern: store.Index<Text> }

pub WordIndexes is store.Indexes<Text, Word> {
  fn add_keys(edit self, _id: Text, word: Word) {
    for part in word.build.part_ids() { @part.add(part) }
    if word.build is :stem(from) { @pattern.add(from.pattern) }
  }
}

pub fn State.has_sources(self, build: Build) -> Bool {
  match build {
    :stem(from) => @patterns.has(from.pattern)
    :compound(_) => build.part_ids().all(id => @words.has(id) or @dictionary.has(id))
  }
}

pub fn State.is_part_of_compound(self, id: Str) -> Bool { @words.count_by(it => it.part, id) > 0 }

fn word_rules(before: State, after: State, edit tx: Tx) {
  kept_sources = tx.keeps_rule("what a word is built from exists", keeps_sources(before, after))
  proved require kept_sources

  gives_meanings = after.words.all_new_values(
    before.words,
    word => word.meaning,
    meaning => says_something(meaning),
  )
  kept_meanings = tx.keeps_rule("no word is given a blank meaning", gives_meanings)
  proved require kept_meanings

  kept_exceptions = tx.keeps_rule(
    "a change to what a word inherits keeps its exceptions",
    leaves_exceptions(before, after),
  )
  proved require kept_exceptions
}

fn keeps_sources(before: State, after: State) -> Bool {
  State { dictionary, words, .. } = after
  has_sources =
    words.all_new_values(before.words, word => word.build, build => after.has_sources(build))
  keeps_words = words.all_changes(before.words, (id, _, now) => {
    now is not none or not after.is_part_of_compound(id)
  })

  keeps_entries = dictionary.all_changes(before.dictionary, (id, _, now) => {
    now is not none or not after.is_part_of_compound(id)
  })

  has_sources and keeps_words and keeps_entries
}

// Whether nothing that a word can inherit from is corrected.
fn corrects_nothing(before: State, after: State) -> Bool {
  leaves_grammar(before, after)
    and after.dictionary.all_old_rows(before.dictionary, _ => false)
    and after.words.all_changes(before.words, (_, old_word, new_word) => {
      (some(was), some(now)) = (old_word, new_word) else return true
      was.build == now.build
    })
}

fn leaves_exceptions(before: State, after: State) -> Bool {
  corrects_nothing(before, after) or after.words.all_changes(before.words, (_, was, now) => {
    was is none or was?.exceptions == now?.exceptions
  })
}
