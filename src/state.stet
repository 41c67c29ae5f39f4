// The stored data, and the rules that every change to it has to pass.
import json { Json }
import server/saved_state { Tx }
import server/store
import ./inflection { Ending, Endings, Table, WordClass }
import ./spelling { Form, Name }
import ./vowels

pub const chair_role = 1

// Who did something, and when. It has their name, which outlasts their account.
pub data Stamp is Json { by: Text, at: Moment }

pub fn Stamp.new(tx: Tx) -> Stamp {
  member = tx.members.get(tx.user_id) else panic("a signed-in change is made for a member")
  Stamp { by: member.name, at: tx.now }
}

pub data VowelChange { rules: vowels.Rules, revision: Int, saved: Stamp }

pub data Pattern { class: WordClass, endings: Endings, revision: Int, saved: Stamp }

// An existing word. Its headword is the first form in its table.
pub data Entry { class: WordClass, table: Table }

pub data FromStem { stem: Form, pattern: Name }

pub type Build = stem(FromStem)
pub Build is Json { tag = :member("kind") }

pub type Meaning = Text where 1 <= it.char_count() <= 2_000

// A new word as members entered it. Its forms come from lexicon.stet.
pub data Word {
  build: Build,
  meaning: Meaning,
  exceptions: Table = Table(),
  revision: Int,
  saved: Stamp,
}

// A word in full, as readers get it.
pub data Edition is Json { headword: Text, class: WordClass, meaning: Text, table: Table }

pub type State {
  pub dictionary: store.Table<Text, Entry> = store.Table(),
  pub vowel_changes: store.Table<Text, VowelChange> = store.Table(),  // by name
  pub patterns: store.Table<Text, Pattern> = store.Table(),           // by name
  pub words: store.Table<Text, Word> = store.Table(),
}

pub State is store.Tables

pub fn State.has_vowel_changes(self, endings: [Ending]) -> Bool {
  endings.all(line => @vowel_changes.has(line.vowel_change else return true))
}

pub fn State.has_sources(self, build: Build) -> Bool {
  match build {
    :stem(from) => @patterns.has(from.pattern)
  }
}

pub const database = saved_state.Database<State>.new()

pub State is saved_state.Stored {
  keeps_members = true

  fn rules(before: State, after: State, edit tx: Tx) {
    // A new table won't compile until it's listed here.
    State { dictionary, vowel_changes, patterns, words } = after

    is_grammar_untouched = vowel_changes.all_changes(before.vowel_changes, (_, _, _) => false)
      and patterns.all_changes(before.patterns, (_, _, _) => false)
    is_untouched = is_grammar_untouched
      and dictionary.all_changes(before.dictionary, (_, _, _) => false)
      and words.all_changes(before.words, (_, _, _) => false)
    tx.guard_rule("only the committee changes its work", tx.user_id != "" or is_untouched)

    grammar_is_whole = vowel_changes.all_changes(
      before.vowel_changes,
      (_, _, new) => new is not none,
    )
      and patterns.all_changes(before.patterns, (_, _, new) => {
        new is some(pattern) and after.has_vowel_changes(pattern.endings)
      })

    tx.guard_rule("no pattern or vowel change goes missing", grammar_is_whole)

    has_sources =
      words.all_new_values(before.words, word => word.build, build => after.has_sources(build))
    tx.guard_rule("what a word is built from exists", has_sources)

    keeps_exceptions = words.all_changes(before.words, (_, old_word, new_word) => {
      match (old_word, new_word) {
        (some(was), some(now)) if was.exceptions != now.exceptions =>
          is_grammar_untouched and was.build == now.build
        else => true
      }
    })

    tx.guard_rule("a change to what a word inherits keeps its exceptions", keeps_exceptions)
  }
}
