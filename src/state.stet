// The stored data, and the rules that every change to it has to pass. Each subject's types and
// rules are in a part of this module, in state/.
part state/acceptances
part state/corrections
part state/dictionary
part state/editions
part state/grammar
part state/indexes
part state/parts
part state/releases
part state/rulings
part state/words

import codec
import json { Json }
import sha256
import unicode
import server/saved_state { Tx }
import server/store
import ./inflection { Ending, Endings, has_form, is_in_cell, Table, WordClass }
import ./inheritance
import ./lexicon
import ./spelling { Form, Name }
import ./vowels

pub const chair_role = 1

fn is_by_chair(tx: Tx) -> Bool { tx.role >= chair_role }

// Who did something, and when. It has their name, which outlasts their account.
pub data Stamp is Json { by: Text, at: Moment }

pub fn Stamp.new(tx: Tx) -> Stamp {
  member = tx.members.get(tx.user_id) else panic("a signed-in change is made for a member")
  Stamp { by: member.name, at: tx.now }
}

pub type State {
  pub dictionary: store.Table<Text, Entry, store.InMemory, ByForm> = store.Table(),
  pub vowel_changes: store.Table<Text, VowelChange> = store.Table(),  // by name
  pub patterns: store.Table<Text, Pattern> = store.Table(),           // by name
  pub words: store.Table<Text, Word, store.InMemory, WordIndexes> = store.Table(),

  // By the word.
  pub acceptances: store.Table<Text, Acceptance, store.InMemory, ByForm> = store.Table(),

  // By the word, the other word, the form's key and the ruling's number from 1.
  pub rulings: store.Table<(Text, Text, Text, Int), Ruling> = store.Table(),

  // By their numbers from 1. The last number is kept, since its correction may be withdrawn.
  pub corrections: store.Table<Int, Correction> = store.Table(),
  pub last_correction: Int = 0,

  // The published words that an adoption changed, by the correction and the word. Each has the
  // number of the batch that it was last in then.
  pub corrected_words: store.Table<(Int, Text), Int> = store.Table(),

  // What readers see: by the word, by the batch's number from 1, and by both.
  pub published: store.Table<Text, Publication, store.InMemory, ByForm> = store.Table(),
  pub batches: store.Table<Int, Batch> = store.Table(),
  pub releases: Releases = store.Table(),

  // Each published word's parts, which a word from a stem has none of.
  pub published_parts: store.Table<Text, List<Part>> = store.Table(),
}

pub State is store.Tables {
  rulings as store.named("clash_acceptances").key_version(2, by: first_ruling)
}

// In version 1, a clash had at most one ruling.
fn first_ruling(clash: (Text, Text, Text)) -> (Text, Text, Text, Int)? {
  (clash.0, clash.1, clash.2, 1)
}

pub const database = saved_state.Database<State>.new()

pub State is saved_state.Stored {
  keeps_members = true

  // Each rule guards every change, and those with a `proved require` are proved for every route.
  fn rules(before: State, after: State, edit tx: Tx) {
    // A proof doesn't know that a signed-in caller's id is never "".
    is_allowed = tx.user_id != "" or leaves_drafts(before, after)
    tx.guard_rule("only the committee changes its work", is_allowed)

    is_chair = is_by_chair(tx)
    chair_corrects = after.dictionary.all_old_rows(before.dictionary, _ => is_chair)
    kept_dictionary =
      tx.keeps_rule("only the chair corrects or removes an existing word", chair_corrects)

    // Keep a `proved require` here. Only a function that has one passes on those below to the
    // routes.
    proved require kept_dictionary

    grammar_rules(before, after, edit tx)
    word_rules(before, after, edit tx)
    acceptance_rules(before, after, edit tx)
    release_rules(before, after, edit tx)
    part_rules(before, after, edit tx)
    ruling_rules(before, after, edit tx)
    correction_rules(before, after, edit tx)
  }
}

fn leaves_drafts(before: State, after: State) -> Bool {
  // A new table won't compile until it's listed here. The last five are the chair's.
  State {
    dictionary,
    vowel_changes: _,
    patterns: _,
    words,
    acceptances,
    corrections,
    last_correction,
    corrected_words,
    rulings: _,
    published: _,
    batches: _,
    releases: _,
    published_parts: _,
  } = after

  leaves_grammar(before, after)
    and dictionary.all_changes(before.dictionary, (_, _, _) => false)
    and words.all_changes(before.words, (_, _, _) => false)
    and acceptances.all_changes(before.acceptances, (_, was, now) => only_gains_makeup(was, now))
    and corrections.all_changes(before.corrections, (_, _, _) => false)
    and last_correction == before.last_correction
    and corrected_words.all_changes(before.corrected_words, (_, _, _) => false)
}

// This is what upgrade.stet does, with nobody signed in.
fn only_gains_makeup(old_row: Acceptance?, new_row: Acceptance?) -> Bool {
  (some(was), some(now)) = (old_row, new_row) else return false
  was.makeup is none and was.edition == now.edition and was.stamp == now.stamp
}
