// The stored data, and the rules that every change to it has to pass.
part state/grammar, state/rulings
part state/words
part state/dictionary
part state/editions
part state/acceptances
part state/releases
part state/parts
part state/indexes

import codec
import json { Json }
import sha256
import unicode
import server/saved_state { Tx }
import server/store
import ./inflection { Ending, Endings, has_form, is_in_cell, Table, WordClass }
import ./inheritance
import ./lexicon
import ./spelling { Form, Name }
import ./vowels

pub const chair_role = 1

fn is_by_chair(tx: Tx) -> Bool { tx.role >= chair_role }

// Who did something, and when. It has their name, which outlasts their account.
pub data Stamp is Json { by: Text, at: Moment }

pub fn Stamp.new(tx: Tx) -> Stamp {
  member = tx.members.get(tx.user_id) else panic("a signed-in change is made for a member")
  Stamp { by: member.name, at: tx.now }
}

// `released` has the number of the batch.
pub type Stage = proposed | adopted | released(Int)

pub data Correction { reason: Text, change: GrammarEdit, stage: Stage }

pub type State {
  pub dictionary: store.Table<Text, Entry, store.InMemory, ByForm> = store.Table(),
  pub vowel_changes: store.Table<Text, VowelChange> = store.Table(),  // by name
  pub patterns: store.Table<Text, Pattern> = store.Table(),           // by name
  pub words: store.Table<Text, Word, store.InMemory, WordIndexes> = store.Table(),

  // By the word.
  pub acceptances: store.Table<Text, Acceptance, store.InMemory, ByForm> = store.Table(),

  // By the word, the other word, the form's key and the ruling's number from 1.
  pub clash_acceptances: store.Table<(Text, Text, Text, Int), ClashAcceptance> = store.Table(),

  // By their numbers from 1. The last number is kept, since its correction may be withdrawn.
  pub corrections: store.Table<Int, Correction> = store.Table(),
  pub last_correction: Int = 0,

  // The published words that an adoption changed, by the correction and the word. Each has the
  // number of the batch that it was last in then.
  pub corrected_words: store.Table<(Int, Text), Int> = store.Table(),

  // What readers see: by the word, by the batch's number from 1, and by both.
  pub published: store.Table<Text, Publication, store.InMemory, ByForm> = store.Table(),
  pub batches: store.Table<Int, Batch> = store.Table(),
  pub releases: Releases = store.Table(),

  // Each published word's parts, which a word from a stem has none of.
  pub published_parts: store.Table<Text, List<Part>> = store.Table(),
}

pub State is store.Tables { clash_acceptances as store.key_version(2, by: first_ruling) }

// In version 1, a clash had at most one ruling.
fn first_ruling(clash: (Text, Text, Text)) -> (Text, Text, Text, Int)? {
  (clash.0, clash.1, clash.2, 1)
}

pub const database = saved_state.Database<State>.new()

pub State is saved_state.Stored {
  keeps_members = true

  // Each rule guards every change, and those with a `proved require` are proved for every route.
  fn rules(before: State, after: State, edit tx: Tx) {
    // A proof doesn't know that a signed-in caller's id is never "".
    is_allowed = tx.user_id != "" or leaves_drafts(before, after)
    tx.guard_rule("only the committee changes its work", is_allowed)
    grammar_rules(before, after, edit tx)
    word_rules(before, after, edit tx)
    dictionary_rules(before, after, edit tx)
    acceptance_rules(before, after, edit tx)
    release_rules(before, after, edit tx)
    part_rules(before, after, edit tx)
    ruling_rules(before, after, edit tx)

    kept_numbers =
      tx.keeps_rule("a correction's number isn't reused", numbers_corrections(before, after))
    proved require kept_numbers

    kept_corrections = tx.keeps_rule(
      "a correction only moves on, and stays once it's adopted",
      keeps_corrections(before, after),
    )
    proved require kept_corrections

    kept_whole = tx.keeps_rule(
      "a correction's batch has all of its waiting errata",
      releases_whole(before, after),
    )
    proved require kept_whole

    kept_reasons = tx.keeps_rule(
      "a batch has a reason only if it releases that correction",
      shows_released_reasons(before, after),
    )
    proved require kept_reasons
  }
}

fn leaves_drafts(before: State, after: State) -> Bool {
  // A new table won't compile until it's listed here. The last five are the chair's.
  State {
    dictionary,
    vowel_changes: _,
    patterns: _,
    words,
    acceptances,
    corrections,
    last_correction,
    corrected_words,
    clash_acceptances: _,
    published: _,
    batches: _,
    releases: _,
    published_parts: _,
  } = after

  leaves_grammar(before, after)
    and dictionary.all_changes(before.dictionary, (_, _, _) => false)
    and words.all_changes(before.words, (_, _, _) => false)
    and acceptances.all_changes(before.acceptances, (_, was, now) => only_gains_makeup(was, now))
    and corrections.all_changes(before.corrections, (_, _, _) => false)
    and last_correction == before.last_correction
    and corrected_words.all_changes(before.corrected_words, (_, _, _) => false)
}

// This is what upgrade.stet does, with nobody signed in.
fn only_gains_makeup(old_row: Acceptance?, new_row: Acceptance?) -> Bool {
  (some(was), some(now)) = (old_row, new_row) else return false
  was.makeup is none and was.edition == now.edition and was.stamp == now.stamp
}

fn numbers_corrections(before: State, after: State) -> Bool {
  before.last_correction <= after.last_correction
    and after.corrections.all_changes(before.corrections, (number, was, _) => {
      was is not none or before.last_correction < number <= after.last_correction
    })
}

fn keeps_corrections(before: State, after: State) -> Bool {
  after.corrections.all_changes(before.corrections, (_, old_row, new_row) => {
    was = old_row else return new_row?.stage is some(:proposed)
    now = new_row else return was.stage is :proposed
    was.reason == now.reason
      and was.change == now.change
      and (was.stage, now.stage) is (:proposed, :adopted) | (:adopted, :released(_))
  })
}

// Whether the correction's adoption changed this published word, which has been in no batch since,
// and wouldn't now come out as it was published.
pub spec fn State.is_waiting(self, number: Int, id: Str) -> Bool {
  @published.row(id) is some(row)
    and @corrected_words.row((number, id)) == some(row.batch)
    and @words.row(id) is some(word)
    and not (lexicon.draft_of(self, word) is :ready(now) and @is_as_published(id, now))
}

fn State.has_erratum_since(self, id: Str, batch: Int) -> Bool {
  claim every number: Int {
    if @corrected_words.row((number, id)) == some(batch) { result == @is_waiting(number, id) }
  }

  @published.get(id) is some(publication)
    and publication.batch == batch
    and @words.get(id) is some(word)
    and not (lexicon.draft_of(self, word) is :ready(now) and @is_published(id, now))
}

fn leaves_none_waiting(before: State, after: State, number: Int, batch: Int) -> Bool {
  claim result == every id: Text {
    if before.is_waiting(number, id) { after.published.row(id)?.batch == some(batch) }
  }

  rows = before.corrected_words.all().under(number).to_list()
  for at, ((_, id), last) in rows {
    invariant every i in 0..at {
      if before.is_waiting(number, rows[i].0.1) {
        after.published.row(rows[i].0.1)?.batch == some(batch)
      }
    }

    prove before.corrected_words.row((number, id)) == some(last)
    is_out = after.published.get(id)?.batch == some(batch)
    if not is_out and before.has_erratum_since(id, last) { return false }
  }

  prove every id: Text {
    if before.corrected_words.row((number, id)) is not none {
      any (key, _) in rows { key == (number, id) }
    }
  }

  true
}

fn releases_whole(before: State, after: State) -> Bool {
  after.corrections.all_changes(before.corrections, (number, _, now) => {
    some(:released(batch)) = now?.stage else return true
    after.batches.has(batch)
      and not before.batches.has(batch)
      and leaves_none_waiting(before, after, number, batch)
  })
}

fn shows_released_reasons(before: State, after: State) -> Bool {
  after.batches.all_changes(before.batches, (batch, _, now) => {
    reason = now?.reason else return true
    after.corrections.all()
      .values()
      .any(row => row.stage == :released(batch) and row.reason == reason)
  })
}
