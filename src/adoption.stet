// What adopting a correction does to the words. A preview does the same to a copy of the state, so
// the two can't differ.
import json { Json }
import ./clashes { Clash }
import ./grammar
import ./inflection { CellChange, Table }
import ./inheritance { sources_of }
import ./lexicon { Draft, Status }
import ./state { Acceptance, Candidate, Edition, GrammarEdit, Makeup, Stamp, State, Word }

fn patterns_reached(state: State, change: GrammarEdit) -> List<Text> {
  match change {
    :pattern(new) => [new.name]
    :vowel_change(new) => state.patterns.all().to_list().filter_map(((name, pattern)) => {
      if pattern.endings.any(line => line.vowel_change == some(new.name)) { name } else { none }
    })
  }
}

// The words that inherit from what's edited, by id. Other writers wait for an adoption, so it
// mustn't inflect all the rest.
fn heirs(state: State, change: GrammarEdit) -> List<Text> {
  var found = Set<Text>(), pending = List<Text>()
  for name in patterns_reached(state, change) {
    pending.append(state.words.all_with_key(it => it.pattern, name).keys())
  }

  while pending.pop() is some(id) {
    if found.has(id) { continue }
    pending.append(state.words.all_with_key(it => it.part, id).keys())
    found.add(id)
  }

  found.keys().sorted()
}

// A word's drafts, before and after an edit that changes it.
pub data Changed { was: Draft, now: Draft }

// Whether a draft that has a table is the word, with the forms that it inherits in that state.
spec fn is_draft_of(state: State, word: Word, draft: Draft) -> Bool {
  if draft is :ready(candidate) {
    sources_of(state).is_current(word, candidate.edition)
      and candidate.makeup == word.build.makeup()
  }
}

spec fn are_drafts(before: State, after: State, id: Str, drafts: Changed) -> Bool {
  before.words.row(id) is some(word)
    and is_draft_of(before, word, drafts.was)
    and is_draft_of(after, word, drafts.now)
}

fn changed_words(before: State, after: State, ids: [Text]) -> Map<Text, Changed> {
  claim every id, drafts in result { are_drafts(before, after, id, drafts) }

  var changed = Map<Text, Changed>()
  for id in ids {
    word = before.words.get(id) else panic("an index lists only rows that exist")
    (was, now) = (lexicon.draft_of(before, word), lexicon.draft_of(after, word))
    if was != now { changed[id] = Changed { was, now } }
  }

  changed
}

// Whether the committee had agreed to the word as it was, and it's now something new to readers.
spec fn earns_acceptance(before: State, id: Str, drafts: Changed) -> Bool {
  drafts.was is :ready(was)
    and drafts.now is :ready(now)
    and (before.is_as_published(id, was) or before.is_as_accepted(id, was))
    and not before.is_as_published(id, now)
}

fn candidate_to_accept(before: State, id: Str, drafts: Changed) -> Candidate? {
  claim (result is not none) == earns_acceptance(before, id, drafts)
  claim if result is some(candidate) { drafts.now is :ready(now) and identical(candidate, now) }

  if lexicon.status_of(before, id, drafts.was) is :proposed | :erratum_drafted { return none }
  :ready(candidate) = drafts.now else return none
  if before.is_published(id, candidate) { none } else { candidate }
}

// Makes the edit and records the acceptances. Returns the words that it changed, in order of id.
pub fn carry_out(edit state: State, change: GrammarEdit, stamp: Stamp) -> Map<Text, Changed> {
  // It touches no word, ruling or publication.
  claim identical(state, State {
    ..old state,
    patterns: state.patterns,
    vowel_changes: state.vowel_changes,
    acceptances: state.acceptances,
  })

  claim if succeeds {
    every id, drafts in result { are_drafts(old state, state, id, drafts) }
  }

  claim if succeeds {
    every id: Text {
      if result.get(id) is some(drafts) and earns_acceptance(old state, id, drafts) {
        state.acceptances.row(id) is some(row)
          and row.stamp == stamp
          and drafts.now is :ready(now)
          and identical(row.edition, now.edition)
          and state.words.row(id) is some(word)
          and row.makeup == some(word.build.makeup())
      } else {
        identical(state.acceptances.row(id), (old state).acceptances.row(id))
      }
    }
  }

  before = copy state
  grammar.save(edit state, change, stamp)
  changed = changed_words(before, state, heirs(before, change))
  for id, drafts in changed {
    candidate = candidate_to_accept(before, id, drafts) else continue
    state.acceptances.put(id, Acceptance(candidate, stamp))
  }

  changed
}

// The state as it would be just after adoption, and the words that would have changed.
pub fn rehearse(state: State, change: GrammarEdit) -> (State, Map<Text, Changed>) {
  var after = copy state
  nobody = Stamp { by: "", at: Moment.epoch() }  // A preview shows no stamp.
  changed = carry_out(edit after, change, nobody)
  (after, changed)
}

pub data Previewed {
  id: Text,
  changes: List<CellChange>,
  status: Status,
  edition: Edition?,
  problem: Text?,
  orphan_cells: List<Text>,
  clashes: List<Clash>,
  makeup: Makeup = :stem,
}

pub Previewed is Json { skip makeup }

// What this adds to its correction's fingerprint. Members aren't sent the makeup, but an adoption's
// acceptance covers it.
pub fn Previewed.spelled_out(self) -> Text { json.encode(self) + @makeup.spelled_out() }

// As in an erratum, a word that's left with no table has a `problem` in place of `changes`.
fn Changed.cells(self) -> List<CellChange> {
  :ready(now) = @now else return []
  inflection.changes(@was.edition()?.table else Table(), now.edition.table)
}

pub fn preview(after: State, id: Str, drafts: Changed) -> Previewed {
  word = after.words.get(id) else panic("an adoption removes no word")
  edition = drafts.now.edition()
  Previewed {
    id,
    changes: drafts.cells(),
    status: lexicon.status_of(after, id, drafts.now),
    edition,
    problem: drafts.now.problem(),
    orphan_cells: lexicon.orphan_cells(after, word, drafts.now),
    clashes: if edition is some(now) { clashes.of(after, id, now) } else { [] },
    makeup: word.build.makeup(),
  }
}
