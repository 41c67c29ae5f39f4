// Fills in the parts of words that were published or accepted before those were recorded. Their
// builds weren't kept, so this has to use today's, without showing readers a change that's waiting.
import server/rules
import ./inflection { join, with_exceptions }
import ./lexicon
import ./parts
import ./state { Acceptance, database, Part, Publication, State, Word }

// Each word is done once, so a start that's cut short carries on at the next.
pub fn add_missing_parts() {
  for ids in lacking_parts(database.state()).chunks(100) {
    database.change(rules.no_caller(), (state, _) => add_parts(edit state, ids))
  }

  for ids in lacking_makeups(database.state()).chunks(100) {
    database.change(rules.no_caller(), (state, _) => add_makeups(edit state, ids))
  }
}

fn lacking_parts(state: State) -> List<Text> {
  state.published.all().keys().filter(id => not state.published_parts.has(id))
}

fn add_parts(edit state: State, ids: [Text]) {
  for id in ids {
    publication = state.published.get(id) else panic("a published word is never removed")
    word = state.words.get(id) else panic("a published word is never removed")
    state.published_parts.insert(id, released_parts(state, word, publication))
  }
}

// This is empty if today's parts may not be those that were released.
fn released_parts(state: State, word: Word, publication: Publication) -> List<Part> {
  Publication { edition, batch } = publication
  found = parts.of(state, word.build, edition)
  [first, head] = found else return []
  table = lexicon.draft_of(state, word).edition()?.table
  if table == some(edition.table) { return found }

  // An erratum is waiting. It may come from a new build, or from a change to one of the parts.
  released = state.batches.get(batch)?.released else panic("a batch is never removed")
  is_same_build =
    word.saved.at < released.at or table == some(with_exceptions(edition.table, word.exceptions))
  (some(letters), some(headword)) = (first.text, head.text) else return []
  if is_same_build and join(letters, headword) == edition.headword { found } else { [] }
}

fn lacking_makeups(state: State) -> List<Text> {
  state.acceptances.all().keys().filter(id => state.acceptances.get(id)?.makeup is none)
}

fn add_makeups(edit state: State, ids: [Text]) {
  for id in ids {
    acceptance = state.acceptances.get(id) else panic("no route is served yet")
    if acceptance.makeup is not none { panic("no route is served yet") }
    state.acceptances.put(id, Acceptance { ..acceptance, makeup: state.makeup_of(id) })
  }
}
