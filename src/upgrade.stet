// Fills in the parts of words that were published or accepted before those were recorded. Their
// builds weren't kept, so this has to use today's, without showing readers a change that's waiting.
import server/rules
import ./lexicon
import ./parts
import ./state { Acceptance, database, State }

// Each word is done once, so a start that's cut short carries on at the next.
pub fn add_parts_and_makeups() {
  for ids in lacking_parts(database.state()).chunks(100) {
    database.change(rules.no_caller(), (state, _) => add_parts(edit state, ids))
  }

  for ids in lacking_makeups(database.state()).chunks(100) {
    database.change(rules.no_caller(), (state, _) => add_makeups(edit state, ids))
  }
}

fn lacking_parts(state: State) -> List<Text> {
  state.published.all().keys().filter(id => not state.published_parts.has(id))
}

// A word that has an erratum gets none, since its build may have changed with it.
fn add_parts(edit state: State, ids: [Text]) {
  claim if succeeds {
    every id: Text {
      identical(state.published_parts.row(id), (old state).published_parts.row(id))
        or (state.published_parts.row(id) is some(added)
          and state.published.row(id) is some(row)
          and every part in added { state.may_show(part, row.edition.table) })
    }
  }

  before = copy state
  for id in ids {
    edition = before.published.get(id)?.edition else panic("a published word is never removed")
    word = before.words.get(id) else panic("a published word is never removed")
    has_erratum = lexicon.draft_of(before, word).edition() != some(edition)
    state.published_parts.insert(
      id,
      if has_erratum { [] } else { parts.of(before, word.build, edition) },
    )
  }
}

fn lacking_makeups(state: State) -> List<Text> {
  state.acceptances.all().keys().filter(id => state.acceptances.get(id)?.makeup is none)
}

fn add_makeups(edit state: State, ids: [Text]) {
  for id in ids {
    acceptance = state.acceptances.get(id) else panic("it has just been listed")
    if acceptance.makeup is not none { panic("it has just been listed as having none") }
    state.acceptances.put(id, Acceptance { ..acceptance, makeup: state.makeup_of(id) })
  }
}
