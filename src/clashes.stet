// Finds the forms that a word shares with other words.
import json { Json }
import ./inflection { Table }
import ./lexicon
import ./state { Edition, Publication, State }

// Where the other word is. A clash with one that's only `accepted` holds a word back just when the
// two are in one batch, or once the other is out.
pub type Source = dictionary | published | accepted

pub data Clash is Json {
  form: Text,
  cells: List<Text>,
  other: Text,
  other_headword: Text,
  other_cells: List<Text>,
  source: Source,
  is_accepted: Bool,
}

data Rival { id: Text, source: Source, headword: Text, table: Table }

fn rivals(state: State, keys: [Text]) -> List<Rival> {
  var entries = Set<Text>(), published = Set<Text>(), accepted = Set<Text>()
  for key in keys {
    entries.extend(state.dictionary.all_with_key(it => it.form, key).keys())
    published.extend(state.published.all_with_key(it => it.form, key).keys())
    accepted.extend(state.acceptances.all_with_key(it => it.form, key).keys())
  }

  var found = List<Rival>()
  for (id, entry) in state.dictionary.get_all(entries.keys()) {
    found.push(Rival { id, source: :dictionary, headword: entry.headword(), table: entry.table })
  }

  for (id, Publication { edition, .. }) in state.published.get_all(published.keys()) {
    found.push(Rival { id, source: :published, headword: edition.headword, table: edition.table })
  }

  for (id, word) in state.words.get_all(accepted.keys()) {
    if lexicon.draft_of(state, word) is :ready(candidate) and state.is_accepted(id, candidate) {
      Edition { headword, table, .. } = candidate.edition
      found.push(Rival { id, source: :accepted, headword, table })
    }
  }

  found
}

// The clashes that the word `id` has if this is its edition.
pub fn of(state: State, id: Str, edition: Edition) -> List<Clash> {
  own = inflection.cells_by_key(edition.table)
  var clashes = List<Clash>()
  for rival in rivals(state, own.keys()) {
    if rival.id == id { continue }
    for form, other_cells in inflection.cells_by_key(rival.table) {
      cells = own.get(form) else continue
      clashes.push(Clash {
        form,
        cells,
        other: rival.id,
        other_headword: rival.headword,
        other_cells,
        source: rival.source,
        is_accepted: state.is_clash_accepted(id, rival.id, form, edition, cells),
      })
    }
  }

  clashes
}
