// The errata that are waiting for release. A published word has one whenever what it would be now
// differs from what readers get, so a correction drafts them all at once, and undoing it drops
// them.
import json { Json }
import server/http { Request, SignedIn }
import server/verbs { Verbs }
import ./inflection { CellChange }
import ./inheritance { sources_of }
import ./lexicon { Status }
import ./paging { Listing, Page }
import ./state { database, Edition, State }

pub fn add_routes(edit router: http.Router<Text>) { router.read("GET /errata", list) }

// If a correction has left the word with no table, it has a `problem` in place of `corrected`.
pub data Erratum is Json {
  id: Text,
  status: Status,
  changes: List<CellChange>,
  published: Edition,
  corrected: Edition?,
  fingerprint: Text?,
  problem: Text?,
  orphan_cells: List<Text>,
}

pub fn erratum_for(state: State, id: Str) -> Erratum? {
  // A word has an erratum unless it would come out just as it was published.
  claim state.words.row(id) is some(word)
    and (result is none)
      == (lexicon.draft_of(state, word) is :ready(now) and state.is_as_published(id, now))

  // That implies this, which puts the rule from the readers' side: if a word has no erratum, they
  // have the forms that it inherits today.
  claim if result is none {
    state.words.row(id) is some(word)
      and state.published.row(id) is some(row)
      and sources_of(state).is_current(word, row.edition)
  }

  claim if result is some(erratum) {
    erratum.id == id
      and state.published.row(id) is some(row)
      and identical(erratum.published, row.edition)
      and (erratum.corrected is none) == (erratum.problem is not none)
  }

  claim if result is some(erratum) and erratum.corrected is some(now) {
    state.words.row(id) is some(word)
      and sources_of(state).is_current(word, now)
      and inflection.lists_changes(erratum.changes, erratum.published.table, now.table)
  }

  word = state.words.get(id) else panic("a published word is never removed")
  draft = lexicon.draft_of(state, word)
  status = lexicon.status_of(state, id, draft)
  if status is :published { return none }

  published = state.published.get(id)?.edition else panic("it's asked only of a published word")
  corrected = draft.edition()
  Erratum {
    id,
    status,
    changes: if corrected is some(now) {
      inflection.changes(published.table, now.table)
    } else {
      []
    },
    published,
    corrected,
    fingerprint: draft.fingerprint(),
    problem: draft.problem(),
    orphan_cells: lexicon.orphan_cells(state, word, draft),
  }
}

// Whatever a correction edits, a published word that had no erratum gets one if the correction
// changes its edition or its makeup or leaves it with no table, and otherwise gets none. This
// follows from the first claim of `erratum_for`, and is here to state the rule as NOTES.md does.
pub proof fn drafts_for_just_what_changes(before: State, after: State, id: Str) {
  require identical(after.published.row(id), before.published.row(id))
  require identical(after.published_parts, before.published_parts)
  claim if erratum_for(before, id) returns none and erratum_for(after, id) returns drafted {
    before.words.row(id) is some(old_word)
      and after.words.row(id) is some(new_word)
      and lexicon.draft_of(before, old_word) is :ready(was)
      and (drafted is none)
        == (lexicon.draft_of(after, new_word) is :ready(now) and now.reads_as(was))
  }
}

// A proof can't tell which rows are on which page, so only tests show that none is left out.
fn list(_: SignedIn<Text>, request: Request, page: Page) -> Listing<Erratum> {
  database.read(request, state => {
    Listing(state.published.all().page(page.from, page.limit, (id, _) => erratum_for(state, id)))
  })
}
