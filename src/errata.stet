// The errata that are waiting for release. A published word has one whenever what it would be now
// differs from what readers get, so a correction drafts them all at once, and undoing it drops
// them.
import json { Json }
import server/http { Request, SignedIn }
import server/verbs { Verbs }
import ./inflection { CellChange }
import ./lexicon { Status }
import ./paging { Listing, Page }
import ./state { database, Edition, State }

pub fn add_routes(edit router: http.Router<Text>) { router.read("GET /errata", list) }

// If a correction has left the word with no table, it has a `problem` in place of `corrected`.
data Erratum is Json {
  id: Text,
  status: Status,
  changes: List<CellChange>,
  published: Edition,
  corrected: Edition?,
  fingerprint: Text?,
  problem: Text?,
}

fn erratum_for(state: State, id: Str, published: Edition) -> Erratum? {
  word = state.words.get(id) else panic("a published word is never removed")
  draft = lexicon.draft_of(state, word)
  corrected = draft.edition()
  if corrected == some(published) { return none }
  Erratum {
    id,
    status: lexicon.status_of(state, id, draft),
    changes: if corrected is some(now) {
      inflection.changes(published.table, now.table)
    } else {
      []
    },
    published,
    corrected,
    fingerprint: corrected?.fingerprint(),
    problem: draft.problem(),
  }
}

fn list(_: SignedIn<Text>, request: Request, page: Page) -> Listing<Erratum> {
  database.read(request, state => {
    Listing(
      state.published.all()
        .page(page.from, page.limit, (id, row) => erratum_for(state, id, row.edition))
    )
  })
}
