// The routes that anyone may read. They show only what has been released, which privacy.stet proves
// of the `pub` functions here, so a handler does nothing but call one.
import error
import json { Json }
import server/http { Anyone, Request }
import server/verbs { Verbs }
import ./inflection { CellChange, has_form }
import ./paging { Listing, Page }
import ./spelling
import ./state { Batch, database, Edition, Publication, Releases, State }

pub fn add_routes(edit router: http.Router<Text>) {
  router.read("GET /forms/:form", show_form)
  router.read("GET /published", list_words)
  router.read("GET /published/:id", show_word)
  router.read("GET /batches", list_batches)
  router.read("GET /batches/:number", show_batch)
  router.read("GET /batches/:number/words", list_releases)
}

// `cells` are the ones that have the form.
pub data Found is Json { id: Text, cells: List<Text>, batch: Int, edition: Edition }

fn words_with(state: State, form: Str) -> List<Found> {
  // Every published word that has the form is found.
  claim every id: Text {
    if state.published.row(id) is some(row) and has_form(row.edition.table, spelling.key_of(form)) {
      any found in result { found.id == id }
    }
  }

  // Each word that's found has the form, and is shown as it was published.
  claim every found in result {
    state.published.row(found.id) is some(row)
      and identical(found.edition, row.edition)
      and found.batch == row.batch
      and has_form(row.edition.table, spelling.key_of(form))
  }

  // It names every cell that has the form, and no other.
  claim every found in result {
    every cell: Text {
      found.cells.has(cell)
        == inflection.is_in_cell(found.edition.table, spelling.key_of(form), cell)
    }
  }

  key = spelling.key_of(form)
  state.published.all_with_key(it => it.form, key).to_list().map(((id, publication)) => {
    cells = inflection.cells_by_key(publication.edition.table).get(key)
      else panic("it's indexed by this form")
    Found { id, cells, batch: publication.batch, edition: publication.edition }
  })
}

// `batch` last removed the form, and `cells` had it just before. The `edition` is today's.
pub data Replaced is Json {
  id: Text,
  cells: List<Text>,
  batch: Int,
  reason: Text?,
  edition: Edition,
}

// The published words that once had the form, and lack it now.
fn words_that_lost(state: State, form: Str) -> List<Replaced> {
  key = spelling.key_of(form)

  // The keys come in the order of their batches, so each word is left with its last.
  var last_removal = Map<Text, Int>()
  for (batch, id) in state.releases.all_with_key(it => it.form, key).keys() {
    last_removal[id] = batch
  }

  last_removal.keys().sorted().filter_map(id => {
    edition = state.published.get(id)?.edition else panic("a published word is never removed")
    if inflection.keys_of(edition.table).has(key) { return none }
    batch = last_removal[id]
    was = state.releases.get((batch, id))?.replaces else panic("only an erratum removes a form")
    cells = inflection.cells_by_key(was.table).get(key) else panic("it's indexed by this form")
    Replaced { id, cells, batch, reason: state.batches.get(batch)?.reason, edition }
  })
}

pub data Lookup is Json { words: List<Found>, replaced: List<Replaced> }

pub fn look_up(state: State, form: Str) -> Lookup {
  Lookup { words: words_with(state, form), replaced: words_that_lost(state, form) }
}

// This has no pages, so that one answer has every word.
fn show_form(_: Anyone, request: Request, form: Str) -> Lookup {
  database.read(request, state => look_up(state, form))
}

pub data PublishedWord is Json { id: Text, batch: Int, edition: Edition }

fn word_view(id: Str, publication: Publication) -> PublishedWord {
  PublishedWord { id, batch: publication.batch, edition: publication.edition }
}

pub fn words(state: State, page: Page) -> Listing<PublishedWord> {
  Listing(state.published.all().page(page.from, page.limit, (id, row) => word_view(id, row)))
}

fn list_words(_: Anyone, request: Request, page: Page) -> Listing<PublishedWord> {
  database.read(request, state => words(state, page))
}

pub fn word(state: State, id: Str) -> PublishedWord {
  word_view(id, error.found(state.published.get(id)))
}

fn show_word(_: Anyone, id: Str) -> PublishedWord { word(database.state(), id) }

pub data BatchView is Json {
  number: Int,
  title: Text,
  reason: Text?,
  released_at: Moment,
  size: Int,
}

fn batch_view(releases: Releases, number: Int, row: Batch) -> BatchView {
  size = releases.count_under(number)
  BatchView { number, title: row.title, reason: row.reason, released_at: row.released.at, size }
}

pub fn batches(state: State, page: Page) -> Listing<BatchView> {
  releases = state.releases
  newest_first = state.batches.all().reversed()
  Listing(
    newest_first.page(page.from, page.limit, (number, row) => batch_view(releases, number, row))
  )
}

fn list_batches(_: Anyone, request: Request, page: Page) -> Listing<BatchView> {
  database.read(request, state => batches(state, page))
}

pub fn batch(state: State, number: Int) -> BatchView {
  batch_view(state.releases, number, error.found(state.batches.get(number)))
}

fn show_batch(_: Anyone, request: Request, number: Int) -> BatchView {
  database.read(request, state => batch(state, number))
}

// Only an erratum has `replaces` and `changes`.
pub data ReleaseView is Json {
  id: Text,
  edition: Edition,
  replaces: Edition?,
  changes: List<CellChange>?,
}

pub fn batch_words(state: State, number: Int, page: Page) -> Listing<ReleaseView> {
  _ = error.found(state.batches.get(number))
  Listing(state.releases.all().under(number).page(page.from, page.limit, ((_, id), row) => {
    changes = row.replaces.map(was => inflection.changes(was.table, row.edition.table))
    ReleaseView { id, edition: row.edition, replaces: row.replaces, changes }
  }))
}

fn list_releases(_: Anyone, request: Request, number: Int, page: Page) -> Listing<ReleaseView> {
  database.read(request, state => batch_words(state, number, page))
}
