// The routes that anyone may read. They show only what has been released, which privacy.stet proves
// of the `pub` functions here, so a handler does nothing but call one.
import error
import json { Json }
import server/http { Anyone, Request }
import server/verbs { Verbs }
import ./inflection { CellChange, has_form }
import ./paging { Listing, Page }
import ./spelling
import ./state { Batch, database, Edition, Publication, Releases, State }

pub fn add_routes(edit router: http.Router<Text>) {
  router.read("GET /forms/:form", show_form)
  router.read("GET /published", list_words)
  router.read("GET /published/:id", show_word)
  router.read("GET /batches", list_batches)
  router.read("GET /batches/:number", show_batch)
  router.read("GET /batches/:number/words", list_releases)
}

pub data PartView is Json { text: Text?, cell: Text?, id: Text? }

// Whether these are the parts that the word was released with. A compound may be released before
// its parts, and those have no id until readers can open them.
spec fn are_parts_of(state: State, id: Str, shown: [PartView]) -> Bool {
  state.published_parts.row(id) is some(parts)
    and shown.size == parts.size
    and every i, part in parts {
      shown[i].text == part.text
        and shown[i].cell == (if part.text is none { none } else { part.cell })
        and if part.source is some(source) and state.published.row(source) is not none {
          shown[i].id == some(source)
        } else {
          shown[i].id is none
        }
    }
}

fn parts_of(state: State, id: Str) -> List<PartView> {
  claim are_parts_of(state, id, result)

  parts = state.published_parts.get(id) else panic("each published word's parts are recorded")
  parts.map(part => {
    is_published = part.source is some(source) and state.published.has(source)
    cell = if part.text is none { none } else { part.cell }
    PartView { text: part.text, cell, id: if is_published { part.source } else { none } }
  })
}

// `cells` are the ones that have the form.
pub data Found is Json {
  id: Text,
  cells: List<Text>,
  batch: Int,
  edition: Edition,
  parts: List<PartView>,
}

fn words_with(state: State, form: Str) -> List<Found> {
  // Every published word that has the form is found.
  claim every id: Text {
    if state.published.row(id) is some(row) and has_form(row.edition.table, spelling.key_of(form)) {
      any found in result { found.id == id }
    }
  }

  // Each word that's found has the form, and is shown as it was published.
  claim every found in result {
    state.published.row(found.id) is some(row)
      and identical(found.edition, row.edition)
      and found.batch == row.batch
      and has_form(row.edition.table, spelling.key_of(form))
  }

  claim every found in result { are_parts_of(state, found.id, found.parts) }

  // It names every cell that has the form, and no other.
  claim every found in result {
    every cell: Text {
      found.cells.has(cell)
        == inflection.is_in_cell(found.edition.table, spelling.key_of(form), cell)
    }
  }

  key = spelling.key_of(form)
  state.published.all_with_key(it => it.form, key).to_list().map(((id, publication)) => {
    cells = inflection.cells_by_key(publication.edition.table).get(key)
      else panic("it's indexed by this form")
    Found {
      id,
      cells,
      batch: publication.batch,
      edition: publication.edition,
      parts: parts_of(state, id),
    }
  })
}

// `batch` last removed the form, and `cells` had it just before. The `edition` is today's.
pub data Replaced is Json {
  id: Text,
  cells: List<Text>,
  batch: Int,
  reason: Text?,
  edition: Edition,
}

spec fn is_removal(state: State, batch: Int, id: Str, key: Str) -> Bool {
  opaque

  state.releases.row((batch, id)) is some(release) and release.removes(key)
}

// The last batch that removed the form from each word that has ever lost it.
fn last_removals(state: State, key: Str) -> Map<Text, Int> {
  claim every id: Text {
    if result.get(id) is some(batch) { is_removal(state, batch, id, key) }
  }

  claim every id: Text, batch: Int {
    if is_removal(state, batch, id, key) { result.get(id) is some(last) and last >= batch }
  }

  var batches = Map<Text, Int>()
  removals = state.releases.all_with_key(it => it.form, key).keys()
  for at, (batch, id) in removals {
    invariant every done, last in batches { is_removal(state, last, done, key) }
    invariant every i in 0..at {
      batches.get(removals[i].1) is some(last) and last >= removals[i].0
    }

    batches[id] = max(batch, batches.get(id) else batch)
  }

  batches
}

// Whether the word lacks the form today, and the rest is as its batch and that release have it.
spec fn tells_of_loss(state: State, lost: Replaced, key: Str) -> Bool {
  opaque

  state.published.row(lost.id) is some(row)
    and identical(lost.edition, row.edition)
    and not has_form(row.edition.table, key)
    and is_removal(state, lost.batch, lost.id, key)
    and lost.reason == state.batches.row(lost.batch)?.reason
    and state.releases.row((lost.batch, lost.id))?.replaces is some(was)
    and every cell: Text {
      lost.cells.has(cell) == inflection.is_in_cell(was.table, key, cell)
    }
}

spec fn lacks_form(state: State, id: Str, key: Str) -> Bool {
  opaque

  state.published.row(id) is some(row) and not has_form(row.edition.table, key)
}

// This is none if the word has got the form back since this batch removed it.
fn loss(state: State, id: Str, batch: Int, key: Str) -> Replaced? {
  proved require is_removal(state, batch, id, key)
  claim (result is not none) == lacks_form(state, id, key)
  claim if result is some(lost) {
    lost.id == id and lost.batch == batch and tells_of_loss(state, lost, key)
  }

  edition = state.published.get(id)?.edition else panic("a published word is never removed")
  if inflection.keys_of(edition.table).has(key) { return none }
  was = state.releases.get((batch, id))?.replaces else panic("only an erratum removes a form")
  cells = inflection.cells_by_key(was.table).get(key) else panic("it's indexed by this form")
  Replaced { id, cells, batch, reason: state.batches.get(batch)?.reason, edition }
}

// The published words that once had the form, and lack it now.
fn words_that_lost(state: State, key: Str) -> List<Replaced> {
  claim every lost in result { tells_of_loss(state, lost, key) }

  // None is left out, and no later batch removed the form.
  claim every id: Text, batch: Int {
    if is_removal(state, batch, id, key) and lacks_form(state, id, key) {
      any lost in result { lost.id == id and lost.batch >= batch }
    }
  }

  removals = last_removals(state, key)
  var replaced = List<Replaced>()
  for id, batch in removals {
    invariant every done, last in removals {
      if not _rest.has(done) and lacks_form(state, done, key) {
        any lost in replaced { lost.id == done and lost.batch == last }
      }
    }

    replaced.push(loss(state, id, batch, key) else continue)
  }

  replaced.sorted_by(lost => lost.id[..])
}

pub data Lookup is Json { words: List<Found>, replaced: List<Replaced> }

pub fn look_up(state: State, form: Str) -> Lookup {
  claim identical(result.words, words_with(state, form))
  claim identical(result.replaced, words_that_lost(state, spelling.key_of(form)))

  Lookup { words: words_with(state, form), replaced: words_that_lost(state, spelling.key_of(form)) }
}

// This has no pages, so that one answer has every word.
fn show_form(_: Anyone, request: Request, form: Str) -> Lookup {
  database.read(request, state => look_up(state, form))
}

pub data PublishedWord is Json { id: Text, batch: Int, edition: Edition, parts: List<PartView> }

fn word_view(state: State, id: Str, publication: Publication) -> PublishedWord {
  PublishedWord {
    id,
    batch: publication.batch,
    edition: publication.edition,
    parts: parts_of(state, id),
  }
}

pub fn words(state: State, page: Page) -> Listing<PublishedWord> {
  claim if succeeds {
    every item in result.items { are_parts_of(state, item.id, item.parts) }
  }

  rows = state.published.all().page(page.from, page.limit, (id, row) => (id, row))
  Listing { items: rows.items.map(((id, row)) => word_view(state, id, row)), next: rows.next }
}

fn list_words(_: Anyone, request: Request, page: Page) -> Listing<PublishedWord> {
  database.read(request, state => words(state, page))
}

pub fn word(state: State, id: Str) -> PublishedWord {
  claim if succeeds { result.id == id and are_parts_of(state, id, result.parts) }

  word_view(state, id, error.found(state.published.get(id)))
}

fn show_word(_: Anyone, id: Str) -> PublishedWord { word(database.state(), id) }

pub data BatchView is Json {
  number: Int,
  title: Text,
  reason: Text?,
  released_at: Moment,
  size: Int,
}

fn batch_view(releases: Releases, number: Int, row: Batch) -> BatchView {
  size = releases.count_under(number)
  BatchView { number, title: row.title, reason: row.reason, released_at: row.released.at, size }
}

pub fn batches(state: State, page: Page) -> Listing<BatchView> {
  releases = state.releases
  newest_first = state.batches.all().reversed()
  Listing(
    newest_first.page(page.from, page.limit, (number, row) => batch_view(releases, number, row))
  )
}

fn list_batches(_: Anyone, request: Request, page: Page) -> Listing<BatchView> {
  database.read(request, state => batches(state, page))
}

pub fn batch(state: State, number: Int) -> BatchView {
  batch_view(state.releases, number, error.found(state.batches.get(number)))
}

fn show_batch(_: Anyone, request: Request, number: Int) -> BatchView {
  database.read(request, state => batch(state, number))
}

// Only an erratum has `replaces` and `changes`.
pub data ReleaseView is Json {
  id: Text,
  edition: Edition,
  replaces: Edition?,
  changes: List<CellChange>?,
}

pub fn batch_words(state: State, number: Int, page: Page) -> Listing<ReleaseView> {
  _ = error.found(state.batches.get(number))
  Listing(state.releases.all().under(number).page(page.from, page.limit, ((_, id), row) => {
    changes = row.replaces.map(was => inflection.changes(was.table, row.edition.table))
    ReleaseView { id, edition: row.edition, replaces: row.replaces, changes }
  }))
}

fn list_releases(_: Anyone, request: Request, number: Int, page: Page) -> Listing<ReleaseView> {
  database.read(request, state => batch_words(state, number, page))
}
