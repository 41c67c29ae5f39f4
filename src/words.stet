// The routes by which members enter and edit new words.
import error
import json { Json }
import server/http { Request, Response, SignedIn }
import server/saved_state { Tx }
import server/verbs { Verbs }
import ./clashes { Clash }
import ./inflection { Table }
import ./lexicon { Status }
import ./paging { Listing, Page }
import ./revisions
import ./spelling { Form, Name }
import ./state { Build, database, Edition, Meaning, says_something, Stamp, State, Word }

pub fn add_routes(edit router: http.Router<Text>) {
  router.read("GET /words", list)
  router.write("POST /words", propose)
  router.read("GET /words/:id", show)
  router.write("PUT /words/:id", revise)
  router.write("DELETE /words/:id", withdraw)
  router.write("PUT /words/:id/exceptions/:cell", set_exception)
  router.write("DELETE /words/:id/exceptions/:cell", remove_exception)
}

pub data WordView is Json {
  id: Text,
  status: Status,
  build: Build,
  meaning: Text,
  exceptions: Table,
  revision: Int,
  saved: Stamp,
  edition: Edition?,
  fingerprint: Text?,
  problem: Text?,
  orphan_cells: List<Text>,
  accepted: Stamp?,
  clashes: List<Clash>,
  clash_acceptances: List<RulingView>,
}

pub data RulingView is Json { form: Text, other: Text, reason: Text, accepted: Stamp, counts: Bool }

// None of them counts while the word has no table, or lacks its form.
fn ruling_views(state: State, id: Str, edition: Edition?) -> List<RulingView> {
  own = edition.map(current => inflection.cells_by_key(current.table))
  state.rulings.all().under(id).to_list().map((((_, other, form, _), ruling)) => {
    counts = edition is some(current)
      and own?.get(form) is some(cells)
      and ruling.counts_for(current, cells)
    RulingView { form, other, reason: ruling.reason, accepted: ruling.stamp, counts }
  })
}

pub fn view(state: State, id: Str) -> WordView {
  word = error.found(state.words.get(id))
  draft = lexicon.draft_of(state, word)
  edition = draft.edition()
  is_accepted = draft is :ready(candidate) and state.is_accepted(id, candidate)
  WordView {
    id,
    status: lexicon.status_of(state, id, draft),
    build: word.build,
    meaning: word.meaning,
    exceptions: word.exceptions,
    revision: word.revision,
    saved: word.saved,
    edition,
    fingerprint: draft.fingerprint(),
    problem: draft.problem(),
    orphan_cells: lexicon.orphan_cells(state, word, draft),
    accepted: if is_accepted { state.acceptances.get(id)?.stamp } else { none },
    clashes: if edition is some(current) { clashes.of(state, id, current) } else { [] },
    clash_acceptances: ruling_views(state, id, edition),
  }
}

data Summary is Json {
  id: Text,
  status: Status,
  headword: Text?,
  fingerprint: Text?,
  problem: Text?,
}

data Filter is http.Query { status: Status? }

fn list(_: SignedIn<Text>, request: Request, page: Page, filter: Filter) -> Listing<Summary> {
  database.read(request, state => {
    Listing(state.words.all().page(page.from, page.limit, (id, word) => {
      draft = lexicon.draft_of(state, word)
      status = lexicon.status_of(state, id, draft)
      if filter.status is some(wanted) and status != wanted { return none }
      Summary {
        id,
        status,
        headword: draft.edition()?.headword,
        fingerprint: draft.fingerprint(),
        problem: draft.problem(),
      }
    }))
  })
}

fn show(_: SignedIn<Text>, request: Request, id: Str) -> WordView {
  database.read(request, state => view(state, id))
}

// Fails unless everything that the word names exists, and gives it a table.
fn save(edit state: State, id: Str, word: Word) {
  if not state.has_sources(word.build) {
    fail error.bad_request("The word is built from something unknown.", code: "unknown_source")
  }

  state.words.put(id, word)
  if lexicon.draft_of(state, word) is :broken(problem) { fail problem.to_error() }
}

type NewMeaning = Meaning
  where says_something(it), "must have more than white space and control characters"

data Proposal is Json { build: Build, meaning: NewMeaning }

fn propose(caller: SignedIn<Text>, request: Request, new: Proposal) -> Response {
  database.write(request, caller, (state, tx) => {
    id = tx.new_id()
    if state.words.has(id) { panic("a new id isn't in use") }
    save(edit state, id, Word {
      build: new.build,
      meaning: new.meaning,
      revision: 1,
      saved: Stamp(tx),
    })

    http.json_of(201, view(state, id))
  })
}

// This has no exceptions, so that moving a word to another pattern can't drop them.
data Revised is Json { build: Build, meaning: NewMeaning, revision: Int }

fn revise(caller: SignedIn<Text>, request: Request, id: Str, new: Revised) -> Response {
  database.write(request, caller, (state, tx) => {
    word = error.found(state.words.get(id))
    revision = revisions.next(word.revision, new.revision)
    save(edit state, id, Word {
      ..word,
      build: new.build,
      meaning: new.meaning,
      revision,
      saved: Stamp(tx),
    })

    http.json_of(200, view(state, id))
  })
}

fn withdraw(caller: SignedIn<Text>, request: Request, id: Str) -> Response {
  database.write(request, caller, (state, _) => {
    _ = error.found(state.words.get(id))
    if state.published.has(id) {
      fail error.conflict("A published word can't be withdrawn.", code: "published")
    }

    if state.is_part_of_compound(id) {
      fail error.conflict("A compound is built from this word.", code: "in_use")
    }

    state.words.remove(id)
    state.acceptances.remove(id)
    http.empty(204)
  })
}

type Variants = List<Form> where it.size <= inflection.max_forms
data Exception is Json { forms: Variants }

// A published cell counts, so that an exception can keep one that a correction has dropped.
fn has_cell(state: State, id: Str, word: Word, cell: Str) -> Bool {
  if state.published.get(id) is some(row) and row.edition.table.has(cell) { return true }
  candidate = lexicon.candidate_of(state, word) catch problem { fail problem.to_error() }
  candidate.edition.table.has(cell)
}

fn set_exception(
  caller: SignedIn<Text>,
  request: Request,
  id: Str,
  cell: Name,
  new: Exception,
) -> Response {
  database.write(request, caller, (state, tx) => {
    var word = word_to_save(state, tx, id)

    // Otherwise a misspelled cell would leave the regular form to be published.
    if not has_cell(state, id, word, cell) {
      fail error.new(404, "The word has no such cell.", code: "unknown_cell")
    }

    word.exceptions[cell] = new.forms.map(form => Text(form))
    save(edit state, id, word)
    http.json_of(200, view(state, id))
  })
}

fn remove_exception(caller: SignedIn<Text>, request: Request, id: Str, cell: Name) -> Response {
  database.write(request, caller, (state, tx) => {
    var word = word_to_save(state, tx, id)
    _ = error.found(word.exceptions.get(cell))
    word.exceptions.retain((other, _) => other != cell)

    // This doesn't call `save`, since it may take several removals to mend a broken word.
    state.words.put(id, word)
    http.json_of(200, view(state, id))
  })
}

// The word at its next revision, stamped by this member, for them to edit and save.
fn word_to_save(state: State, tx: Tx, id: Str) -> Word {
  word = error.found(state.words.get(id))
  Word { ..word, revision: word.revision + 1, saved: Stamp(tx) }
}
