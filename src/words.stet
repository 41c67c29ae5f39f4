// The routes by which members enter and edit new words.
import error
import json { Json }
import server/http { Request, Response, SignedIn }
import server/verbs { Verbs }
import ./lexicon
import ./paging { Listing, Page }
import ./revisions
import ./state { Build, database, Edition, Meaning, Stamp, State, Word }

pub fn add_routes(edit router: http.Router<Text>) {
  router.read("GET /words", list)
  router.write("POST /words", propose)
  router.read("GET /words/:id", show)
  router.write("PUT /words/:id", revise)
  router.write("DELETE /words/:id", withdraw)
}

pub data WordView is Json {
  id: Text,
  build: Build,
  meaning: Text,
  revision: Int,
  saved: Stamp,
  edition: Edition?,
  problem: Text?,
}

pub fn view(state: State, id: Str) -> WordView {
  word = error.found(state.words.get(id))
  draft = lexicon.draft_of(state, word)
  WordView {
    id,
    build: word.build,
    meaning: word.meaning,
    revision: word.revision,
    saved: word.saved,
    edition: draft.edition(),
    problem: draft.problem(),
  }
}

data Summary is Json { id: Text, headword: Text?, problem: Text? }

fn list(_: SignedIn<Text>, request: Request, page: Page) -> Listing<Summary> {
  database.read(request, state => {
    Listing(state.words.all().page(page.from, page.limit, (id, word) => {
      draft = lexicon.draft_of(state, word)
      Summary { id, headword: draft.edition()?.headword, problem: draft.problem() }
    }))
  })
}

fn show(_: SignedIn<Text>, request: Request, id: Str) -> WordView {
  database.read(request, state => view(state, id))
}

// Fails unless everything that the word names exists, and gives it a table.
fn save(edit state: State, id: Str, word: Word) {
  if not state.has_sources(word.build) {
    fail error.bad_request("The word is built from something unknown.", code: "unknown_source")
  }

  state.words.put(id, word)
  if lexicon.draft_of(state, word) is :broken(problem) { fail problem.to_error() }
}

data Proposal is Json { build: Build, meaning: Meaning }

fn propose(caller: SignedIn<Text>, request: Request, new: Proposal) -> Response {
  database.write(request, caller, (state, tx) => {
    id = tx.new_id()
    save(edit state, id, Word {
      build: new.build,
      meaning: new.meaning,
      revision: 1,
      saved: Stamp(tx),
    })

    http.json_of(201, view(state, id))
  })
}

data Revised is Json { build: Build, meaning: Meaning, revision: Int }

fn revise(caller: SignedIn<Text>, request: Request, id: Str, new: Revised) -> Response {
  database.write(request, caller, (state, tx) => {
    word = error.found(state.words.get(id))
    revision = revisions.next(word.revision, new.revision)
    save(edit state, id, Word {
      ..word,
      build: new.build,
      meaning: new.meaning,
      revision,
      saved: Stamp(tx),
    })

    http.json_of(200, view(state, id))
  })
}

fn withdraw(caller: SignedIn<Text>, request: Request, id: Str) -> Response {
  database.write(request, caller, (state, _) => {
    _ = error.found(state.words.get(id))
    state.words.remove(id)
    http.empty(204)
  })
}
