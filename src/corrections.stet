// The routes by which members propose, preview and adopt a correction to a pattern or a vowel
// change.
import codec
import error
import format { Flat }
import json { Json }
import sha256 { Sha256 }
import server/http { Request, Response, SignedIn }
import server/verbs { Verbs }
import ./adoption { Changed, Previewed }
import ./clashes { Clash }
import ./errata { Erratum }
import ./grammar
import ./paging { Listing, Page }
import ./state {
  Correction, database, GrammarEdit, PatternEdit, says_something, Stamp, State, VowelChangeEdit,
}

pub fn add_routes(edit router: http.Router<Text>) {
  router.read("GET /corrections", list)
  router.write("POST /corrections", propose)
  router.read("GET /corrections/:number", show)
  router.write("DELETE /corrections/:number", withdraw)
  router.read("GET /corrections/:number/words", list_words)
  router.write("PUT /corrections/:number/adoption", adopt)
}

pub type Status = proposed | outdated | adopted | released
pub Status is Json

fn status_of(state: State, correction: Correction) -> Status {
  match correction.stage {
    :proposed => if grammar.is_up_to_date(state, correction.change) { :proposed } else { :outdated }
    :adopted => :adopted
    :released(_) => :released
  }
}

data Summary is Json { number: Int, reason: Text, status: Status }

fn list(_: SignedIn<Text>, request: Request, page: Page) -> Listing<Summary> {
  database.read(request, state => {
    Listing(state.corrections.all().page(page.from, page.limit, (number, correction) => {
      Summary { number, reason: correction.reason, status: status_of(state, correction) }
    }))
  })
}

// Sums up a correction's list of words, an item at a time, since the whole may be very large. The
// fingerprint covers all that the list shows, and fits no other correction.
type Digest { word_count: Int = 0, hash: Sha256 }

fn Digest.new(number: Int) -> Digest {
  var hash = Sha256()
  hash.add("{number}")
  Digest { hash }
}

fn Digest.add(edit self, item: Str) {
  @word_count += 1
  @hash.add(item)
}

fn Digest.fingerprint(self) -> Text { codec.hex(@hash.digest()[..16]) }

fn preview_digest(after: State, number: Int, changed: Map<Text, Changed>) -> Digest {
  var digest = Digest(number)
  for id, drafts in changed {
    digest.add(adoption.preview(after, id, drafts).spelled_out())
  }

  digest
}

// `batch` is the one that the word was last in when the correction was adopted.
fn waiting_erratum(state: State, id: Str, batch: Int) -> Erratum? {
  claim every number: Int {
    if state.corrected_words.row((number, id)) == some(batch) {
      (result is not none) == state.is_waiting(number, id)
    }
  }

  claim if result is some(erratum) { erratum.id == id }

  last = state.published.get(id)?.batch else panic("a published word is never removed")
  if last == batch { errata.erratum_for(state, id) } else { none }
}

fn waiting_errata(state: State, number: Int) -> List<Erratum> {
  claim every id: Text {
    state.is_waiting(number, id) == any erratum in result { erratum.id == id }
  }

  var listed = List<Erratum>()
  rows = state.corrected_words.all().under(number).to_list()
  for at, (key, batch) in rows {
    invariant every erratum in listed { state.is_waiting(number, erratum.id) }
    invariant every i in 0..at {
      if state.is_waiting(number, rows[i].0.1) {
        any erratum in listed { erratum.id == rows[i].0.1 }
      }
    }

    prove state.corrected_words.row((number, key.1)) == some(batch)
    listed.push(waiting_erratum(state, key.1, batch) else continue)
  }

  prove every id: Text {
    if state.corrected_words.row((number, id)) is not none {
      any (key, _) in rows { key == (number, id) }
    }
  }

  listed
}

data Waiting is Json { erratum: Flat<Erratum>, clashes: List<Clash> }

fn with_clashes(state: State, erratum: Erratum) -> Waiting {
  found = if erratum.corrected is some(now) { clashes.of(state, erratum.id, now) } else { [] }
  Waiting { erratum: Flat(erratum), clashes: found }
}

fn errata_digest(state: State, number: Int, listed: [Erratum]) -> Digest {
  var digest = Digest(number)
  for erratum in listed { digest.add(json.encode(with_clashes(state, erratum))) }
  digest
}

fn digest_of(state: State, number: Int, correction: Correction) -> Digest {
  match status_of(state, correction) {
    :proposed => {
      (after, changed) = adoption.rehearse(state, correction.change)
      preview_digest(after, number, changed)
    }
    :adopted => errata_digest(state, number, waiting_errata(state, number))
    :outdated | :released => Digest(number)
  }
}

fn preview_page(state: State, change: GrammarEdit, page: Page) -> Listing<Previewed> {
  (after, changed) = adoption.rehearse(state, change)
  Listing(after.words.all()
    .page(page.from, page.limit, (id, _) => { adoption.preview(after, id, try changed.get(id)) }))
}

fn waiting_page(state: State, number: Int, page: Page) -> Listing<Waiting> {
  rows = state.corrected_words.all().under(number)
  Listing(rows.page(page.from, page.limit, ((_, id), batch) => {
    with_clashes(state, try waiting_erratum(state, id, batch))
  }))
}

fn list_words(_: SignedIn<Text>, request: Request, number: Int, page: Page) -> Response {
  database.read(request, state => {
    correction = error.found(state.corrections.get(number))
    match status_of(state, correction) {
      :proposed => http.json_of(200, preview_page(state, correction.change, page))
      :adopted => http.json_of(200, waiting_page(state, number, page))
      :outdated | :released => http.json_of(200, Listing<Waiting> { items: [], next: none })
    }
  })
}

data CorrectionView is Json {
  number: Int,
  reason: Text,
  status: Status,
  pattern: PatternEdit?,
  vowel_change: VowelChangeEdit?,
  word_count: Int,
  fingerprint: Text,
}

fn view(state: State, number: Int) -> CorrectionView {
  correction = error.found(state.corrections.get(number))
  digest = digest_of(state, number, correction)
  CorrectionView {
    number,
    reason: correction.reason,
    status: status_of(state, correction),
    pattern: if correction.change is :pattern(new) { new } else { none },
    vowel_change: if correction.change is :vowel_change(new) { new } else { none },
    word_count: digest.word_count,
    fingerprint: digest.fingerprint(),
  }
}

fn show(_: SignedIn<Text>, request: Request, number: Int) -> CorrectionView {
  database.read(request, state => view(state, number))
}

type ReasonText = Text where 1 <= it.char_count() <= 2_000

type Reason = ReasonText
  where says_something(it), "must have more than white space and control characters"

data Proposal is Json { reason: Reason, pattern: PatternEdit?, vowel_change: VowelChangeEdit? }

fn Proposal.change(self) -> GrammarEdit {
  match (@pattern, @vowel_change) {
    (some(new), none) => :pattern(new)
    (none, some(new)) => :vowel_change(new)
    else => fail error.bad_request("Send either `pattern` or `vowel_change`.")
  }
}

fn propose(caller: SignedIn<Text>, request: Request, new: Proposal) -> Response {
  change = new.change()
  database.write(request, caller, (state, _) => {
    _ = error.found(grammar.stored_revision(state, change))
    _ = grammar.next_revision(state, change)
    state.last_correction += 1
    number = state.last_correction
    state.corrections.insert(number, Correction { reason: new.reason, change, stage: :proposed })
    http.json_of(201, view(state, number))
  })
}

fn withdraw(caller: SignedIn<Text>, request: Request, number: Int) -> Response {
  database.write(request, caller, (state, _) => {
    if error.found(state.corrections.get(number)).stage is not :proposed {
      fail error.conflict("An adopted correction can't be withdrawn.", code: "adopted")
    }

    state.corrections.remove(number)
    http.empty(204)
  })
}

// Fails unless the correction has this status.
pub fn correction_with(state: State, number: Int, status: Status) -> Correction {
  correction = error.found(state.corrections.get(number))
  if status_of(state, correction) != status {
    fail error.conflict("The correction's status doesn't allow that.", code: "wrong_status")
  }

  correction
}

fn Digest.check(self, seen: Str) {
  if @fingerprint() != seen {
    fail error.conflict(
      "The correction's words have changed. Read them again.",
      code: "out_of_date",
    )
  }
}

// The errata that an adopted correction lists. Fails unless that's the list that was seen.
pub fn errata_as_seen(state: State, number: Int, seen: Str) -> List<Erratum> {
  claim if succeeds {
    every id: Text {
      state.is_waiting(number, id) == any erratum in result { erratum.id == id }
    }
  }

  listed = waiting_errata(state, number)
  errata_digest(state, number, listed).check(seen)
  listed
}

data Seen is Json { fingerprint: Text }

fn adopt(caller: SignedIn<Text>, request: Request, number: Int, seen: Seen) -> Response {
  database.write(request, caller, (state, tx) => {
    correction = correction_with(state, number, :proposed)
    changed = adoption.carry_out(edit state, correction.change, Stamp(tx))

    // This compares the preview with what has really been done, which a failure undoes.
    preview_digest(state, number, changed).check(seen.fingerprint)

    for id, _ in changed {
      state.corrected_words.insert((number, id), state.published.get(id)?.batch else continue)
    }

    state.corrections.put(number, Correction { ..correction, stage: :adopted })
    http.json_of(200, view(state, number))
  })
}
