// The routes by which members propose a correction to a pattern or a vowel change, and preview it.
import codec
import error
import json { Json }
import sha256 { Sha256 }
import server/http { Request, Response, SignedIn }
import server/verbs { Verbs }
import ./adoption { Changed, Previewed }
import ./grammar
import ./paging { Listing, Page }
import ./state { Correction, database, GrammarEdit, PatternEdit, State, VowelChangeEdit }
import ./words { NewMeaning }

pub fn add_routes(edit router: http.Router<Text>) {
  router.read("GET /corrections", list)
  router.write("POST /corrections", propose)
  router.read("GET /corrections/:number", show)
  router.write("DELETE /corrections/:number", withdraw)
  router.read("GET /corrections/:number/words", list_words)
}

type Status = proposed | outdated | adopted | released
Status is Json

fn status_of(state: State, correction: Correction) -> Status {
  match correction.stage {
    :proposed => if grammar.is_current(state, correction.change) { :proposed } else { :outdated }
    :adopted => :adopted
    :released(_) => :released
  }
}

data Summary is Json { number: Int, reason: Text, status: Status }

fn list(_: SignedIn<Text>, request: Request, page: Page) -> Listing<Summary> {
  database.read(request, state => {
    Listing(state.corrections.all().page(page.from, page.limit, (number, correction) => {
      Summary { number, reason: correction.reason, status: status_of(state, correction) }
    }))
  })
}

// Sums up a correction's list of words, an item at a time, since the whole may be very large. The
// fingerprint covers all that the list shows, and fits no other correction.
type Digest { word_count: Int = 0, hash: Sha256 }

fn Digest.new(number: Int) -> Digest {
  var hash = Sha256()
  hash.add("{number}")
  Digest { hash }
}

fn Digest.add<T: Json>(edit self, item: T) {
  @word_count += 1
  @hash.add(json.encode(item))
}

fn Digest.fingerprint(self) -> Text { codec.hex(@hash.digest()[..16]) }

fn preview_digest(after: State, number: Int, changed: Map<Text, Changed>) -> Digest {
  var digest = Digest(number)
  for id, drafts in changed { digest.add(adoption.preview(after, id, drafts)) }
  digest
}

fn digest_of(state: State, number: Int, correction: Correction) -> Digest {
  match status_of(state, correction) {
    :proposed => {
      (after, changed) = adoption.rehearse(state, correction.change)
      preview_digest(after, number, changed)
    }
    :outdated | :adopted | :released => Digest(number)
  }
}

fn preview_page(state: State, change: GrammarEdit, page: Page) -> Listing<Previewed> {
  (after, changed) = adoption.rehearse(state, change)
  Listing(after.words.all()
    .page(page.from, page.limit, (id, _) => { adoption.preview(after, id, try changed.get(id)) }))
}

fn list_words(_: SignedIn<Text>, request: Request, number: Int, page: Page) -> Listing<Previewed> {
  database.read(request, state => {
    correction = error.found(state.corrections.get(number))
    match status_of(state, correction) {
      :proposed => preview_page(state, correction.change, page)
      :outdated | :adopted | :released => Listing<Previewed> { items: [], next: none }
    }
  })
}

data CorrectionView is Json {
  number: Int,
  reason: Text,
  status: Status,
  pattern: PatternEdit?,
  vowel_change: VowelChangeEdit?,
  word_count: Int,
  fingerprint: Text,
}

fn view(state: State, number: Int) -> CorrectionView {
  correction = error.found(state.corrections.get(number))
  digest = digest_of(state, number, correction)
  CorrectionView {
    number,
    reason: correction.reason,
    status: status_of(state, correction),
    pattern: if correction.change is :pattern(new) { new } else { none },
    vowel_change: if correction.change is :vowel_change(new) { new } else { none },
    word_count: digest.word_count,
    fingerprint: digest.fingerprint(),
  }
}

fn show(_: SignedIn<Text>, request: Request, number: Int) -> CorrectionView {
  database.read(request, state => view(state, number))
}

data Proposal is Json { reason: NewMeaning, pattern: PatternEdit?, vowel_change: VowelChangeEdit? }

fn Proposal.change(self) -> GrammarEdit {
  match (@pattern, @vowel_change) {
    (some(new), none) => :pattern(new)
    (none, some(new)) => :vowel_change(new)
    else => fail error.bad_request("Send either `pattern` or `vowel_change`.")
  }
}

fn propose(caller: SignedIn<Text>, request: Request, new: Proposal) -> Response {
  change = new.change()
  database.write(request, caller, (state, _) => {
    _ = error.found(grammar.stored_revision(state, change))
    _ = grammar.next_revision(state, change)
    state.last_correction += 1
    number = state.last_correction
    state.corrections.insert(number, Correction { reason: new.reason, change, stage: :proposed })
    http.json_of(201, view(state, number))
  })
}

fn withdraw(caller: SignedIn<Text>, request: Request, number: Int) -> Response {
  database.write(request, caller, (state, _) => {
    if error.found(state.corrections.get(number)).stage is not :proposed {
      fail error.conflict("An adopted correction can't be withdrawn.", code: "adopted")
    }

    state.corrections.remove(number)
    http.empty(204)
  })
}
