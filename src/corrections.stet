// The routes by which members propose a correction to a pattern or a vowel change.
import error
import json { Json }
import server/http { Request, Response, SignedIn }
import server/verbs { Verbs }
import ./grammar
import ./paging { Listing, Page }
import ./state { Correction, database, GrammarEdit, PatternEdit, State, VowelChangeEdit }
import ./words { NewMeaning }

pub fn add_routes(edit router: http.Router<Text>) {
  router.read("GET /corrections", list)
  router.write("POST /corrections", propose)
  router.read("GET /corrections/:number", show)
  router.write("DELETE /corrections/:number", withdraw)
}

type Status = proposed | outdated | adopted | released
Status is Json

fn status_of(state: State, correction: Correction) -> Status {
  match correction.stage {
    :proposed => if grammar.is_current(state, correction.change) { :proposed } else { :outdated }
    :adopted => :adopted
    :released(_) => :released
  }
}

data Summary is Json { number: Int, reason: Text, status: Status }

fn list(_: SignedIn<Text>, request: Request, page: Page) -> Listing<Summary> {
  database.read(request, state => {
    Listing(state.corrections.all().page(page.from, page.limit, (number, correction) => {
      Summary { number, reason: correction.reason, status: status_of(state, correction) }
    }))
  })
}

data CorrectionView is Json {
  number: Int,
  reason: Text,
  status: Status,
  pattern: PatternEdit?,
  vowel_change: VowelChangeEdit?,
}

fn view(state: State, number: Int) -> CorrectionView {
  correction = error.found(state.corrections.get(number))
  CorrectionView {
    number,
    reason: correction.reason,
    status: status_of(state, correction),
    pattern: if correction.change is :pattern(new) { new } else { none },
    vowel_change: if correction.change is :vowel_change(new) { new } else { none },
  }
}

fn show(_: SignedIn<Text>, request: Request, number: Int) -> CorrectionView {
  database.read(request, state => view(state, number))
}

data Proposal is Json { reason: NewMeaning, pattern: PatternEdit?, vowel_change: VowelChangeEdit? }

fn Proposal.change(self) -> GrammarEdit {
  match (@pattern, @vowel_change) {
    (some(new), none) => :pattern(new)
    (none, some(new)) => :vowel_change(new)
    else => fail error.bad_request("Send either `pattern` or `vowel_change`.")
  }
}

fn propose(caller: SignedIn<Text>, request: Request, new: Proposal) -> Response {
  change = new.change()
  database.write(request, caller, (state, _) => {
    _ = error.found(grammar.stored_revision(state, change))
    _ = grammar.next_revision(state, change)
    state.last_correction += 1
    number = state.last_correction
    state.corrections.insert(number, Correction { reason: new.reason, change, stage: :proposed })
    http.json_of(201, view(state, number))
  })
}

fn withdraw(caller: SignedIn<Text>, request: Request, number: Int) -> Response {
  database.write(request, caller, (state, _) => {
    if error.found(state.corrections.get(number)).stage is not :proposed {
      fail error.conflict("An adopted correction can't be withdrawn.", code: "adopted")
    }

    state.corrections.remove(number)
    http.empty(204)
  })
}
