// The routes for vowel changes.
import error
import json { Json }
import server/http { Request, Response, SignedIn }
import server/verbs { Verbs }
import ./paging { Listing, Page }
import ./spelling { Name }
import ./state { database, Stamp, VowelChange }
import ./vowels

pub fn add_routes(edit router: http.Router<Text>) {
  router.read("GET /vowel-changes", list_vowel_changes)
  router.read("GET /vowel-changes/:name", show_vowel_change)
  router.write("PUT /vowel-changes/:name", put_vowel_change)
}

// A correction names the revision that it was made from, so that it can't undo another member's
// unseen. For a name that's new, both are none.
fn next_revision(stored: Int?, sent: Int?) -> Int {
  if sent != stored {
    fail error.conflict("Send the current revision, or none for a new name.", code: "out_of_date")
  }

  (stored else 0) + 1
}

data VowelChangeView is Json { name: Text, rules: vowels.Rules, revision: Int, saved: Stamp }

fn vowel_change_view(name: Str, row: VowelChange) -> VowelChangeView {
  VowelChangeView { name, rules: row.rules, revision: row.revision, saved: row.saved }
}

fn list_vowel_changes(_: SignedIn<Text>, request: Request, page: Page) -> Listing<VowelChangeView> {
  database.read(request, state => {
    Listing(
      state.vowel_changes.all()
        .page(page.from, page.limit, (name, row) => vowel_change_view(name, row))
    )
  })
}

fn show_vowel_change(_: SignedIn<Text>, name: Name) -> VowelChangeView {
  vowel_change_view(name, error.found(database.state().vowel_changes.get(name)))
}

data NewVowelChange is Json { rules: vowels.Rules, revision: Int? }

fn put_vowel_change(
  caller: SignedIn<Text>,
  request: Request,
  name: Name,
  new: NewVowelChange,
) -> Response {
  database.write(request, caller, (state, tx) => {
    revision = next_revision(state.vowel_changes.get(name)?.revision, new.revision)
    row = VowelChange { rules: new.rules, revision, saved: Stamp(tx) }
    state.vowel_changes.put(name, row)
    http.json_of(if revision == 1 { 201 } else { 200 }, vowel_change_view(name, row))
  })
}
