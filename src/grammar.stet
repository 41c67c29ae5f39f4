// The routes for vowel changes and ending patterns. Correcting one saves only that one row, since
// the words that inherit it are generated whenever they are read.
import error
import json { Json }
import server/http { Request, Response, SignedIn }
import server/verbs { Verbs }
import ./inflection { Endings, WordClass }
import ./paging { Listing, Page }
import ./revisions
import ./spelling { Name }
import ./state {
  database, GrammarEdit, Pattern, PatternEdit, Stamp, State, VowelChange, VowelChangeEdit,
}
import ./vowels

pub fn add_routes(edit router: http.Router<Text>) {
  router.read("GET /vowel-changes", list_vowel_changes)
  router.read("GET /vowel-changes/:name", show_vowel_change)
  router.write("PUT /vowel-changes/:name", put_vowel_change)
  router.read("GET /patterns", list_patterns)
  router.read("GET /patterns/:name", show_pattern)
  router.write("PUT /patterns/:name", put_pattern)
}

// This is none for a new name.
pub fn stored_revision(state: State, change: GrammarEdit) -> Int? {
  match change {
    :pattern(new) => state.patterns.get(new.name)?.revision
    :vowel_change(new) => state.vowel_changes.get(new.name)?.revision
  }
}

fn sent_revision(change: GrammarEdit) -> Int? {
  match change {
    :pattern(new) => new.revision
    :vowel_change(new) => new.revision
  }
}

pub fn is_up_to_date(state: State, change: GrammarEdit) -> Bool {
  sent_revision(change) == stored_revision(state, change)
}

// The revision that the edit would save. Fails if it can't be made now.
pub fn next_revision(state: State, change: GrammarEdit) -> Int {
  revision = revisions.next(stored_revision(state, change), sent_revision(change))
  if change is :pattern(new) and not state.has_vowel_changes(new.endings) {
    fail error.bad_request("An ending names an unknown vowel change.", code: "unknown_vowel_change")
  }

  revision
}

pub fn save(edit state: State, change: GrammarEdit, saved: Stamp) {
  revision = next_revision(state, change)
  match change {
    :pattern(PatternEdit { name, class, endings, .. }) =>
      state.patterns.put(name, Pattern { class, endings, revision, saved })
    :vowel_change(VowelChangeEdit { name, rules, .. }) =>
      state.vowel_changes.put(name, VowelChange { rules, revision, saved })
  }
}

data VowelChangeView is Json { name: Text, rules: vowels.Rules, revision: Int, saved: Stamp }

fn vowel_change_view(name: Str, row: VowelChange) -> VowelChangeView {
  VowelChangeView { name, rules: row.rules, revision: row.revision, saved: row.saved }
}

fn list_vowel_changes(_: SignedIn<Text>, request: Request, page: Page) -> Listing<VowelChangeView> {
  database.read(request, state => {
    Listing(
      state.vowel_changes.all()
        .page(page.from, page.limit, (name, row) => vowel_change_view(name, row))
    )
  })
}

fn show_vowel_change(_: SignedIn<Text>, name: Name) -> VowelChangeView {
  vowel_change_view(name, error.found(database.state().vowel_changes.get(name)))
}

data NewVowelChange is Json { rules: vowels.Rules, revision: Int? }

fn put_vowel_change(
  caller: SignedIn<Text>,
  request: Request,
  name: Name,
  new: NewVowelChange,
) -> Response {
  database.write(request, caller, (state, tx) => {
    change = VowelChangeEdit { name, rules: new.rules, revision: new.revision }
    save(edit state, :vowel_change(change), Stamp(tx))
    row = state.vowel_changes.get(name) else panic("it has just been saved")
    http.json_of(if row.revision == 1 { 201 } else { 200 }, vowel_change_view(name, row))
  })
}

data PatternView is Json {
  name: Text,
  class: WordClass,
  endings: Endings,
  revision: Int,
  saved: Stamp,
}

fn pattern_view(name: Str, row: Pattern) -> PatternView {
  PatternView {
    name,
    class: row.class,
    endings: row.endings,
    revision: row.revision,
    saved: row.saved,
  }
}

fn list_patterns(_: SignedIn<Text>, request: Request, page: Page) -> Listing<PatternView> {
  database.read(request, state => {
    Listing(
      state.patterns.all().page(page.from, page.limit, (name, row) => pattern_view(name, row))
    )
  })
}

fn show_pattern(_: SignedIn<Text>, name: Name) -> PatternView {
  pattern_view(name, error.found(database.state().patterns.get(name)))
}

data NewPattern is Json { class: WordClass, endings: Endings, revision: Int? }

fn put_pattern(caller: SignedIn<Text>, request: Request, name: Name, new: NewPattern) -> Response {
  database.write(request, caller, (state, tx) => {
    change = PatternEdit { name, class: new.class, endings: new.endings, revision: new.revision }
    save(edit state, :pattern(change), Stamp(tx))
    row = state.patterns.get(name) else panic("it has just been saved")
    http.json_of(if row.revision == 1 { 201 } else { 200 }, pattern_view(name, row))
  })
}
