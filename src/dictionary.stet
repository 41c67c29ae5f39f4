// The committee's dictionary of existing words, which new words are compared with.
import error
import json { Json }
import server/http { Created, Request, Response, SignedIn, Staff }
import server/verbs { Verbs }
import ./inflection { Table, WordClass, Written }
import ./paging { Listing, Page }
import ./spelling { Form }
import ./state { database, Entry }

pub fn add_routes(edit router: http.Router<Text>) {
  router.with(http.Options { max_body: 1 << 20 }, group => group.write("POST /dictionary", add))
  router.read("GET /dictionary", list)
  router.read("GET /dictionary/:id", show)

  // These can make a clash go away, so they're for the chair.
  router.write("PUT /dictionary/:id", correct)
  router.write("DELETE /dictionary/:id", remove)
}

data NewEntry is Json { headword: Form, class: WordClass, table: Written }

// `field` is where its headword is in the request.
fn NewEntry.to_entry(self, field: Str) -> Entry {
  table = inflection.with_form_first(@table, @headword)
  Entry {
    class: @class,
    table: error.check_field(field, table, "must be the first form in one of its cells"),
  }
}

type SomeEntries = List<NewEntry> where 1 <= it.size <= 1_000
data Import is Json { entries: SomeEntries }
data Imported is Json { ids: List<Text> }

fn add(caller: SignedIn<Text>, request: Request, new: Import) -> Response {
  entries = List.filled_by(new.entries.size, i => new.entries[i].to_entry("entries[{i}].headword"))
  database.write(request, caller, (state, tx) => {
    var ids = List<Text>()
    spec before = state.dictionary
    for entry in entries {
      invariant every other: Text {
        before.row(other) is none or state.dictionary.row(other) is not none
      }

      id = tx.new_id()
      state.dictionary.insert(id, entry)
      ids.push(id)
    }

    Created(Imported { ids }).respond()
  })
}

data EntryView is Json { id: Text, headword: Text, class: WordClass, table: Table }

fn view(id: Str, entry: Entry) -> EntryView {
  EntryView { id, headword: entry.headword(), class: entry.class, table: entry.table }
}

data Search is http.Query { form: Form? }

fn list(_: SignedIn<Text>, request: Request, page: Page, search: Search) -> Listing<EntryView> {
  database.read(request, state => {
    Listing(match search.form {
      some(form) => {
        found = state.dictionary.all_with_key(it => it.form, spelling.key_of(form))
        found.page(page.from, page.limit, (id, entry) => view(id, entry))
      }
      none => state.dictionary.all().page(page.from, page.limit, (id, entry) => view(id, entry))
    })
  })
}

fn show(_: SignedIn<Text>, id: Str) -> EntryView {
  view(id, error.found(database.state().dictionary.get(id)))
}

fn correct(chair: Staff<Text>, request: Request, id: Str, new: NewEntry) -> Response {
  entry = new.to_entry("headword")
  database.write(request, chair, (state, _) => {
    _ = error.found(state.dictionary.get(id))
    state.dictionary.put(id, entry)
    http.json_of(200, view(id, entry))
  })
}

fn remove(chair: Staff<Text>, request: Request, id: Str) -> Response {
  database.write(request, chair, (state, _) => {
    _ = error.found(state.dictionary.get(id))
    if state.is_part_of_compound(id) {
      fail error.conflict("A compound is built from this entry.", code: "in_use")
    }

    state.dictionary.remove(id)
    http.empty(204)
  })
}
