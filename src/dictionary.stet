// The committee's dictionary of existing words, which new words are compared with.
import error
import json { Json }
import server/http { Created, Request, Response, SignedIn }
import server/verbs { Verbs }
import ./inflection { WordClass, Written }
import ./spelling { Form }
import ./state { database, Entry }

pub fn add_routes(edit router: http.Router<Text>) {
  router.with(http.Options { max_body: 1 << 20 }, group => group.write("POST /dictionary", add))
}

data NewEntry is Json { headword: Form, class: WordClass, table: Written }

fn NewEntry.to_entry(self) -> Entry {
  table = inflection.headed_by(@table, @headword)
  Entry {
    class: @class,
    table: error.check_field("headword", table, "must be the first form in one of its cells"),
  }
}

type SomeEntries = List<NewEntry> where 1 <= it.size <= 1_000
data Import is Json { entries: SomeEntries }
data Imported is Json { ids: List<Text> }

fn add(caller: SignedIn<Text>, request: Request, new: Import) -> Response {
  entries = new.entries.map(entry => entry.to_entry())
  database.write(request, caller, (state, tx) => {
    var ids = List<Text>()
    for entry in entries {
      id = tx.new_id()
      state.dictionary.insert(id, entry)
      ids.push(id)
    }

    Created(Imported { ids }).respond()
  })
}
