// The routes that record the committee's decision on a word.
import error
import json { Json }
import server/http { Request, Response, SignedIn }
import server/verbs { Verbs }
import ./lexicon
import ./state { Acceptance, database, Stamp }
import ./words

pub fn add_routes(edit router: http.Router<Text>) {
  router.write("PUT /words/:id/acceptance", accept)
  router.write("DELETE /words/:id/acceptance", take_back)
}

data Seen is Json { fingerprint: Text }

fn accept(caller: SignedIn<Text>, request: Request, id: Str, seen: Seen) -> Response {
  database.write(request, caller, (state, tx) => {
    edition = lexicon.edition_as_seen(state, id, seen.fingerprint)
    if not state.is_accepted(id, edition) {
      state.acceptances.put(id, Acceptance { edition, stamp: Stamp(tx) })
    }

    http.json_of(200, words.view(state, id))
  })
}

fn take_back(caller: SignedIn<Text>, request: Request, id: Str) -> Response {
  database.write(request, caller, (state, _) => {
    _ = error.found(state.acceptances.get(id))
    state.acceptances.remove(id)
    http.empty(204)
  })
}
