// The routes that record the committee's decision on a word, and the chair's on its clashes.
import error
import json { Json }
import server/http { Request, Response, SignedIn, Staff }
import server/verbs { Verbs }
import ./clashes
import ./inflection
import ./lexicon
import ./spelling { Form }
import ./state { Acceptance, database, Ruling, says_something, Stamp }
import ./words

pub fn add_routes(edit router: http.Router<Text>) {
  router.write("PUT /words/:id/acceptance", accept)
  router.write("DELETE /words/:id/acceptance", take_back)
  router.write("POST /words/:id/clash-acceptances", accept_clashes)
}

data Seen is Json { fingerprint: Text }

fn accept(caller: SignedIn<Text>, request: Request, id: Str, seen: Seen) -> Response {
  database.write(request, caller, (state, tx) => {
    candidate = lexicon.candidate_as_seen(state, id, seen.fingerprint)
    if state.is_published(id, candidate) {
      fail error.conflict("The word is already published as it is.", code: "published")
    }

    if not state.is_accepted(id, candidate) {
      state.acceptances.put(id, Acceptance(candidate, Stamp(tx)))
    }

    http.json_of(200, words.view(state, id))
  })
}

fn take_back(caller: SignedIn<Text>, request: Request, id: Str) -> Response {
  database.write(request, caller, (state, _) => {
    _ = error.found(state.acceptances.get(id))
    state.acceptances.remove(id)
    http.empty(204)
  })
}

// The chair names each clash, so one that has appeared since they looked isn't accepted with it.
data NamedClash is Json { form: Form, other: Text }
type NamedClashes = List<NamedClash> where 1 <= it.size <= 1_000

type Reason = Text
  where says_something(it) and it.char_count() <= 2_000,
    "must be 1 to 2,000 characters, and not blank"

data NewRuling is Json { clashes: NamedClashes, reason: Reason, fingerprint: Text? }

fn accept_clashes(chair: Staff<Text>, request: Request, id: Str, new: NewRuling) -> Response {
  database.write(request, chair, (state, tx) => {
    edition = lexicon.candidate_as_seen(state, id, new.fingerprint).edition
    current = Set.of(clashes.of(state, id, edition).map(clash => (clash.other, clash.form)))
    own = inflection.cells_by_key(edition.table)
    for i, named in new.clashes {
      form = spelling.key_of(named.form)
      if not current.has((named.other, form)) {
        refusal = error.conflict("The word has no such clash.", code: "no_such_clash")
        fail error.with_field(refusal, "clashes[{i}]")
      }

      cells = own.get(form) else panic("a word has the form that it clashes in")
      if not state.is_clash_accepted(id, named.other, form, edition, cells) {
        number = state.rulings.count_under((id, named.other, form)) + 1
        ruling = Ruling { reason: new.reason, stamp: Stamp(tx), seen: edition.usage(cells) }

        state.rulings.insert((id, named.other, form, number), ruling)
      }
    }

    http.json_of(200, words.view(state, id))
  })
}
