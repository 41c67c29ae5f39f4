// The route by which the chair releases accepted words and errata.
import error
import json { Json }
import server/http { Request, Response, Staff }
import server/verbs { Verbs }
import ./lexicon
import ./state { Batch, database, Publication, Release, Stamp, State }

pub fn add_routes(edit router: http.Router<Text>) { router.write("POST /batches", release) }

data Chosen is Json { id: Text, fingerprint: Text }

type ChosenWords = List<Chosen>
  where 1 <= it.size <= 500 and Set.of(it.map(word => word.id)).size == it.size,
    "must list 1 to 500 different words"

type Title = Text where 1 <= it.char_count() <= 200
data NewBatch is Json { title: Title, words: ChosenWords }
data Released is Json { number: Int }

fn release(chair: Staff<Text>, request: Request, new: NewBatch) -> Response {
  database.write(request, chair, (state, tx) => {
    number = state.batches.size() + 1
    state.batches.insert(number, Batch { title: new.title, released: Stamp(tx) })
    for i, chosen in new.words {
      publish(edit state, number, chosen) catch e { fail error.with_field(e, "words[{i}]") }
    }

    // This comes last, so that the batch's words are compared with each other too.
    for i, chosen in new.words {
      publication = state.published.get(chosen.id) else panic("it has just been published")
      if not state.is_cleared(chosen.id, publication.edition.table) {
        refusal = error.conflict("The chair hasn't accepted all of its clashes.", code: "clash")
        fail error.with_field(refusal, "words[{i}]")
      }
    }

    http.json_of(201, Released { number })
  })
}

fn publish(edit state: State, batch: Int, chosen: Chosen) {
  id = chosen.id
  edition = lexicon.edition_as_seen(state, id, chosen.fingerprint)
  if not state.is_accepted(id, edition) {
    fail error.conflict("The committee hasn't accepted it as it is now.", code: "not_accepted")
  }

  accepted = state.acceptances.get(id)?.stamp else panic("it's accepted")
  replaces = state.published.get(id)?.edition
  state.releases.insert((batch, id), Release { edition, replaces, accepted })
  state.published.put(id, Publication { edition, batch })
  state.acceptances.remove(id)
}
