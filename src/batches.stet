// The route by which the chair releases accepted words and errata.
import error
import json { Json }
import server/http { Request, Response, Staff }
import server/verbs { Verbs }
import ./corrections
import ./inheritance { sources_of }
import ./lexicon
import ./parts
import ./state { Batch, Correction, database, Publication, Release, says_something, Stamp, State }

pub fn add_routes(edit router: http.Router<Text>) {
  router.with_errors(errors_naming_words, group => group.write("POST /batches", release))
}

data WordRefusal is Json { error: Text, message: Text, word: Text }

// A correction's request lists no words, so its refusals name the one at fault by id.
fn errors_naming_words(request: Request, failure: error.Error) -> Response {
  [("word", id)] = failure.attachments() else return http.coded_errors(request, failure)
  (code, message) = (failure.client_code(), failure.public_message())
  http.json(failure.status, json.encode(WordRefusal {
    error: code,
    message,
    word: id.utf8_lossy(),
  }))
}

data Chosen is Json { id: Text, fingerprint: Text }

type ChosenWords = List<Chosen>
  where 1 <= it.size <= 500 and Set.of(it.map(word => word.id)).size == it.size,
    "must list 1 to 500 different words"

type Title = Text
  where says_something(it) and it.char_count() <= 200, "must be 1 to 200 characters, and not blank"

data NewBatch is Json { title: Title, words: ChosenWords?, correction: Int?, fingerprint: Text? }
data Released is Json { number: Int }

type Contents = words(ChosenWords) | correction(number: Int, seen: Text)

fn NewBatch.contents(self) -> Contents {
  match (@words, @correction, @fingerprint) {
    (some(words), none, none) => :words(words)
    (none, some(number), some(seen)) => :correction(number, seen)
    else => {
      refusal = error.bad_request("Send either these, or a `correction` and its `fingerprint`.")
      fail error.with_field(refusal, "words")
    }
  }
}

fn release(chair: Staff<Text>, request: Request, new: NewBatch) -> Response {
  contents = new.contents()
  database.write(request, chair, (state, tx) => {
    number = state.batches.size() + 1
    (words, reason): (List<Chosen>, Text?) = match contents {
      :words(listed) => (copy listed, none)
      :correction(which, seen) => {
        correction = corrections.correction_with(state, which, :adopted)
        errata = errata_to_release(state, which, seen)
        state.corrections.put(which, Correction { ..correction, stage: :released(number) })
        (errata, correction.reason)
      }
    }

    state.batches.insert(number, Batch { title: new.title, released: Stamp(tx), reason })
    {
      publish_all(edit state, number, words)
      record_parts(edit state, words)

      // This comes last, so that the batch's words are compared with each other too.
      refuse_clashes(state, words)
    } catch fault {
      fail match contents {
        :words(_) => error.with_field(fault.refusal, "words[{fault.at}]")
        :correction(_, _) =>
          error.with_attachment(fault.refusal, "word", copy words[fault.at].id.bytes)
      }
    }

    http.json_of(201, Released { number })
  })
}

// Why the word at this place in a batch can't go out.
data Fault { at: Int, refusal: error.Error }

fn errata_to_release(state: State, correction: Int, seen: Str) -> List<Chosen> {
  claim if succeeds {
    every id: Text {
      state.is_waiting(correction, id) == any chosen in result { chosen.id == id }
    }
  }

  errata = corrections.errata_as_seen(state, correction, seen)
  if errata.is_empty() {
    fail error.conflict("The correction has no errata waiting.", code: "no_errata")
  }

  // A word with no fingerprint is refused for its problem.
  errata.map(erratum => Chosen { id: erratum.id, fingerprint: erratum.fingerprint else "" })
}

// Whether the word has gone out in this batch, as the committee had accepted it and with the forms
// that it inherits today. That implies `carries_exceptions`, which puts that rule more plainly.
spec fn is_released(before: State, after: State, batch: Int, id: Str) -> Bool {
  after.published.row(id) is some(publication)
    and publication.batch == batch
    and before.acceptances.row(id) is some(acceptance)
    and acceptance.edition == publication.edition
    and after.releases.row((batch, id)) is some(release)
    and identical(release.edition, publication.edition)
    and identical(release.replaces, before.published.row(id)?.edition)
    and before.words.row(id) is some(word)
    and acceptance.makeup == some(word.build.makeup())
    and sources_of(before).carries_exceptions(word, publication.edition.table)
    and sources_of(before).is_current(word, publication.edition)
}

spec fn is_left_alone(before: State, after: State, id: Str) -> Bool {
  identical(after.published.row(id), before.published.row(id))
    and identical(after.acceptances.row(id), before.acceptances.row(id))
}

// Whether these words have gone out, and no others.
spec fn releases_just(before: State, after: State, batch: Int, words: [Chosen]) -> Bool {
  every id: Text {
    if any chosen in words { chosen.id == id } {
      is_released(before, after, batch, id) and after.acceptances.row(id) is none
    } else {
      is_left_alone(before, after, id)
    }
  }
}

// Whether the only rows that have changed are new ones, for these words in this batch.
spec fn lists_just(before: State, after: State, batch: Int, words: [Chosen]) -> Bool {
  every key: (Int, Text) {
    identical(after.releases.row(key), before.releases.row(key))
      or (before.releases.row(key) is none
        and key.0 == batch
        and any chosen in words { chosen.id == key.1 })
  }
}

fn publish_all(edit state: State, batch: Int, words: [Chosen]) {
  claim if succeeds { releases_just(old state, state, batch, words) }
  claim if succeeds { lists_just(old state, state, batch, words) }

  for i, chosen in words {
    invariant releases_just(old state, state, batch, words[..i])
    invariant lists_just(old state, state, batch, words[..i])

    publish(edit state, batch, chosen) catch refusal { fail Fault { at: i, refusal } }
  }
}

// Whether these words have been given the parts of their builds, and no other word's have changed.
spec fn gives_parts_to_just(before: State, after: State, words: [Chosen]) -> Bool {
  every id: Text {
    if any chosen in words { chosen.id == id } {
      before.words.row(id) is some(word)
        and after.published_parts.row(id) is some(recorded)
        and word.build.is_made_of(recorded)
        and before.published.row(id) is some(row)
        and every part in recorded { before.may_show(part, row.edition.table) }
    } else {
      identical(after.published_parts.row(id), before.published_parts.row(id))
    }
  }
}

// This follows the whole batch's publication, which may have a compound before its parts.
fn record_parts(edit state: State, words: [Chosen]) {
  claim gives_parts_to_just(old state, state, words)

  for chosen in words {
    word = state.words.get(chosen.id) else panic("it has just been published")
    edition = state.published.get(chosen.id)?.edition else panic("it has just been published")
    state.published_parts.put(chosen.id, parts.of(state, word.build, edition))
  }
}

spec fn is_free_to_go(state: State, id: Str) -> Bool {
  state.published.row(id) is some(row) and state.may_use_forms(id, row.edition)
}

fn refuse_clashes(state: State, words: [Chosen]) {
  claim succeeds == every chosen in words { is_free_to_go(state, chosen.id) }

  for i, chosen in words {
    publication = state.published.get(chosen.id) else panic("it has just been published")
    if not state.is_cleared(chosen.id, publication.edition) {
      refusal = error.conflict("The chair hasn't accepted all of its clashes.", code: "clash")
      fail Fault { at: i, refusal }
    }
  }
}

fn publish(edit state: State, batch: Int, chosen: Chosen) {
  id = chosen.id
  candidate = lexicon.candidate_as_seen(state, id, chosen.fingerprint)
  if not state.is_accepted(id, candidate) {
    fail error.conflict("The committee hasn't accepted it as it is now.", code: "not_accepted")
  }

  edition = take candidate.edition
  accepted = state.acceptances.get(id)?.stamp else panic("it's accepted")
  replaces = state.published.get(id)?.edition
  state.releases.insert((batch, id), Release { edition, replaces, accepted })
  state.published.put(id, Publication { edition, batch })
  state.acceptances.remove(id)
}
