// Proves that no reply to a reader depends on the committee's unpublished work. Nothing calls this.
import error
import ./paging { Listing, Page }
import ./readers { BatchView, Lookup, PublishedWord, ReleaseView }
import ./state { State }

// Every route in readers.stet. Add a case for each new one.
pub type Get =
  | form(Text)
  | words(Page)
  | word(Text)
  | batches(Page)
  | batch(Int)
  | batch_words(Int, Page)

type Outcome =
  | form(Lookup)
  | words(Listing<PublishedWord>)
  | word(PublishedWord)
  | batches(Listing<BatchView>)
  | batch(BatchView)
  | batch_words(Listing<ReleaseView>)
  | refused(error.Error)

fn outcome_of(state: State, get: Get) -> Outcome {
  match get {
    :form(form) => Outcome.form(readers.look_up(state, form))
    :words(page) => Outcome.words(readers.words(state, page))
    :word(id) => Outcome.word(readers.word(state, id))
    :batches(page) => Outcome.batches(readers.batches(state, page))
    :batch(number) => Outcome.batch(readers.batch(state, number))
    :batch_words(number, page) => Outcome.batch_words(readers.batch_words(state, number, page))
  } catch refusal {
    Outcome.refused(refusal)
  }
}

// A reader gets the same reply or refusal if all but what has been released is swapped for anything
// else. That covers any table that's added later too.
pub fn drafts_change_no_reply(state: State, edit other: State, get: Get) -> ProofOnly<Bool>
    fails nothing {
  claim result

  other.published = copy state.published
  other.batches = copy state.batches
  other.releases = copy state.releases
  other.published_parts = copy state.published_parts
  (before, after) = (outcome_of(state, get), outcome_of(other, get))
  proof_only(identical(before, after))
}
