// Stored corrections, and which of their errata are waiting.
part of state

// `released` has the number of the batch.
pub type Stage = proposed | adopted | released(Int)

pub data Correction { reason: Text, change: GrammarEdit, stage: Stage }

// Whether the correction's adoption changed this published word, which has been in no batch since,
// and wouldn't now come out as it was published.
pub spec fn State.is_waiting(self, number: Int, id: Str) -> Bool {
  @published.row(id) is some(row)
    and @corrected_words.row((number, id)) == some(row.batch)
    and @words.row(id) is some(word)
    and not (lexicon.draft_of(self, word) is :ready(now) and @is_as_published(id, now))
}

fn State.has_erratum_since(self, id: Str, batch: Int) -> Bool {
  claim every number: Int {
    if @corrected_words.row((number, id)) == some(batch) { result == @is_waiting(number, id) }
  }

  @published.get(id) is some(publication)
    and publication.batch == batch
    and @words.get(id) is some(word)
    and not (lexicon.draft_of(self, word) is :ready(now) and @is_published(id, now))
}

fn correction_rules(before: State, after: State, edit tx: Tx) {
  kept_numbers =
    tx.keeps_rule("a correction's number isn't reused", numbers_corrections(before, after))
  proved require kept_numbers

  kept_corrections = tx.keeps_rule(
    "a correction only moves on, and stays once it's adopted",
    keeps_corrections(before, after),
  )
  proved require kept_corrections

  kept_whole = tx.keeps_rule(
    "a correction's batch has all of its waiting errata",
    releases_whole(before, after),
  )
  proved require kept_whole

  kept_reasons = tx.keeps_rule(
    "a batch has a reason only if it releases that correction",
    shows_released_reasons(before, after),
  )
  proved require kept_reasons
}

fn numbers_corrections(before: State, after: State) -> Bool {
  before.last_correction <= after.last_correction
    and after.corrections.all_changes(before.corrections, (number, was, _) => {
      was is not none or before.last_correction < number <= after.last_correction
    })
}

fn keeps_corrections(before: State, after: State) -> Bool {
  after.corrections.all_changes(before.corrections, (_, old_row, new_row) => {
    was = old_row else return new_row?.stage is some(:proposed)
    now = new_row else return was.stage is :proposed
    was.reason == now.reason
      and was.change == now.change
      and (was.stage, now.stage) is (:proposed, :adopted) | (:adopted, :released(_))
  })
}

fn releases_whole(before: State, after: State) -> Bool {
  after.corrections.all_changes(before.corrections, (number, _, now) => {
    some(:released(batch)) = now?.stage else return true
    after.batches.has(batch)
      and not before.batches.has(batch)
      and leaves_none_waiting(before, after, number, batch)
  })
}

fn leaves_none_waiting(before: State, after: State, number: Int, batch: Int) -> Bool {
  claim result == every id: Text {
    if before.is_waiting(number, id) { after.published.row(id)?.batch == some(batch) }
  }

  rows = before.corrected_words.all().under(number).to_list()
  for at, ((_, id), last) in rows {
    invariant every i in 0..at {
      if before.is_waiting(number, rows[i].0.1) {
        after.published.row(rows[i].0.1)?.batch == some(batch)
      }
    }

    prove before.corrected_words.row((number, id)) == some(last)
    is_out = after.published.get(id)?.batch == some(batch)
    if not is_out and before.has_erratum_since(id, last) { return false }
  }

  prove every id: Text {
    if before.corrected_words.row((number, id)) is not none {
      any (key, _) in rows { key == (number, id) }
    }
  }

  true
}

fn shows_released_reasons(before: State, after: State) -> Bool {
  after.batches.all_changes(before.batches, (batch, _, now) => {
    reason = now?.reason else return true
    after.corrections.all()
      .values()
      .any(row => row.stage == :released(batch) and row.reason == reason)
  })
}
