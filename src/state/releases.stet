// What readers have, and the batches that released it.
part of state

// The edition that readers get, and the number of the batch that released it.
pub data Publication { edition: Edition, batch: Int }

// Only a correction's batch has a reason. It's a copy, since readers never see the correction.
pub data Batch { title: Text, released: Stamp, reason: Text? = none }

// One word in a batch. It's an erratum if it replaces an earlier edition.
pub data Release { edition: Edition, replaces: Edition?, accepted: Stamp }

pub spec fn Release.removes(self, key: Str) -> Bool {
  @replaces is some(was) and has_form(was.table, key) and not has_form(@edition.table, key)
}

pub type Releases = store.Table<(Int, Text), Release, store.InMemory, ByRemovedForm>

// Whether readers have the word in this edition, and with the parts of this makeup.
pub spec fn State.is_as_published(self, id: Str, candidate: Candidate) -> Bool {
  @published.row(id) is some(row)
    and row.edition.reads_as(candidate.edition)
    and @published_parts.row(id) is some(parts)
    and candidate.makeup.has_parts(parts)
}

pub fn State.is_published(self, id: Str, candidate: Candidate) -> Bool {
  claim result == @is_as_published(id, candidate)

  @published.get(id) is some(publication)
    and publication.edition == candidate.edition
    and @published_parts.get(id) is some(parts)
    and candidate.makeup.has_parts(parts)
}

fn release_rules(before: State, after: State, edit tx: Tx) {
  kept_record = tx.keeps_rule(
    "only the chair releases, and the record stays",
    only_chair_releases(before, after, is_by_chair(tx)),
  )
  proved require kept_record

  kept_accepted = tx.keeps_rule(
    "what's published was accepted, and comes in a new batch",
    publishes_accepted(before, after),
  )
  proved require kept_accepted

  kept_listed = tx.keeps_rule(
    "a batch lists just what it published and replaced",
    lists_published(before, after),
  )
  proved require kept_listed

  kept_released_exceptions =
    tx.keeps_rule("a word is released with its exceptions", publishes_exceptions(before, after))
  proved require kept_released_exceptions

  keeps_published = after.words.all_changes(
    before.words,
    (id, _, now) => now is not none or not after.published.has(id),
  )
  kept_published = tx.keeps_rule("a published word can't be withdrawn", keeps_published)
  proved require kept_published
}

fn only_chair_releases(before: State, after: State, is_chair: Bool) -> Bool {
  State { published, batches, releases, .. } = after
  published.all_changes(before.published, (_, _, now) => is_chair and now is not none)
    and batches.all_changes(before.batches, (_, was, _) => is_chair and was is none)
    and releases.all_changes(before.releases, (_, was, _) => is_chair and was is none)
}

// A release records the parts of the word's build, so it has to have been accepted with those.
// This reads the rows as they're stored, since making a Candidate would copy the whole edition.
fn State.may_publish(self, id: Str, edition: Edition) -> Bool {
  @acceptances.get(id) is some(acceptance)
    and acceptance.edition == edition
    and @words.get(id) is some(word)
    and acceptance.makeup == some(word.build.makeup())
}

// With `publishes_parts`, this says that a batch publishes just the parts that were accepted.
fn publishes_accepted(before: State, after: State) -> Bool {
  after.published.all_changes(before.published, (id, _, now) => {
    Publication { edition, batch } = now else return true
    before.may_publish(id, edition)
      and not before.batches.has(batch)
      and after.releases.get((batch, id)) is some(release)
      and release.edition == edition
  })
}

// Readers see a batch's list too, so nothing may get into it by another way.
fn lists_published(before: State, after: State) -> Bool {
  after.releases.all_changes(before.releases, ((batch, id), _, now) => {
    Release { edition, replaces, .. } = now else return true
    after.batches.has(batch)
      and not before.batches.has(batch)
      and before.may_publish(id, edition)
      and after.published.get(id)?.edition == some(edition)
      and after.published.get(id)?.batch == some(batch)
      and replaces == before.published.get(id)?.edition
  })
}

fn publishes_exceptions(before: State, after: State) -> Bool {
  after.published.all_changes(before.published, (id, _, now) => {
    table = (now else return true).edition.table
    before.words.get(id) is some(word)
      and word.exceptions.all((cell, forms) => table.get(cell) == some(forms))
  })
}
