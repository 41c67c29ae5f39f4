// The committee's acceptances of words.
part of state

// The committee's acceptance of a word. It counts only while the word still has this edition and
// makeup. One that an earlier build saved has no makeup until upgrade.stet adds it.
pub data Acceptance { edition: Edition, stamp: Stamp, makeup: Makeup? = none }

// Whether the committee accepted the word in this edition, with the parts that it's made of now.
pub spec fn State.is_as_accepted(self, id: Str, edition: Edition) -> Bool {
  @acceptances.row(id) is some(row)
    and row.edition.reads_as(edition)
    and @words.row(id) is some(word)
    and row.makeup == some(word.build.makeup())
}

pub fn State.is_accepted(self, id: Str, edition: Edition) -> Bool {
  claim result == @is_as_accepted(id, edition)

  @acceptances.get(id) is some(acceptance)
    and acceptance.edition == edition
    and @words.get(id) is some(word)
    and acceptance.makeup == some(word.build.makeup())
}

fn acceptance_rules(before: State, after: State, edit tx: Tx) {
  kept_makeups = tx.keeps_rule(
    "an acceptance is for the parts that its word has then",
    accepts_makeups(before, after),
  )
  proved require kept_makeups
}

fn accepts_makeups(before: State, after: State) -> Bool {
  after.acceptances.all_changes(before.acceptances, (id, _, now) => {
    acceptance = now else return true
    before.words.get(id) is some(word) and acceptance.makeup == some(word.build.makeup())
  })
}
