// The committee's acceptances of words.
part of state

// The committee's acceptance of a word. It counts only while the word still has this edition and
// makeup. One that an earlier build saved has no makeup until upgrade.stet adds it.
pub data Acceptance { edition: Edition, stamp: Stamp, makeup: Makeup? = none }

pub fn Acceptance.new(take candidate: Candidate, stamp: Stamp) -> Acceptance {
  Candidate { edition, makeup } = take candidate
  Acceptance { edition, stamp, makeup }
}

// Whether the committee accepted the word in this edition and with this makeup.
pub spec fn State.is_as_accepted(self, id: Str, candidate: Candidate) -> Bool {
  @acceptances.row(id) is some(row)
    and row.edition.reads_as(candidate.edition)
    and row.makeup == some(candidate.makeup)
}

pub fn State.is_accepted(self, id: Str, candidate: Candidate) -> Bool {
  claim result == @is_as_accepted(id, candidate)

  @acceptances.get(id) is some(acceptance)
    and acceptance.edition == candidate.edition
    and acceptance.makeup == some(candidate.makeup)
}

fn acceptance_rules(before: State, after: State, edit tx: Tx) {
  kept_makeups = tx.keeps_rule(
    "an acceptance is for the parts that its word has then",
    accepts_makeups(before, after),
  )
  proved require kept_makeups
}

fn accepts_makeups(before: State, after: State) -> Bool {
  after.acceptances.all_changes(before.acceptances, (id, _, now) => {
    acceptance = now else return true
    before.words.get(id) is some(word) and acceptance.makeup == some(word.build.makeup())
  })
}
