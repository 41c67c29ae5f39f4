// The chair's rulings on clashes, and whether they clear a word for release.
part of state

// What a ruling on one of a word's forms is about. Here and below, `cells` are those with the form.
pub data Usage { headword: Text, class: WordClass, meaning: Text, cells: Set<Text> }

pub fn Edition.usage(self, cells: [Text]) -> Usage {
  Usage { headword: @headword, class: @class, meaning: @meaning, cells: Set.of(cells) }
}

// The chair's acceptance that a word shares one form with one other word. Those that were saved
// before `seen` was recorded never count.
pub data Ruling { reason: Text, stamp: Stamp, seen: Usage? = none }

// Whether the chair saw this headword, class and meaning, with the form in the same cells.
spec fn Ruling.is_about(self, edition: Edition, key: Str) -> Bool {
  @seen is some(seen)
    and seen.headword == edition.headword
    and seen.class == edition.class
    and seen.meaning == edition.meaning
    and every cell: Text { seen.cells.has(cell) == is_in_cell(edition.table, key, cell) }
}

spec fn are_cells_with(table: Table, key: Str, cells: [Text]) -> Bool {
  every cell: Text { cells.has(cell) == is_in_cell(table, key, cell) }
}

pub fn Ruling.counts_for(self, edition: Edition, cells: [Text]) -> Bool {
  claim every key: Text {
    if are_cells_with(edition.table, key, cells) { result == @is_about(edition, key) }
  }

  @seen == some(edition.usage(cells))
}

spec fn State.is_existing_form(self, id: Str, key: Str) -> Bool {
  (@dictionary.row(id) is some(entry) and has_form(entry.table, key))
    or (@published.row(id) is some(publication) and has_form(publication.edition.table, key))
}

// The ids of the dictionary entries and published words that have this form.
fn State.existing_with(self, key: Str) -> List<Text> {
  claim every id: Text { result.has(id) == @is_existing_form(id, key) }

  entries = @dictionary.all_with_key(it => it.form, key).keys()
  entries + @published.all_with_key(it => it.form, key).keys()
}

// Whether one of the rulings on this clash is about the word as it is in this edition.
spec fn State.has_ruling(self, id: Str, other: Str, key: Str, edition: Edition) -> Bool {
  opaque

  any number: Int {
    @rulings.row((id, other, key, number)) is some(ruling) and ruling.is_about(edition, key)
  }
}

pub fn State.is_clash_accepted(
  self,
  id: Str,
  other: Str,
  key: Str,
  edition: Edition,
  cells: [Text],
) -> Bool {
  proved require are_cells_with(edition.table, key, cells)
  claim result == @has_ruling(id, other, key, edition)

  rows = @rulings.all().under((id, other, key)).to_list()
  for at, (row_key, ruling) in rows {
    invariant every i in 0..at { not rows[i].1.is_about(edition, key) }

    prove row_key == (id, other, key, row_key.3)
    prove @rulings.row((id, other, key, row_key.3)) is some(found) and identical(found, ruling)
    if ruling.counts_for(edition, cells) { return true }
  }

  prove every number: Int {
    if @rulings.row((id, other, key, number)) is some(ruling) {
      any (_, same) in rows { identical(same, ruling) }
    }
  }

  false
}

spec fn State.may_use_form(self, id: Str, edition: Edition, key: Str) -> Bool {
  every other: Text {
    if other != id and @is_existing_form(other, key) { @has_ruling(id, other, key, edition) }
  }
}

fn State.is_form_cleared(self, id: Str, edition: Edition, key: Str, cells: [Text]) -> Bool {
  proved require are_cells_with(edition.table, key, cells)
  claim result == @may_use_form(id, edition, key)

  for other in @existing_with(key) {
    if other != id and not @is_clash_accepted(id, other, key, edition, cells) { return false }
  }

  true
}

// Whether the chair has accepted, for the word as it is in this edition, every clash with the
// dictionary and published words.
pub spec fn State.may_use_forms(self, id: Str, edition: Edition) -> Bool {
  every key: Text {
    if has_form(edition.table, key) { @may_use_form(id, edition, key) }
  }
}

pub fn State.is_cleared(self, id: Str, edition: Edition) -> Bool {
  claim result == @may_use_forms(id, edition)

  inflection.cells_by_key(edition.table)
    .all((key, cells) => @is_form_cleared(id, edition, key, cells))
}

fn ruling_rules(before: State, after: State, edit tx: Tx) {
  is_chair = is_by_chair(tx)
  chair_accepts = after.rulings.all_changes(before.rulings, (_, was, _) => is_chair and was is none)
  kept_rulings =
    tx.keeps_rule("only the chair accepts a clash, and the record stays", chair_accepts)
  proved require kept_rulings

  kept_cleared = tx.keeps_rule(
    "no word is released with a clash that the chair hasn't accepted",
    publishes_cleared(before, after),
  )
  proved require kept_cleared

  kept_order =
    tx.keeps_rule("a release doesn't clear its own clashes", clears_beforehand(before, after))
  proved require kept_order
}

fn publishes_cleared(before: State, after: State) -> Bool {
  after.published.all_changes(before.published, (id, _, now) => {
    after.is_cleared(id, (now else return true).edition)
  })
}

// `publishes_cleared` looks at the state after a release, so the release mustn't tamper with that.
fn clears_beforehand(before: State, after: State) -> Bool {
  after.published.all_changes(before.published, (_, _, _) => false)
    or (after.rulings.all_changes(before.rulings, (_, _, _) => false)
      and after.dictionary.all_old_rows(before.dictionary, _ => false))
}
