// The dictionary of existing words.
part of state

// An existing word. The cell that begins with its given headword is the first in its table.
pub data Entry { class: WordClass, table: Table }

pub fn Entry.headword(self) -> Text {
  for _, forms in @table {
    if forms.first() is some(form) { return form }
  }

  panic("an entry is saved with a headword")
}

fn dictionary_rules(before: State, after: State, edit tx: Tx) {
  is_chair = is_by_chair(tx)
  chair_corrects = after.dictionary.all_old_rows(before.dictionary, _ => is_chair)
  kept_dictionary =
    tx.keeps_rule("only the chair corrects or removes an existing word", chair_corrects)
  proved require kept_dictionary
}
