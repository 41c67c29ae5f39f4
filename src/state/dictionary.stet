// The dictionary of existing words.
part of state

// An existing word. The cell that begins with its given headword is the first in its table.
pub data Entry { class: WordClass, table: Table }

pub fn Entry.headword(self) -> Text {
  for _, forms in @table {
    if forms.first() is some(form) { return form }
  }

  panic("an entry is saved with a headword")
}
