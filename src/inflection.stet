// Inflection tables.
import json { Json }
import ./spelling

pub type WordClass = masculine | feminine | neuter | adjective | verb | adverb | other
pub WordClass is Json

// The forms in each cell, such as "ÞGFET" for the dative singular. A cell has several forms if
// there are variants, and none if the word lacks it.
pub type Table = Map<Text, List<Text>>

pub const max_forms = 400

pub fn is_well_formed(table: Table) -> Bool {
  table.size <= max_forms
    and table.all((cell, forms) => spelling.is_name(cell) and forms.all(f => spelling.is_form(f)))
    and all_forms(table).size <= max_forms
}

// A table that a member has typed in.
pub type Written = Table
  where is_well_formed(it),
    "must have at most 400 cells and 400 forms, each of 1 to 100 letters in composed form (NFC)"

fn all_forms(table: Table) -> List<Text> { table.values().flat_map(forms => forms) }

// Returns the table with the cell that begins with `headword` first, or none if no cell does. A
// JSON object's order can't be relied on to say which form is the headword.
pub fn headed_by(table: Table, headword: Str) -> Table? {
  cell = try table.keys().first_where(cell => table[cell].first() == some(headword))
  var headed = Table()
  headed[cell] = table[cell]
  for other, forms in table { headed[other] = forms }
  headed
}
