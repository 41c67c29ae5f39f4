// Inflection tables, and how they are built from stems, patterns, compounds and exceptions.
import json { Json }
import ./inheritance
import ./spelling { is_capital, Letters, Name }

pub type WordClass = masculine | feminine | neuter | adjective | verb | adverb | other
pub WordClass is Json

// The forms in each cell, such as "ÞGFET" for the dative singular. A cell has several forms if
// there are variants, and none if the word lacks it.
pub type Table = Map<Text, List<Text>>

pub const max_forms = 400

pub fn is_well_formed(table: Table) -> Bool {
  table.size <= max_forms
    and table.all((cell, forms) => spelling.is_name(cell) and forms.all(f => spelling.is_form(f)))
    and all_forms(table).size <= max_forms
}

// A table that a member has typed in.
pub type Written = Table
  where is_well_formed(it),
    "must have at most 400 cells and 400 forms, each of 1 to 100 letters in composed form (NFC)"

fn all_forms(table: Table) -> List<Text> { table.values().flat_map(forms => forms) }

// Whether some form in some cell has this key.
pub spec fn has_form(table: Table, key: Str) -> Bool {
  any _, forms in table { has_key(forms, key) }
}

spec fn has_key(forms: [Text], key: Str) -> Bool {
  any form in forms { spelling.key_of(form) == key }
}

fn add_keys(edit keys: Set<Text>, forms: [Text]) {
  claim every key: Text {
    keys.has(key) == ((old keys).has(key) or has_key(forms, key))
  }

  for form in forms { keys.add(spelling.key_of(form)) }
}

// What a table is indexed by.
pub fn keys_of(table: Table) -> Set<Text> {
  claim every key: Text { result.has(key) == has_form(table, key) }

  var keys = Set<Text>()
  for _, forms in table {
    invariant every key: Text {
      keys.has(key) == any done, earlier in table { not _rest.has(done) and has_key(earlier, key) }
    }

    add_keys(edit keys, forms)
  }

  keys
}

pub spec fn is_in_cell(table: Table, key: Str, cell: Str) -> Bool {
  table.get(cell) is some(forms) and has_key(forms, key)
}

pub spec fn is_listed(cells: Map<Text, List<Text>>, key: Str, cell: Str) -> Bool {
  cells.get(key) is some(listed) and listed.has(cell)
}

fn add_cell(edit cells: Map<Text, List<Text>>, cell: Str, forms: [Text]) {
  claim every key: Text, other: Text {
    is_listed(cells, key, other)
      == (is_listed(old cells, key, other) or (other == cell and has_key(forms, key)))
  }

  claim every key: Text {
    cells.has(key) == ((old cells).has(key) or has_key(forms, key))
  }

  for at, form in forms {
    invariant every key: Text, other: Text {
      is_listed(cells, key, other)
        == (is_listed(old cells, key, other) or (other == cell and has_key(forms[..at], key)))
    }

    _ = cells.get_or_insert(spelling.key_of(form), []).push_unique(cell)
  }
}

// The cells that each form is in, by the form's key.
pub fn cells_by_key(table: Table) -> Map<Text, List<Text>> {
  claim every key: Text, cell: Text { is_listed(result, key, cell) == is_in_cell(table, key, cell) }
  claim every key: Text { result.has(key) == has_form(table, key) }

  var cells = Map<Text, List<Text>>()
  for cell, forms in table {
    invariant every key: Text, done: Text {
      is_listed(cells, key, done) == (not _rest.has(done) and is_in_cell(table, key, done))
    }

    add_cell(edit cells, cell, forms)
  }

  cells
}

// The first of the cells that has a form.
fn first_filled(table: Table, cells: [Text]) -> Text? {
  cells.first_where(cell => table.get(cell)?.first() is not none)
}

// The cell whose first form heads a word. A noun that has no singular is headed by its plural.
pub fn heading_cell(table: Table) -> Text? {
  first_filled(table, ["NFET", "NFFT"]) else first_filled(table, table.keys())
}

pub fn headword(table: Table) -> Text? {
  claim if result is some(form) { inheritance.is_headed_by(table, form) }

  table.get(try heading_cell(table))?.first()
}

// Returns the table with the cell that begins with `form` first, or none if no cell does. A
// JSON object's order can't be relied on to say which form is the headword.
pub fn with_form_first(table: Table, form: Str) -> Table? {
  cell = try table.keys().first_where(cell => table[cell].first() == some(form))
  var headed = Table()
  headed[cell] = table[cell]
  for other, forms in table { headed[other] = forms }
  headed
}

// One line of a pattern. Lines that name the same cell give variants.
pub data Ending is Json { cell: Name, ending: Letters, vowel_change: Name? = none }

pub type Endings = List<Ending> where 1 <= it.size <= max_forms

// "Suður" and "Ísland" give "Suðurísland", but "Suður-Ísland" and "örDNA" keep their capitals.
pub fn join(first: Str, form: Str) -> Text {
  claim result == inheritance.joined(first, form)

  initial = form.chars.first() else return first
  rest = form[initial.utf8_size()..]
  keeps_capital =
    first.ends_with("-") or (rest.chars.first() is some(second) and is_capital(second))
  if keeps_capital or not is_capital(initial) { return first + form }
  small = Char(u8(Int(initial) + 32))  // That's so for every capital in Latin-1.
  "{first}{small}{rest}"
}

// A compound inflects as its last part does.
pub fn prefixed(first: Str, head: Table) -> Table {
  claim every cell: Text {
    if head.get(cell) is some(forms) {
      result.get(cell) is some(joined)
        and joined == forms.map(form => inheritance.joined(first, form))
    } else {
      result.get(cell) is none
    }
  }

  var table = Table()
  for cell, forms in head { table[cell] = forms.map(form => join(first, form)) }
  table
}

// An exception replaces its whole cell, and stays even if the regular table has lost that cell.
pub fn with_exceptions(take regular: Table, exceptions: Table) -> Table {
  claim every cell: Text {
    result.get(cell)
      == if exceptions.has(cell) { exceptions.get(cell) } else { (old regular).get(cell) }
  }

  for cell, forms in exceptions { regular[cell] = forms }
  regular
}

// `was` or `now` is none if that table has no such cell.
pub data CellChange is Json { cell: Text, was: List<Text>?, now: List<Text>? }

// Whether the list has every cell that differs and no other, each with its old and new forms.
pub spec fn lists_changes(listed: [CellChange], was: Table, now: Table) -> Bool {
  (every cell: Text {
    (was.get(cell) != now.get(cell)) == any change in listed { change.cell == cell }
  })
    and every change in listed {
      change.was == was.get(change.cell) and change.now == now.get(change.cell)
    }
}

pub fn changes(was: Table, now: Table) -> List<CellChange> {
  claim lists_changes(result, was, now)

  cells = was.keys() + now.keys().filter(cell => not was.has(cell))
  cells
    .filter(cell => was.get(cell) != now.get(cell))
    .map(cell => CellChange { cell, was: was.get(cell), now: now.get(cell) })
}
