// What readers are told that a compound is made of. It's recorded when the word is released, since
// a word's build, and all that it inherits, may change before its next release.
//
// One of the committee's words may have a correction waiting, which the compound's own exceptions
// can hide. So its present text is only used if the compound's forms show it, and otherwise its
// published one, if it has any.
import ./inflection { join, Table }
import ./lexicon
import ./state { Build, Compound, Edition, FormOf, Part, State }

// The first part and the head of a word that goes out as `edition`, or nothing if it's from a stem.
pub fn of(state: State, build: Build, edition: Edition) -> List<Part> {
  claim build.is_made_of(result)
  claim every part in result { state.may_show(part, edition.table) }

  :compound(Compound { first, head }) = build else return []
  head_table = lexicon.table_of_part(state, head) else Table()
  first_part = match first {
    :letters(letters) => Part { text: letters }
    :form_of(form) => Part {
      text: first_text(state, form, head_table, edition),
      cell: form.cell,
      source: form.id,
    }
  }

  text = head_text(state, head, head_table, first_part.text, edition)
  [first_part, Part { text, source: head }]
}

fn first_text(state: State, form: FormOf, head: Table, edition: Edition) -> Text? {
  present: Text? = lexicon.table_of_part(state, form.id)?.get(form.cell)?.first()
  if not state.words.has(form.id) { return present }
  if present is some(text) and shows_first(edition.table, text, head) { return text }
  state.published.get(form.id)?.edition.table.get(form.cell)?.first()
}

// The head has to follow, since an old form also begins with a new one that's only shorter.
fn shows_first(compound: Table, text: Str, head: Table) -> Bool {
  head.any((cell, endings) => {
    compound.get(cell) is some(forms) and endings.any(ending => forms.has(join(text, ending)))
  })
}

fn head_text(state: State, id: Str, head: Table, first: Text?, edition: Edition) -> Text? {
  if not state.words.has(id) { return state.dictionary.get(id)?.headword() }
  published = state.published.get(id)?.edition.headword
  present = inflection.headword(head) else return published

  // Another cell's form may be what a correction has made the headword, so those don't count.
  cell = inflection.heading_cell(edition.table) else panic("an edition has a headword")
  is_shown = edition.table[cell].any(form => shows_head(form, present, published, first))
  if is_shown { present } else { published }
}

fn shows_head(form: Str, present: Str, published: Text?, first: Text?) -> Bool {
  if not ends_in_head(form, present) { return false }
  known = published else return true
  if not ends_in_head(form, known) { return true }

  // It ends with both, as when they differ by a capital. So only an exact fit tells them apart.
  first is some(letters) and form == join(letters, present) and form != join(letters, known)
}

// With or without the capital that `join` may drop.
fn ends_in_head(form: Str, head: Str) -> Bool {
  form.ends_with(head) or form.ends_with(join("", head))
}
