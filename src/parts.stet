// What readers are told that a compound is made of. It's recorded when the word is released, since
// a word's build, and all that it inherits, may change before its next release.
//
// A published part may have an erratum waiting, which the compound's own exceptions can hide. So
// its new text is only used if the compound's forms show it.
import ./inflection { join, Table }
import ./lexicon
import ./state { Build, Compound, Edition, FormOf, Part, State }

// The first part and the head of a word that goes out as `edition`, or nothing if it's from a stem.
pub fn of(state: State, build: Build, edition: Edition) -> List<Part> {
  claim build.is_made_of(result)
  claim every part in result { state.shows_only_released(part, edition.table) }

  :compound(Compound { first, head }) = build else return []
  head_table = lexicon.table_of_part(state, head) else Table()
  first_part = match first {
    :letters(letters) => Part { text: letters }
    :form_of(form) => Part {
      text: first_text(state, form, head_table, edition),
      cell: form.cell,
      source: form.id,
    }
  }

  text = head_text(state, head, head_table, first_part.text, edition)
  [first_part, Part { text, source: head }]
}

fn first_text(state: State, form: FormOf, head: Table, edition: Edition) -> Text? {
  today: Text? = lexicon.table_of_part(state, form.id)?.get(form.cell)?.first()
  published: Text? = state.published.get(form.id)?.edition.table.get(form.cell)?.first()
  (some(new), some(known)) = (today, published) else return today else published
  is_shown = head.any((cell, forms) => {
    forms.first() is some(last) and edition.table.get(cell)?.first() == some(join(new, last))
  })

  if is_shown { new } else { known }
}

fn head_text(state: State, id: Str, head: Table, first: Text?, edition: Edition) -> Text? {
  if state.dictionary.get(id) is some(entry) { return entry.headword() }
  (today, published) = (inflection.headword(head), state.published.get(id)?.edition.headword)
  (some(new), some(known)) = (today, published) else return today else published

  // A compound may drop its head's capital, and then both give its headword.
  is_shown = first is some(letters)
    and edition.headword == join(letters, new)
    and edition.headword != join(letters, known)
  if is_shown { new } else { known }
}
