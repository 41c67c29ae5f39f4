// What readers are told that a compound is made of. It's recorded when the word is released, since
// a word's build, and all that it inherits, may change before its next release.
import ./inflection
import ./lexicon
import ./state { Build, Compound, Part, State }

// The first part and the head, or nothing for a word from a stem.
pub fn of(state: State, build: Build) -> List<Part> {
  :compound(Compound { first, head }) = build else return []
  first_part = match first {
    :letters(letters) => Part { text: letters }
    :form_of(form) => {
      text = lexicon.table_of_part(state, form.id)?.get(form.cell)?.first()
      Part { text, cell: form.cell, source: form.id }
    }
  }

  text = if lexicon.table_of_part(state, head) is some(table) {
    inflection.headword(table)
  } else {
    none
  }

  [first_part, Part { text, source: head }]
}
