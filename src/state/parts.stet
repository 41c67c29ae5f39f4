// A compound's parts as they were released, and the text that each may show.
part of state

// The first part or the head of a compound, as it was released. `source` is the id of a word or a
// dictionary entry, which readers may not be meant to know of. Nor are they told the `cell` of a
// part that has no `text`.
pub data Part { text: Text?, cell: Text? = none, source: Text? = none }

// Whether these are just its first part and its head, each with the id and the cell that it names.
pub fn Makeup.has_parts(self, parts: [Part]) -> Bool {
  :compound(compound) = self else return parts.is_empty()
  [first, head] = parts else return false
  head.source == some(compound.head) and head.cell is none and match compound.first {
    :letters(letters) => first.text == some(letters) and first.cell is none and first.source is none
    :form_of(form) => first.source == some(form.id) and first.cell == some(form.cell)
  }
}

pub fn Build.is_made_of(self, parts: [Part]) -> Bool { @makeup().has_parts(parts) }

// Whether its text is the one in that word's published edition, or else begins or ends one of the
// compound's forms. A head may lose its capital there.
pub spec fn Part.is_shown_by(self, published: Edition?, compound: Table) -> Bool {
  opaque

  text = @text else return true
  if @cell is some(cell) {
    return published?.table.get(cell)?.first() == some(text) or any _, forms in compound {
      any form in forms { form.starts_with(text) }
    }
  }

  published?.headword == some(text) or any _, forms in compound {
    any form in forms {
      form.ends_with(text) or form.ends_with(inheritance.joined("", text))
    }
  }
}

// Whether the part shows only what released forms show, if it's one of the committee's words.
pub spec fn State.may_show(self, part: Part, compound: Table) -> Bool {
  source = part.source else return true
  @words.row(source) is none or part.is_shown_by(@published.row(source)?.edition, compound)
}

fn State.shows_only_released(self, part: Part, compound: Table) -> Bool {
  claim result == @may_show(part, compound)

  (some(text), some(source)) = (part.text, part.source) else return true
  if not @words.has(source) { return true }
  published = @published.get(source)?.edition
  if part.cell is some(cell) {
    return published?.table.get(cell)?.first() == some(text)
      or compound.any((_, forms) => forms.any(form => form.starts_with(text)))
  }

  if published?.headword == some(text) { return true }
  small = inflection.join("", text)
  compound.any((_, forms) => forms.any(form => form.ends_with(text) or form.ends_with(small)))
}

fn part_rules(before: State, after: State, edit tx: Tx) {
  kept_released_parts =
    tx.keeps_rule("a word is released with the parts of its build", publishes_parts(before, after))
  proved require kept_released_parts

  kept_parts =
    tx.keeps_rule("a word's parts stay until it's released again", keeps_parts(before, after))
  proved require kept_parts

  kept_texts = tx.keeps_rule(
    "a part shows only what released forms show",
    records_released_texts(before, after),
  )
  proved require kept_texts
}

fn publishes_parts(before: State, after: State) -> Bool {
  after.published.all_changes(before.published, (id, _, _) => {
    before.words.get(id) is some(word)
      and after.published_parts.get(id) is some(parts)
      and word.build.is_made_of(parts)
  })
}

// A word that an earlier build published has no row until upgrade.stet adds one. That's empty if
// the word has an erratum, since its build may then be part of the erratum.
fn keeps_parts(before: State, after: State) -> Bool {
  after.published_parts.all_changes(before.published_parts, (id, was, now) => {
    (some(parts), some(publication)) = (now, after.published.get(id)) else return false
    if after.batches.has(publication.batch) and not before.batches.has(publication.batch) {
      return true
    }

    was is none
      and before.words.get(id) is some(word)
      and (parts.is_empty()
        or (word.build.is_made_of(parts)
          and lexicon.draft_of(before, word).edition() == some(publication.edition)))
  })
}

fn records_released_texts(before: State, after: State) -> Bool {
  after.published_parts.all_changes(before.published_parts, (id, _, now) => {
    (some(parts), some(publication)) = (now, after.published.get(id)) else return true
    parts.all(part => after.shows_only_released(part, publication.edition.table))
  })
}
