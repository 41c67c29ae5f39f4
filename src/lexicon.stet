// Works out a word's forms from what it inherits today. Nothing here is stored, so no correction
// can fail to reach a word.
import error
import json { Json }
import ./inflection { Table, WordClass }
import ./inheritance { sources_of }
import ./spelling { Letters }
import ./state { Build, Candidate, Compound, Edition, FromStem, State, Word }
import ./vowels

// Why a word has no table. An edit that would leave its own word like this is refused, but a
// correction to something that the word inherits can still do it.
pub table Problem | message: error.Sentence {
  no_forms        | "The word has no forms."
  too_large       | "A table has at most 400 cells and 400 forms, each of 1 to 100 letters."
  too_many_parts  | "A compound can't contain itself, or be made of more than 32 words."
  no_first_part   | "The compound's first part has no form in that cell."
}

pub fn Problem.to_error(self) -> error.Error { error.conflict(@message, code: "{self}") }

const max_parts = 32

data Inflected { class: WordClass, table: Table }

fn changed_stem(state: State, stem: Letters, name: Str) -> Text {
  claim result == sources_of(state).changed_stem(stem, name)

  change = state.vowel_changes.get(name) else panic("a vowel change is never removed")
  vowels.change(stem, change.rules)
}

fn inflect_stem(state: State, build: FromStem) -> Inflected {
  claim state.patterns.row(build.pattern)?.class == some(result.class)
  claim state.patterns.row(build.pattern) is some(pattern) and every cell: Text {
    result.table.get(cell) == sources_of(state).regular_forms(build.stem, pattern.endings, cell)
  }

  pattern = state.patterns.get(build.pattern) else panic("a word's pattern is never removed")
  var table = Table(), stems = Map<Text, Text>()
  spec sources = sources_of(state)
  for at, line in pattern.endings {
    invariant every name, stem in stems { stem == sources.changed_stem(build.stem, name) }
    invariant every cell: Text {
      table.get(cell) == sources.regular_forms(build.stem, pattern.endings[..at], cell)
    }

    form = match line.vowel_change {
      some(name) =>
        stems.get_or_insert_by(name, () => changed_stem(state, build.stem, name)) + line.ending
      none => build.stem + line.ending
    }

    prove form == sources.form_on_line(build.stem, line)
    _ = table.get_or_insert(line.cell, []).push_unique(form)
  }

  Inflected { class: pattern.class, table }
}

// `visited` counts the words and entries that have been reached. Its limit also ends a cycle.
// allow(may-not-terminate): each level adds to `visited`, so there are at most `max_parts` levels.
fn inflect_part(state: State, id: Str, edit visited: Int) -> Inflected {
  claim visited >= old visited
  claim if succeeds and state.words.row(id) is some(word) {
    sources_of(state).carries_exceptions(word, result.table)
  }

  claim if succeeds {
    every depth: Int {
      if depth >= max_parts - old visited {
        sources_of(state).gives_part(id, result.class, result.table, depth)
      }
    }
  }

  visited += 1
  if visited > max_parts { fail Problem.too_many_parts }
  if state.words.get(id) is some(word) { return inflect(state, word, edit visited) }
  entry = state.dictionary.get(id) else panic("a compound's part is never removed")
  Inflected { class: entry.class, table: entry.table }
}

// The table that a word or a dictionary entry gives to its compounds today, if it has one.
pub fn table_of_part(state: State, id: Str) -> Table? {
  var visited = 0
  (inflect_part(state, id, edit visited) catch _ { return none }).table
}

fn inflect_compound(state: State, build: Compound, edit visited: Int) -> Inflected {
  first: Text = match build.first {
    :letters(letters) => letters
    :form_of(form) => {
      table = inflect_part(state, form.id, edit visited).table
      table.get(form.cell)?.first() else fail Problem.no_first_part
    }
  }

  head = inflect_part(state, build.head, edit visited)
  Inflected { class: head.class, table: inflection.prefixed(first, head.table) }
}

fn inflect(state: State, word: Word, edit visited: Int) -> Inflected {
  // `candidate_of` needs this from every level of the recursion.
  claim if succeeds { sources_of(state).carries_exceptions(word, result.table) }
  claim visited >= old visited
  claim if succeeds {
    every depth: Int {
      if depth >= max_parts - old visited {
        sources_of(state).gives_word(word, result.class, result.table, depth)
      }
    }
  }

  Inflected { class, table: regular } = match word.build {
    :stem(build) => inflect_stem(state, build)
    :compound(build) => inflect_compound(state, build, edit visited)
  }

  // Without this step, the proof of the class takes a long search.
  prove every depth: Int {
    if depth >= max_parts - old visited { sources_of(state).word_class(word, depth) == some(class) }
  }

  table = inflection.with_exceptions(regular, word.exceptions)
  if not inflection.is_well_formed(table) { fail Problem.too_large }
  Inflected { class, table }
}

// The word as it would be published now. Fails with a Problem.
pub fn candidate_of(state: State, word: Word) -> Candidate {
  claim if succeeds { sources_of(state).is_current(word, result.edition) }
  claim if succeeds { result.makeup == word.build.makeup() }

  // `is_current` implies these two, but they put the rule plainly: whatever the patterns say, the
  // word has each of its own exceptions as entered, and those of its heads too.
  claim if succeeds {
    every cell, forms in word.exceptions { result.edition.table.get(cell) == some(forms) }
  }

  claim if succeeds {
    sources_of(state).carries_exceptions(word, result.edition.table)
  }

  var visited = 0
  Inflected { class, table } = inflect(state, word, edit visited)
  headword = inflection.headword(table) else fail Problem.no_forms
  edition = Edition { headword, class, meaning: word.meaning, table }
  Candidate { edition, makeup: word.build.makeup() }
}

// The same, for a decision on a word. If the decision names the fingerprint that its maker read,
// this fails if the word has changed since.
pub fn candidate_as_seen(state: State, id: Str, fingerprint: Str?) -> Candidate {
  word = error.found(state.words.get(id))
  candidate = candidate_of(state, word) catch problem { fail problem.to_error() }
  if fingerprint is some(seen) and candidate.fingerprint() != seen {
    fail error.conflict("The word has changed. Read it again.", code: "out_of_date")
  }

  candidate
}

pub type Draft = ready(Candidate) | broken(Problem)

pub fn draft_of(state: State, word: Word) -> Draft {
  :ready(candidate_of(state, word) catch problem { return :broken(problem) })
}

pub fn Draft.edition(self) -> Edition? {
  if self is :ready(candidate) { candidate.edition } else { none }
}

pub fn Draft.fingerprint(self) -> Text? {
  if self is :ready(candidate) { candidate.fingerprint() } else { none }
}

pub fn Draft.problem(self) -> Text? {
  if self is :broken(problem) { problem.name } else { none }
}

// The cells of the pattern or the dictionary entry that a build's heads lead down to.
// allow(may-not-terminate): it's called only for a word with a table, which can't contain itself.
fn regular_cells(state: State, build: Build) -> Set<Text> {
  match build {
    :stem(from) => {
      pattern = state.patterns.get(from.pattern) else panic("a word's pattern is never removed")
      Set.of(pattern.endings.map(line => Text(line.cell)))
    }
    :compound(Compound { head, .. }) => {
      if state.words.get(head) is some(word) { return regular_cells(state, word.build) }
      entry = state.dictionary.get(head) else panic("a compound's part is never removed")
      Set.of(entry.table.keys())
    }
  }
}

// The cells of the word's draft that only an exception keeps, be it the word's own or a head's.
pub fn orphan_cells(state: State, word: Word, draft: Draft) -> List<Text> {
  :ready(candidate) = draft else return []
  regular = regular_cells(state, word.build)
  candidate.edition.table.keys().filter(cell => not regular.has(cell))
}

pub type Status = proposed | accepted | published | erratum_drafted | erratum_accepted
pub Status is Json

pub fn status_of(state: State, id: Str, draft: Draft) -> Status {
  spec is_as_published = draft is :ready(now) and state.is_as_published(id, now)
  spec is_as_accepted = draft is :ready(now) and state.is_as_accepted(id, now)
  claim (result is :published) == is_as_published
  claim (result is :accepted | :erratum_accepted) == (is_as_accepted and not is_as_published)
  claim (result is :proposed | :accepted) == (state.published.row(id) is none)

  if draft is :ready(candidate) {
    if state.is_published(id, candidate) { return :published }
    if state.is_accepted(id, candidate) {
      return if state.published.has(id) { :erratum_accepted } else { :accepted }
    }
  }

  if state.published.has(id) { :erratum_drafted } else { :proposed }
}
