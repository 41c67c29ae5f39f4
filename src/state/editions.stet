// A word as it goes out, and the fingerprint that a decision on it names.
part of state

// A word in full, as readers get it.
pub data Edition is Json { headword: Text, class: WordClass, meaning: Text, table: Table }

// Whether a reader would see no difference but the order of the cells.
pub spec fn Edition.reads_as(self, other: Edition) -> Bool {
  @headword == other.headword
    and @class == other.class
    and @meaning == other.meaning
    and every cell: Text { @table.get(cell) == other.table.get(cell) }
}

// What a word is made of. Which stem and pattern it has counts only through its forms.
pub type Makeup = stem | compound(Compound)

pub fn Build.makeup(self) -> Makeup {
  if self is :compound(compound) { :compound(compound) } else { :stem }
}

pub fn State.makeup_of(self, id: Str) -> Makeup {
  (@words.get(id) else panic("it's asked only of a word that exists")).build.makeup()
}

// What this adds to a fingerprint.
pub fn Makeup.spelled_out(self) -> Text {
  :compound(compound) = self else return ""
  json.encode(Build.compound(compound))
}

// A word as it would go out: the edition that readers get, and what it's made of. This is what's
// accepted and released, and what's compared to see whether a word has changed.
pub data Candidate { edition: Edition, makeup: Makeup }

// Whether nothing differs but the order of the cells.
pub spec fn Candidate.reads_as(self, other: Candidate) -> Bool {
  @edition.reads_as(other.edition) and @makeup == other.makeup
}

// A decision names this, so that it's about the candidate that its maker saw. As with `==`, the
// order of the cells doesn't count.
pub fn Candidate.fingerprint(self) -> Text {
  table = Map.of(@edition.table.keys().sorted(), cell => (cell, @edition.table[cell]))
  spelled_out = json.encode(Edition { ..@edition, table }) + @makeup.spelled_out()
  codec.hex(sha256.sha256(spelled_out)[..16])
}
