# Notes

## Rules that must always hold
1. When I look up a form, I get every published word that has it, and no other word.
2. An exception that I entered by hand survives every change to the pattern, in the word, in the
   compounds that inherit it, and in what's released. Members are told whenever it alone keeps a cell.
3. No word that clashes with an existing form is released unless the chair accepted that clash for the
   word as it goes out: the same headword, class and meaning, with the form in the same cells.
4. No ruling of the chair's is ever lost or altered.
5. What's published changes only when the chair releases a batch, and then to exactly what was
   accepted, parts included. The batch lists just that.
6. A correction drafts an erratum for every published word and compound that it changes, and for no
   other.
7. Adopting a correction does exactly what its preview showed, and accepts no other change to a word.
8. A correction's batch has all of its waiting errata, or nothing is released.
9. Nobody outside the committee sees or changes its unpublished work. Readers learn nothing of a
   correction until a batch releases its words, and a committee word's text, as a part, shows only what
   released forms show.
10. A word has the same `parts` in a lookup, in the list of published words and on its own page. A part's
    `id` leads to the very word that the compound was built from when it was released, and never to
    another that's spelled the same.
11. A word with a form in NFET is headed by it.

## Other rules
These are the ones that neither SPEC.md nor README.md gives.

### Spelling
- Forms are the same if they differ only in case. Accents count. A lookup takes decomposed letters
  too, but what members enter has to be composed (NFC).
- A form is 1 to 100 Latin-1 letters or hyphens. A table has at most 400 cells and 400 forms.
- A meaning, a batch's title, or the reason for a ruling or a correction gets 400 if it's only white
  space or control characters, as Unicode defines them. Otherwise it's kept as sent. A word that was
  stored with a blank meaning works as any other does, but an edit has to mend it.

### Vowel changes and exceptions
- A vowel change applies its first rule that fits the stem's last vowels, and if none fits, the stem
  stays as it is. "au", "ei" and "ey" are single vowels, a rule may take in a j or a v before its
  vowel, and an empty `to` drops the vowel. A rule names only Icelandic vowels, and doesn't reach
  past another, such as the ä in "salär".
- If a rule replaces a capital, its first letter becomes one. In a stem with two or more capitals and no
  small letter, all that it puts in is capitals, with "SS" for ß, though the ending isn't. Only ÿ stays
  small, as Latin-1 lacks its capital.
- An exception replaces its whole cell, and an empty one means that the word lacks that form. It can
  be entered only for a cell in the word's draft or its published edition, and only if the word then
  has a table. If the stem is respelled, the exception keeps its old spelling, with no warning.
- `orphan_cells` are the draft's cells that its pattern lacks, in the table's order. For a compound,
  that's the pattern or the dictionary entry that its heads lead down to. A word with no table has none.
  They're only a warning, and aren't in the word's fingerprint.

### Compounds and their parts
- A compound has its head's class and current forms, exceptions included, and its own exceptions win.
  If its first part names a cell with variants, it takes the first. It's made of at most 32 words,
  counting the parts of its parts, and never of itself.
- Each form that a compound takes from its head, inherited exceptions included, has its first letter
  made small, unless the first part ends in a hyphen or the form's second letter is a capital too. A
  hyphen counts as a letter there, so "-Ísland" keeps its capital and "A-vítamín" doesn't. Variants
  that then come out the same are both listed.
- Dictionary entries are full tables, so no pattern changes them. Correcting one reaches compounds.
  Readers see an entry only as a part.
- A compound may be released before its parts are, which shows readers their forms. Such a part gains
  its `id` as soon as it's published too. An erratum may go out without the others from the same
  correction, so a part's compounds may keep the old forms.
- A part's `text` is settled when the compound is released. A dictionary entry's is as it stands then. So
  is a committee word's, if the released forms show it. Otherwise it's the published one, counting this
  batch, or else there is none. The forms show a text only in its own place:
  - They show a first part if one of them is that text joined to one of the head's forms in the same cell.
  - They show a head if a form in the cell that has the compound's headword ends with it. A dropped
    capital counts, so "nýísland" shows "Ísland". If that form also ends with the published text, it has
    to be just the first part joined to the new one, so a change to only a published head's capital
    stays hidden wherever the compound drops it.
  - A match anywhere else could be a correction that hasn't been released. So "tölvupóstur" doesn't show
    "tölv", and "smátölvu" doesn't show the head "tölvu", though a reader could find those letters.

### Acceptances and errata
- An acceptance counts only while the word's headword, class, meaning, forms and makeup are as they were
  accepted. A change to any of those also drafts an erratum, perhaps with `changes: []`, and gives the
  word a new fingerprint. Changing back restores both. The order of the cells doesn't count, but a new
  cell does, even if the word lacks that form.
- A word's makeup is whether it's a compound, its first part's letters or its id and cell, and its head's
  id. A part's own makeup and `text` aren't in it, and nor is a stem or a pattern.
- A correction can leave a word with no table, as by dropping the cell that a compound's first part
  names. The word then shows a `problem` and can't be accepted or released. Readers keep what they had.
- To turn down an erratum, undo the correction, or enter the published forms as exceptions. Those
  can't undo a new class or a new cell, or a headword that the cells' order has changed in a word with
  no form in NFET or NFFT. Turning it down doesn't cancel its acceptance, so if the same correction is
  made again, it's already accepted.
- A word can be withdrawn until it's published, unless a compound uses it.

### Clashes and rulings
- The existing forms are those of the dictionary, of published words, and of the other words in the
  same batch. A word also lists its clashes with accepted words, as warnings, but not those with mere
  proposals. A form that has been replaced clashes with nothing.
- An erratum is checked for clashes in all of its forms, as a new word is. A dictionary entry that's
  added later doesn't unpublish anything, and its clash with a published word shows only on that word.
- A ruling is for one word, one form and one other word. If two words in a batch clash, each needs its
  own.
- A ruling is tied to the word as it is when the request arrives, and counts only while the word is as
  rule 3 says. It doesn't matter what changed the word, and if the word changes back, the ruling counts
  again. Changes to its other forms, to its makeup or to the other word leave the ruling standing. None
  counts while the word has no table, and one that was stored before rulings were tied to the word never
  does. A lapse unpublishes nothing.
- The chair renews a lapsed ruling by the same request, which adds a record with its own reason.
  Repeating one that counts adds nothing. A word lists the records for each clash oldest first.
- A withdrawn word's rulings stay stored, but no route shows them.

### Stored corrections
- A proposed correction edits one pattern or vowel change that exists, and is checked as a direct edit
  is. It's outdated once that has another revision. Any member may withdraw it until it's adopted.
  Corrections are listed oldest first.
- Its preview lists each word whose draft it would change, as that word would be just after adoption.
  Gaining or losing a table counts, and so does another `problem`, but a new order of the cells doesn't,
  and nor does gaining an orphan cell. A word that loses its table has no `changes`, as in an erratum, and
  one that gains a table has every cell there. A correction's fingerprint changes whenever anything in
  its list does, or a listed word's makeup.
- Adoption makes the edit, and records the member's acceptance of each listed word that was
  `published`, `accepted` or `erratum_accepted`, in place of any earlier one. It records none for a word
  that's left with no table or is back as it was published, and accepts no clash. A correction that
  lists no words can be adopted too.
- An adopted correction lists those of its words that readers had then, that have been in no batch
  since, and that have an erratum now. Its batch releases them under the usual checks. If all of them go
  out in other batches, the correction stays `adopted`, with nothing to release.
- A correction that was undone by hand can still lend its reason to a batch, if its words get other
  errata.

### Lists and limits
- A word's id has the time that it was proposed in it, which readers can tell. Words are listed in
  that order, in a lookup's `replaced` too.
- A batch is released whole or not at all, and has at most 500 words unless it's a correction's. One
  with very large tables can run out of time (about 100 words of 400 forms). It then gets 422, and has
  to be split into ordinary batches.
- Proposing and adopting a correction have the same limit on time, and get 422 past it, with nothing
  saved. How many words that allows depends on their tables. With nine in ten of them compounds, 5,000
  words of 16 cells and 1,000 of 120 cells were adopted and released, but adopting 6,500 and 1,500 got
  422. A direct edit has no such limit.
- An import has at most 1,000 entries and 1 MiB, and entries that repeat are kept as separate words.
  So one that's sent twice doubles its clashes, until the chair removes the entries one by one. Any
  other request has at most 128 KiB.
