# Notes

## Open questions about the spec
- **Does "nýísland" show the text "Ísland"?** A part that isn't published has its text only if the
  compound's forms show it, and these lack the capital. They count as showing it, since forms that differ
  only in case are the same. But they don't show a change to just a published part's capital.
- **Is a text shown if it's anywhere in a form?** Here it isn't. "tölvupóstur" begins with "tölv", and
  "smátölvu" ends with "tölvu", but either could be a correction that hasn't been released (rule 10). So
  a text has to be in its own place, as the other rules say, and an unpublished part sometimes has none
  though a reader could find it in the table.

## Rules that must always hold
1. When I look up a form, I get every published word that has it, and no other word.
2. An exception that I entered by hand survives every change to the pattern, in the word, in the
   compounds that inherit it, and in what's released. Members are told whenever it alone keeps a cell.
3. No word that clashes with an existing form is released unless the chair accepted that clash for the
   word as it goes out: the same headword, class and meaning, with the form in the same cells.
4. What's published changes only when the chair releases a batch, and then to exactly what was
   accepted, parts included. The batch lists just that.
5. A correction drafts an erratum for every published word and compound that it changes, and for no
   other.
6. Nobody outside the committee sees or changes its unpublished work.
7. No ruling of the chair's is ever lost or altered.
8. Adopting a correction does exactly what its preview showed, and accepts no other change to a word.
9. A correction's batch has all of its waiting errata, or nothing is released.
10. Readers learn nothing of a correction until a batch releases its words.
11. A part's `id` leads to the very word that the compound was built from when it was released, and
    never to another that's spelled the same.
12. A word has the same `parts` in a lookup, in the list of published words and on its own page.
13. A word with a form in NFET is headed by it.
14. A committee word's text, as a part, shows only what released forms show.

## Other rules
- Forms are the same if they differ only in case. Accents count. A lookup takes decomposed letters
  too, but what members enter has to be composed (NFC).
- A form is 1 to 100 Latin-1 letters or hyphens. A table has at most 400 cells and 400 forms.
- A proposal or an edit gets 400 if its meaning is only white space or control characters, as Unicode
  defines them. Any other meaning is kept as sent. A word that was stored with a blank one works as any
  other does, but an edit has to mend it. A new batch's title, and the reason for a ruling or a
  correction, get 400 in the same way.
- A vowel change applies its first rule that fits the stem's last vowels, and if none fits, the stem
  stays as it is. "au", "ei" and "ey" are single vowels, a rule may take in a j or a v before its
  vowel, and an empty `to` drops the vowel. A rule names only Icelandic vowels, and doesn't reach
  past another, such as the ä in "salär". If it replaces a capital, its first letter becomes one.
- In a stem with two or more capitals and no small letter, all that a rule puts in is capitals, with
  "SS" for ß. Only ÿ stays small, as Latin-1 lacks its capital. Endings stay as entered.
- An exception replaces its whole cell, and an empty one means that the word lacks that form. It can
  be entered only for a cell in the word's draft or its published edition, and only if the word then
  has a table. It stays if the pattern later drops or renames that cell. If the stem is respelled, it
  keeps its old spelling, with no warning.
- An exception names no revision, so of two for the same cell, the later one wins.
- A word and its erratum list as `orphan_cells` the draft's cells that its pattern lacks, in the table's
  order. For a compound, that's the pattern or the dictionary entry that its heads lead down to. A word
  with no table has none. The list blocks nothing, changes no word's fingerprint and never reaches
  readers.
- A compound has its head's class and current forms, exceptions included, and its own exceptions win.
  If its first part names a cell with variants, it takes the first. It's made of at most 32 words,
  counting the parts of its parts, and never of itself.
- Each form that a compound takes from its head, inherited exceptions included, has its first letter
  made small, unless the first part ends in a hyphen or the form's second letter is a capital too. A
  hyphen counts as a letter there, so "-Ísland" keeps its capital and "A-vítamín" doesn't. Variants
  that then come out the same are both listed. A compound's own exceptions stay as entered.
- A compound may be released before its parts are, which shows readers their forms. An erratum may go
  out without the others from the same correction, so a part's compounds may keep the old forms.
- A word's `parts` are taken from its build as it is released, and stay until its next release. A part
  has no `id` until that word is published too, and then gains it at once.
- A dictionary entry's `text`, as a part, is as it stands at that release. So is a committee word's, if the
  compound's released forms show that. Otherwise it's the published one, counting this batch, and if there
  is none, the part has no `text` and no `cell`.
- Those forms show a first part if one of them is that text joined to one of the head's forms in the same
  cell. They show a head if a form in the cell that has the compound's headword ends with it. If that form
  also ends with the published text, it has to be just the first part joined to the new one.
- Dictionary entries are full tables, so no pattern changes them. Correcting one reaches compounds.
- A correction can leave a word with no table, as by dropping the cell that a compound's first part
  names. The word then shows a `problem` and can't be accepted or released. Readers keep what they had.
- Any member records that the committee accepted a word. Accepting a clash is a separate step, which
  is the chair's alone.
- An acceptance counts only while the word's headword, class, meaning, forms and makeup are as they were
  accepted. A change to any of those also drafts an erratum, perhaps with `changes: []`, and gives the
  word a new fingerprint. Changing back restores both. The order of the cells doesn't count.
- A word's makeup is whether it's a compound, its first part's letters or its id and cell, and its head's
  id. A part's own makeup and `text` aren't in it, and nor is a stem or a pattern. No `edition` shows it.
- An erratum is a draft until it has been accepted and released in a batch, like a new word. Until then
  readers get the table that was last released.
- A new cell drafts an erratum even for a word that lacks that form, since an empty cell is still a cell.
- To turn down an erratum, undo the correction, or enter the published forms as exceptions. Those
  can't undo a new class or a new cell, or a headword that the cells' order has changed in a word with
  no form in NFET or NFFT. Turning it down doesn't cancel its acceptance, so if the same correction is
  made again, it's already accepted.
- A lookup lists under `replaced`, by id, the published words that once had the form and lack it now.
  Each has today's edition, the batch that last removed the form, that batch's reason if it has one,
  and the cells that had the form just before. A replaced form clashes with nothing.
- A proposed correction edits one pattern or vowel change that exists, and is checked as a direct edit
  is. It's outdated once that has another revision. Any member may withdraw it until it's adopted.
  Corrections are listed oldest first, and their numbers aren't reused.
- Its preview lists each word whose draft it would change, as that word would be just after adoption.
  Gaining or losing a table counts, and so does another `problem`, but a new order of the cells doesn't,
  and nor does gaining an orphan cell. A word that loses its table has no `changes`, as in an erratum, and
  one that gains a table has every cell there. A correction's fingerprint changes whenever anything in
  its list does, or a listed word's makeup.
- Adoption makes the edit, and records the member's acceptance of each listed word that was
  `published`, `accepted` or `erratum_accepted`, in place of any earlier one. It records none for a word
  that's left with no table or is back as it was published, and accepts no clash. Any other word's old
  acceptance stays, and counts again if the word is back as it was accepted. A correction that lists no
  words can be adopted too.
- An adopted correction lists those of its words that readers had then, that have been in no batch
  since, and that have an erratum now. Its batch releases all of them as they stand, under the usual
  checks, and shows its reason. A word that goes out in an ordinary batch shows none. If all of them do,
  the correction stays `adopted`, with nothing to release.
- A reason belongs to its batch, even if that carries other changes to its words.
- The existing forms are those of the dictionary, of published words, and of the other words in the
  same batch.
- The chair's acceptance of a clash is for one word, one form and one other word. If two words in a
  batch clash, each needs its own.
- That ruling counts only while the word's draft has the headword, class and meaning that it had when
  the chair ruled, and the same set of cells has the form. It doesn't matter what changed the word, and
  if the word changes back, the ruling counts again. Changes to its other forms, to its makeup or
  to the other word leave the ruling standing. A lapse unpublishes nothing.
- A ruling that carries the word's fingerprint gets 409 if that's out of date. One without is tied to
  the word as it is when the request arrives.
- The chair renews a lapsed ruling by the same request, which adds a record with its own reason.
  Repeating one that counts adds nothing. A word lists all of its records, oldest first for each
  clash, and says whether each `counts`. None counts while the word has no table, and one that was
  stored before rulings were tied to the word never does.
- A word lists its clashes with accepted words as warnings. It doesn't list those with mere proposals.
- An erratum is checked for clashes in all of its forms, as a new word is. A dictionary entry that's
  added later doesn't unpublish anything, and its clash with a published word shows only on that word.
- A batch is released whole or not at all, and has at most 500 words unless it's a correction's. One
  with very large tables can run out of time (about 100 words of 400 forms). It then gets 422, and has
  to be split into ordinary batches.
- Proposing and adopting a correction have the same limit on time, and get 422 past it, with nothing
  saved. Adoption and release reach it at some 7,000 changed words of 16 cells, and proposing at over
  twice that. A direct edit has no such limit.
- An import has at most 1,000 entries and 1 MiB, and entries that repeat are kept as separate words.
  So one that's sent twice doubles its clashes, until the chair removes the entries one by one. Any
  other request has at most 128 KiB. Members have no quota.
- Readers see only published words and their parts, and not the rest of the dictionary.
- A word's id has the time that it was proposed in it, which readers can tell. Words are listed in
  that order.
- A word can be withdrawn until it's published, unless a compound uses it. Patterns and vowel changes
  are never removed.
