# Notes

## Open questions about the spec
- **Should a ruling name the word's fingerprint?** Here the request is as it was, so a ruling is tied
  to the word as it is when the request arrives. If a member rewrites the word while the chair is
  reading it, and the clash remains, the ruling is for the rewrite, which the reply shows. A
  fingerprint would refuse that with 409, but clients would have to send it.

## Rules that must always hold
1. When I look up a form, I get every published word that has it, and no other word.
2. An exception that I entered by hand survives every change to the pattern, in the word, in the
   compounds that inherit it, and in what's released. Members are told whenever it alone keeps a cell.
3. No word that clashes with an existing form is released unless the chair accepted that clash for the
   word as it goes out: the same headword, class and meaning, with the form in the same cells.
4. What's published changes only when the chair releases a batch, and then to exactly what was
   accepted. The batch lists just that.
5. A correction drafts an erratum for every published word and compound that it changes, and for no
   other.
6. Nobody outside the committee sees or changes its unpublished work.
7. No ruling of the chair's is ever lost or altered.

## Other rules
- Forms are the same if they differ only in case. Accents count. A lookup takes decomposed letters
  too, but what members enter has to be composed (NFC).
- A form is 1 to 100 Latin-1 letters or hyphens. A table has at most 400 cells and 400 forms.
- A proposal or an edit gets 400 if its meaning is only white space or control characters, as Unicode
  defines them. Any other meaning is kept as sent. A word that was stored with a blank one works as any
  other does, but an edit has to mend it.
- A word's headword is the first form in its table.
- A vowel change applies its first rule that fits the stem's last vowels, and if none fits, the stem
  stays as it is. "au", "ei" and "ey" are single vowels, a rule may take in a j or a v before its
  vowel, and an empty `to` drops the vowel. A rule names only Icelandic vowels, and doesn't reach
  past another, such as the ä in "salär". If it replaces a capital, its first letter becomes one.
- In a stem with two or more capitals and no small letter, all that a rule puts in is capitals, with
  "SS" for ß. Only ÿ stays small, as Latin-1 lacks its capital. Endings stay as entered.
- An exception replaces its whole cell, and an empty one means that the word lacks that form. It can
  be entered only for a cell in the word's draft or its published edition, and only if the word then
  has a table. It stays if the pattern later drops or renames that cell. If the stem is respelled, it
  keeps its old spelling, with no warning.
- An exception names no revision, so of two for the same cell, the later one wins.
- A word and its erratum list as `orphan_cells` the draft's cells that its pattern lacks, in the table's
  order. For a compound, that's the pattern or the dictionary entry that its heads lead down to. A word
  with no table has none. The list blocks nothing, changes no fingerprint and never reaches readers.
- A compound has its head's class and current forms, exceptions included, and its own exceptions win.
  If its first part names a cell with variants, it takes the first. It's made of at most 32 words,
  counting the parts of its parts, and never of itself.
- Each form that a compound takes from its head, inherited exceptions included, has its first letter
  made small, unless the first part ends in a hyphen or the form's second letter is a capital too. A
  hyphen counts as a letter there, so "-Ísland" keeps its capital and "A-vítamín" doesn't. Variants
  that then come out the same are both listed. A compound's own exceptions stay as entered.
- A compound may be released before its parts are, which shows readers their forms. An erratum may go
  out without the others from the same correction, so a part's compounds may keep the old forms.
- Dictionary entries are full tables, so no pattern changes them. Correcting one reaches compounds.
- A correction can leave a word with no table, as by dropping the cell that a compound's first part
  names. The word then shows a `problem` and can't be accepted or released. Readers keep what they had.
- Any member records that the committee accepted a word. Accepting a clash is a separate step, which
  is the chair's alone.
- An acceptance counts only while the word's headword, class, meaning and forms are as they were
  accepted. A change to any of those also drafts an erratum, and gives the word a new fingerprint.
  The order of the cells doesn't count.
- An erratum is a draft until it has been accepted and released in a batch, like a new word. Until then
  readers get the table that was last released.
- A new cell drafts an erratum even for a word that lacks that form, since an empty cell is still a cell.
- To turn down an erratum, undo the correction, or enter the published forms as exceptions. Those
  can't undo a new class or a new cell, or a headword that the cells' order has changed. Turning it
  down doesn't cancel its acceptance, so if the same correction is made again, it's already accepted.
- Once an erratum is released, a lookup no longer finds the forms that it replaced. The batches
  still show them.
- The existing forms are those of the dictionary, of published words, and of the other words in the
  same batch.
- The chair's acceptance of a clash is for one word, one form and one other word. If two words in a
  batch clash, each needs its own.
- That ruling counts only while the word's draft has the headword, class and meaning that it had when
  the chair ruled, and the same set of cells has the form. It doesn't matter what changed the word, and
  if the word changes back, the ruling counts again. Changes to its other forms, or to the other word,
  leave the ruling standing. A lapse unpublishes nothing.
- The chair renews a lapsed ruling by the same request, which adds a record with its own reason.
  Repeating one that counts adds nothing. A word lists all of its records, oldest first for each
  clash, and says whether each `counts`. None counts while the word has no table, and one that was
  stored before rulings were tied to the word never does.
- A word lists its clashes with accepted words as warnings. It doesn't list those with mere proposals.
- An erratum is checked for clashes in all of its forms, as a new word is. A dictionary entry that's
  added later doesn't unpublish anything, and its clash with a published word shows only on that word.
- A batch is released whole or not at all, and has at most 500 words. One with very large tables can
  run out of time before that (about 100 words of 400 forms). It then gets 422, and has to be split.
- An import has at most 1,000 entries and 1 MiB, and entries that repeat are kept as separate words.
  So one that's sent twice doubles its clashes, until the chair removes the entries one by one. Any
  other request has at most 128 KiB. Members have no quota.
- Readers see only published words, and not the dictionary.
- A word's id has the time that it was proposed in it, which readers can tell. Words are listed in
  that order.
- A word can be withdrawn until it's published, unless a compound uses it. Patterns and vowel changes
  are never removed.
