# Notes

## Open questions about the spec
- **Who accepts a word?** The spec has both "accepted words" and the chair's "recorded acceptance" of
  a clash. Here they are two steps: any member records that the committee accepted a word, and the
  chair alone accepts a clash.
- **Which forms are "existing"?** Here, those of the dictionary, of published words, and of the other
  words in the same batch.
- **Do readers see the dictionary?** Here they don't. They see published words only.
- **When does a correction reach readers?** Here an erratum is a draft until it has been accepted and
  released in a batch, like a new word. Until then readers get the table that was last released.

## Rules that must always hold
1. When I look up a form, I get every published word that has it, and no other word.
2. An exception that I entered by hand survives every change to the pattern.
3. No word that clashes with an existing form is released unless the chair's acceptance of that clash
   is on record.
4. What's published changes only when the chair releases a batch, and then to exactly what was
   accepted.
5. A correction drafts an erratum for every published word and compound that it changes.
6. Nobody outside the committee sees or changes its unpublished work.
