# Reviews

Bugs 1 to 4 are fixed, and so are the first two of the points that the first review left to the owner.

## 2027-01-09, at 5328335

Tried on the built server: compounds and their parts under corrections, edits and exceptions; every
route as a stranger, and the chair's as a member; a removed member; repeated and simultaneous releases
and adoptions; restarts, kills, a second server and a journal cut short; odd text, ids and vowel
changes; a 1 MB import; corrections of up to 6,500 words; and upgrades from data that 9333bd8 and
45828cf wrote. That found two bugs, both in `parts`.

Each case starts afresh. The feminine pattern saga has NFET "a", ÞFET "u" and EFFT "na", and tölva, the
stem "tölv" on it, is published.

### Bugs

**1. A part's `text` shows readers a correction that hasn't been released.**
1. Propose spjaldtölva (the letters "spjald", the head tölva), and leave it unpublished.
2. Propose smáspjaldtölva ("smá", the head spjaldtölva), with the exception NFET ["smáspjaldtölva"].
3. Propose and adopt a correction of saga's NFET to "an". Don't release it.
4. Accept and release smáspjaldtölva. None of its forms shows the correction.
5. With no token, `GET /published/<smáspjaldtölva>`.

*Right:* the head's text doesn't show the new ending. By rule 10, readers learn nothing of a correction
until a batch releases its words, and this one doesn't change smáspjaldtölva. If spjaldtölva is
published first, the text is "spjaldtölva".

*Got:* `[{"text": "smá"}, {"text": "spjaldtölvan"}]`, while tölva is still published as "tölva". The same
happens for a compound with no singular (the exception NFET []). There I went on to undo the edit and
release spjaldtölva. The text stayed "spjaldtölvan", a form that was never released, with no erratum.

A first part leaks too. Add the entry póstur (NFET póstur), and propose tölva's ÞFET with that head and
the exception NFET ["tölvupóstur"]. Adopt a correction that adds EFET "ur" to saga, change the first part
to tölva's EFET, and accept and release only the compound. Its one form is "tölvupóstur", but its first
part is `{"text": "tölvur", "cell": "EFET", "id": <tölva>}`. The published tölva has no such cell or form.

**2. The upgrade publishes a waiting erratum's parts, and links to the wrong word of the same spelling.**
1. On the program before `parts` (45828cf), release spjaldtölva ("spjald", the head tölva), meaning
   "tablet". Then release a second tölva, meaning "seeress", with its clashes accepted.
2. Edit spjaldtölva, giving it the second tölva as its head, and a new meaning. It's now
   `erratum_drafted`. Don't accept or release that.
3. Start today's program on the data, and `GET /published/<spjaldtölva>` with no token.

*Right:* the first tölva's id, or no parts. Rule 11 rules out another word that's spelled the same, and
rules 4 and 6 an edit that's unreleased. NOTES.md says that a word has none if a waiting change makes its
parts unsure. It also says that an earlier change of build that left the forms alone can't be noticed,
but this one is waiting, and shows in the word's status.

*Got:* the old edition, meaning "tablet", with the second tölva's id as its head. Undoing the edit leaves
the wrong link, and no erratum to release. It also happens when the new head alone drafts the erratum, as
a neuter tölva with the same forms does. And a word that was released from the stem "spjaldtölv" gets two
parts, if its waiting erratum rewords it and rebuilds it as a compound.

### For the owner to decide

NOTES.md or README.md allows each of these, but they could hurt. I saw each one happen.
- **Parts go out that nobody accepted.** After spjaldtölva was accepted, a member rebuilt it as "spjal"
  and an unpublished "dtölva". The chair's release, with the fingerprint from before that edit, got 201,
  and readers got those parts. A correction's batch likewise carried a change of head that its preview
  didn't show, which sits badly with rule 8. Should an acceptance and a fingerprint cover the parts?
- **Wrong parts can't be mended by themselves.** Giving a published compound the right one of two tölvas
  drafts no erratum, and accepting it gets 409 `published`. Readers keep the wrong link until something
  else in the word changes. So does a compound that the upgrade left with `[]`, which looks to them like
  a word from a stem. This is the first question in NOTES.md.
- **A part's link can open a word that reads differently.** Release smáþota before its head þota, then
  respell that as veira and release it. The part says "þota", and its `id` opens veira. And if a compound's
  exception hides its head's new headword, it keeps the old text, with no erratum.
- **A correction can be adopted and then be too large to release.** One of 5,000 words of 16 cells, nine
  in ten of them compounds, was adopted, and its batch got 422 in one run of two. At 6,500 the adoption
  got 422. NOTES.md says some 7,000. Ordinary batches are the way out, but they show no reason.
- **A reason can explain a change that it has nothing to do with.** Adopt a correction of EFFT, undo it by
  a direct edit, then edit ÞFET and accept tölva. The correction can still be released, and a lookup of
  "tölvu" gives the reason about EFFT. README.md warns of other changes, but not of an undone correction.
- **A respelled stem keeps its old exceptions, with no warning.** "talva" kept EFFT "tölva". An earlier
  ticket settled this.

## 2027-01-09, at dd215ab

This looked where the review above didn't. Tried on the built server:
headwords under exceptions, dropped cells and the order of a JSON object; lists a page at a time, and
with odd cursors; repeated and unknown JSON fields; idempotency keys; Icelandic names for members, a new
password, and two chairs removing each other at once; a data folder that's a link, is replaced while in
use or runs out of room; 300,000 entries with 20,000 words, and a kill; and lists, corrections and
upgrades with 120 and 400 cells, and compounds 30 deep. That found two bugs, both in a word's headword.

Each case starts afresh, and saga is as above. NOTES.md's "A word's headword is the first form in its
table" holds in both bugs. But in both, the table has an order that no member chose.

### Bugs

**3. A compound's headword depends on the order of the keys in an import's JSON.**
1. Import the feminine entry with the headword "lilja", and its keys sorted, as many JSON writers send
   them: `{"EFET": ["lilju"], "EFFT": ["lilja"], "NFET": ["lilja"], "NFFT": ["liljur"]}`.
2. Propose the letters "net" with that head. Its headword is "netlilja".
3. Enter the exception EFFT ["netliljna"], and accept and release the word.
4. With no token, look up "netlilja".

*Right:* the headword "netlilja". The exception is only for the genitive plural, and the same import with
its keys in the order NFET, EFET, NFFT, EFFT gives that. The two are the same JSON object, and neither
README.md nor NOTES.md tells members that its order counts.

*Got:* the headword "netliljna", the genitive plural, though NFET is still "netlilja". Nothing warns of it,
and an exception for NFET doesn't mend it. A compound with no singular goes wrong too. With the entry buxa
(NFET buxa, EFET buxu, NFFT buxur, EFFT buxna), the letters "galla" and empty exceptions for NFET and EFET,
the headword is "gallabuxur" if the keys came in that order, and "gallabuxna" if they came sorted.

**4. A hand-entered nominative stops being the headword when the pattern drops its cell.**
1. Propose tölva on saga, with the exception NFET ["tölva"], and spjaldtölva with it as the head. Accept
   and release both.
2. Propose a correction that drops NFET from saga, and leaves ÞFET and EFFT in their order.
3. Adopt and release it, and with no token, `GET /published`.

*Right:* both words stay as they are, with no erratum. The exception keeps NFET (rule 2), so every cell has
the forms that it had, and by rule 5 a word that a correction doesn't change gets no erratum.

*Got:* the adoption accepts an erratum for each, and tölva's has `changes: []`. Readers then get the
accusatives "tölvu" and "spjaldtölvu" as the headwords, and "tölvu" as the text of spjaldtölva's head,
though NFET is still "tölva". The preview does have the new headword in `edition`, and NFET in
`orphan_cells`. Entering the exception after the cell is dropped, to turn down the erratum, gives "tölvu"
too. NOTES.md says that exceptions can't undo "a headword that the cells' order has changed", which could
be read as allowing this, but here the correction reordered nothing.

### For the owner to decide

NOTES.md or README.md allows each of these, but they could hurt. I saw each one happen.
- **A member can put the chair's rulings out of reach.** Once a member withdraws a word that has rulings,
  it gets 404, and no other route lists them. They're still stored, but rule 7 says that none is ever lost.
- **A ruling stands when the other word is rewritten.** The chair accepted that tapp clashes with an
  unpublished tappi, meaning "cork". A member changed that to "an insult". With tappi released first, and
  tapp in the next batch, both went out with no new ruling. An earlier ticket settled that changes to the
  other word don't count.
- **An erratum that was turned down comes back accepted.** Adopt a correction, undo it, and make the same
  edit directly. The word is `erratum_accepted` at once, and can be released. In between, it shows no
  acceptance, so members can't see that there's one to take back.
- **A clash with a later import is easy to miss.** `GET /words` and `GET /errata` don't show that a
  published word now clashes with an entry. Members have to open each word.
- **Large tables reach the limit on a correction much sooner.** One that changed 1,500 compounds of 120
  cells, as adjectives have, was proposed and previewed, but its adoption got 422. NOTES.md gives a figure
  only for 16 cells. The way out is a direct edit, with an acceptance for each word and no reason.
