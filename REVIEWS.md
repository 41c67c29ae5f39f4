# Reviews

## 2027-01-09, at 5328335

Tried on the built server: compounds and their parts under corrections, edits and exceptions; every
route as a stranger, and the chair's as a member; a removed member; repeated and simultaneous releases
and adoptions; restarts, kills, a second server and a journal cut short; odd text, ids and vowel
changes; a 1 MB import; corrections of up to 6,500 words; and upgrades from data that 9333bd8 and
45828cf wrote. That found two bugs, both in `parts`.

Each case starts afresh. The feminine pattern saga has NFET "a", ÞFET "u" and EFFT "na", and tölva, the
stem "tölv" on it, is published.

### Bugs

**1. A part's `text` shows readers a correction that hasn't been released.**
1. Propose spjaldtölva (the letters "spjald", the head tölva), and leave it unpublished.
2. Propose smáspjaldtölva ("smá", the head spjaldtölva), with the exception NFET ["smáspjaldtölva"].
3. Propose and adopt a correction of saga's NFET to "an". Don't release it.
4. Accept and release smáspjaldtölva. None of its forms shows the correction.
5. With no token, `GET /published/<smáspjaldtölva>`.

*Right:* the head's text doesn't show the new ending. By rule 10, readers learn nothing of a correction
until a batch releases its words, and this one doesn't change smáspjaldtölva. If spjaldtölva is
published first, the text is "spjaldtölva".

*Got:* `[{"text": "smá"}, {"text": "spjaldtölvan"}]`, while tölva is still published as "tölva". The same
happens for a compound with no singular (the exception NFET []). There I went on to undo the edit and
release spjaldtölva. The text stayed "spjaldtölvan", a form that was never released, with no erratum.

A first part leaks too. Add the entry póstur (NFET póstur), and propose tölva's ÞFET with that head and
the exception NFET ["tölvupóstur"]. Adopt a correction that adds EFET "ur" to saga, change the first part
to tölva's EFET, and accept and release only the compound. Its one form is "tölvupóstur", but its first
part is `{"text": "tölvur", "cell": "EFET", "id": <tölva>}`. The published tölva has no such cell or form.

**2. The upgrade publishes a waiting erratum's parts, and links to the wrong word of the same spelling.**
1. On the program before `parts` (45828cf), release spjaldtölva ("spjald", the head tölva), meaning
   "tablet". Then release a second tölva, meaning "seeress", with its clashes accepted.
2. Edit spjaldtölva, giving it the second tölva as its head, and a new meaning. It's now
   `erratum_drafted`. Don't accept or release that.
3. Start today's program on the data, and `GET /published/<spjaldtölva>` with no token.

*Right:* the first tölva's id, or no parts. Rule 11 rules out another word that's spelled the same, and
rules 4 and 6 an edit that's unreleased. NOTES.md says that a word has none if a waiting change makes its
parts unsure. It also says that an earlier change of build that left the forms alone can't be noticed,
but this one is waiting, and shows in the word's status.

*Got:* the old edition, meaning "tablet", with the second tölva's id as its head. Undoing the edit leaves
the wrong link, and no erratum to release. It also happens when the new head alone drafts the erratum, as
a neuter tölva with the same forms does. And a word that was released from the stem "spjaldtölv" gets two
parts, if its waiting erratum rewords it and rebuilds it as a compound.

### For the owner to decide

NOTES.md or README.md allows each of these, but they could hurt. I saw each one happen.
- **Parts go out that nobody accepted.** After spjaldtölva was accepted, a member rebuilt it as "spjal"
  and an unpublished "dtölva". The chair's release, with the fingerprint from before that edit, got 201,
  and readers got those parts. A correction's batch likewise carried a change of head that its preview
  didn't show, which sits badly with rule 8. Should an acceptance and a fingerprint cover the parts?
- **Wrong parts can't be mended by themselves.** Giving a published compound the right one of two tölvas
  drafts no erratum, and accepting it gets 409 `published`. Readers keep the wrong link until something
  else in the word changes. So does a compound that the upgrade left with `[]`, which looks to them like
  a word from a stem. This is the first question in NOTES.md.
- **A part's link can open a word that reads differently.** Release smáþota before its head þota, then
  respell that as veira and release it. The part says "þota", and its `id` opens veira. And if a compound's
  exception hides its head's new headword, it keeps the old text, with no erratum.
- **A correction can be adopted and then be too large to release.** One of 5,000 words of 16 cells, nine
  in ten of them compounds, was adopted, and its batch got 422 in one run of two. At 6,500 the adoption
  got 422. NOTES.md says some 7,000. Ordinary batches are the way out, but they show no reason.
- **A reason can explain a change that it has nothing to do with.** Adopt a correction of EFFT, undo it by
  a direct edit, then edit ÞFET and accept tölva. The correction can still be released, and a lookup of
  "tölvu" gives the reason about EFFT. README.md warns of other changes, but not of an undone correction.
- **A respelled stem keeps its old exceptions, with no warning.** "talva" kept EFFT "tölva". An earlier
  ticket settled this.
