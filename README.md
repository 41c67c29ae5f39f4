# New Words in Every Form

An HTTP service that publishes an Icelandic committee's new words with full inflection tables. It
finds clashes with existing words, and carries corrections into compounds.

Members enter patterns and words, and record the committee's acceptance. The chair accepts any
clashes, and releases words in batches. Readers look up any form, and see what a compound is made of.
When a correction changes a published word, the word has a draft erratum, which is accepted and
released as a new word is.

A pattern or a vowel change can be edited directly, or through a stored correction. Members preview
that and adopt it, which accepts its errata, and the chair releases them in one batch with its reason.

**A reason belongs to its batch, even if that carries other changes to its words.** Each word goes out as
it stands, with any other correction or accepted edit that has reached it. So release a correction before
you adopt another that reaches the same words, or else write the later reason to cover both, and release
that one.

## Running it

    stet build
    CHAIR_NAME=helga CHAIR_PASSWORD='a long password' tmp/main

It listens on `HOST`:`PORT` (127.0.0.1:8080), and keeps its data in the folder `DATA` (data). The
two `CHAIR_` settings make the chair's account. To hand over the office, or if the password is lost,
start it with a new name, and have the new chair remove the old one. A member's own name won't do,
since an account that exists is never made the chair's.

Back up `DATA` before you run a new build. One from before rulings were tied to the word won't start on
data that a later one has opened, one from before corrections were stored won't once there is one, one
from before `parts` won't once a later one has run with a published word, and one from before acceptances
covered parts won't once a later one has run with an acceptance.

A word that an earlier build published has an erratum if today's rule gives it another headword, or if
it's made of other parts than readers have. An earlier build's acceptance covers the parts that its word
has at the first start. A compound's fingerprint from such a build is out of date, so read it again.

The first start with `parts` works them out for the words that are already published. A word that has an
erratum then gets `parts: []`, and if it's a compound, it has an erratum until it's released, even if the
edit is undone. **An edit that drafted no erratum can't be noticed,** such as a new head with the same
forms, so readers get that edit's parts.

```sh
url=http://127.0.0.1:8080
token=$(curl -s $url/login --json '{"name":"helga","password":"a long password"}' | jq -r .token)
call() { curl -s -X "$1" "$url$2" -H "Authorization: Bearer $token" ${3:+--json "$3"}; }

# An existing word, a vowel change and part of a pattern.
cork=$(call POST /dictionary '{"entries":[{"headword":"tappi","class":"masculine",
  "table":{"NFET":["tappi"],"NFFT":["tappar"]}}]}' | jq -r '.ids[0]')
call PUT /vowel-changes/u '{"rules":[{"from":["a","a"],"to":["ö","u"]},{"from":["a"],"to":["ö"]}]}'
call PUT /patterns/barn '{"class":"neuter","endings":[{"cell":"NFET","ending":""},
  {"cell":"ÞGFET","ending":"i"},{"cell":"NFFT","ending":"","vowel_change":"u"}]}'

# "tapp" looks fresh, but its dative is "tappi".
word=$(call POST /words '{"meaning":"a tap on a screen",
  "build":{"kind":"stem","stem":"tapp","pattern":"barn"}}')
echo "$word" | jq .clashes
id=$(echo "$word" | jq -r .id)

call PUT /words/$id/acceptance "$(echo "$word" | jq '{fingerprint}')"
call POST /words/$id/clash-acceptances '{"reason":"Context tells them apart.",
  "clashes":[{"form":"tappi","other":"'$cork'"}]}'
call POST /batches "$(echo "$word" | jq '{title:"Spring",words:[{id,fingerprint}]}')"
curl -s $url/forms/t%C3%B6pp

# A compound, and then a correction. It reaches both, and drafts an erratum for the published one.
call POST /words '{"meaning":"a double tap",
  "build":{"kind":"compound","first":{"letters":"tví"},"head":"'$id'"}}'
call PUT /patterns/barn '{"revision":1,"class":"neuter","endings":[{"cell":"NFET","ending":""},
  {"cell":"ÞGFET","ending":"i"},{"cell":"EFET","ending":"s"},
  {"cell":"NFFT","ending":"","vowel_change":"u"}]}'
call GET /errata | jq '.items[].changes'

# A stored correction is previewed, adopted and released whole. The erratum above is accepted first,
# since an adoption accepts no other change.
call PUT /words/$id/acceptance "$(call GET /words/$id | jq '{fingerprint}')"
call POST /corrections '{"reason":"The plural has e.",
  "vowel_change":{"name":"u","revision":1,"rules":[{"from":["a"],"to":["e"]}]}}'
call GET /corrections/1/words | jq '.items[].changes'
call PUT /corrections/1/adoption "$(call GET /corrections/1 | jq '{fingerprint}')"
call POST /batches "$(call GET /corrections/1 | jq '{title:"Errata",correction:.number,fingerprint}')"
curl -s $url/forms/t%C3%B6pp | jq .replaced
```

## Routes

| Who | Route | What it does or takes |
|-|-|-|
| Anyone | `GET /forms/:form` | Every published word that has the form, and in which cells, with its `parts`. Those that lost it are in `replaced` |
| | `GET /published`, `/published/:id` | Published words, with their `parts` |
| | `GET /batches`, `/batches/:number`, `/batches/:number/words` | Batches, with a correction's `reason` and what each erratum changed |
| | `POST /login`, `GET /healthz` | `{name, password}` gives a bearer `token` |
| Members | `POST /logout`, `PUT /me/password`, `GET /members` | `{password, new_password}` |
| | `GET /dictionary?form=`, `/dictionary/:id`, `POST /dictionary` | `{entries: [{headword, class, table}]}` |
| | `GET /vowel-changes`, `GET` or `PUT /vowel-changes/:name` | `{rules: [{from, to}], revision}` |
| | `GET /patterns`, `GET` or `PUT /patterns/:name` | `{class, endings: [{cell, ending, vowel_change}], revision}` |
| | `GET /words?status=`, `POST /words` | `{build, meaning}` |
| | `GET`, `PUT` or `DELETE /words/:id` | `{build, meaning, revision}`. Shows the table and its clashes |
| | `PUT` or `DELETE /words/:id/exceptions/:cell` | `{forms}` |
| | `PUT` or `DELETE /words/:id/acceptance` | `{fingerprint}` |
| | `GET /errata` | Errata that wait for release |
| | `GET /corrections`, `POST /corrections` | `{reason, pattern}` or `{reason, vowel_change}`. The edit is as in its `PUT`, with its `name` |
| | `GET` or `DELETE /corrections/:number` | Shows the edit, and the `word_count` and `fingerprint` of its list |
| | `GET /corrections/:number/words` | The words that it would change, as they would be. Once it's adopted, its waiting errata |
| | `PUT /corrections/:number/adoption` | `{fingerprint}` |
| Chair | `POST /words/:id/clash-acceptances` | `{clashes: [{form, other}], reason}`, and the word's `fingerprint` if you like |
| | `POST /batches` | `{title, words: [{id, fingerprint}]}` or `{title, correction, fingerprint}` |
| | `PUT` or `DELETE /dictionary/:id` | `{headword, class, table}` |
| | `POST /members`, `DELETE /members/:id` | `{name, password}` |

- A `class` is `masculine`, `feminine` or `neuter` for a noun, or `adjective`, `verb`, `adverb` or
  `other`. The committee names the cells. Endings for the same cell give variants.
- A word's headword is the first form in its cell `NFET`, or failing that in `NFFT`, or failing both in
  its table. **With other names for the cells, their order decides, in an import too.** A compound has
  its head's order. An entry's is that of the keys in its JSON, except that the first cell to begin with
  its given headword is moved to the front. The entry itself always keeps that headword.
- A compound's `first` is `{"letters": "tví"}` or `{"form_of": {"id": …, "cell": "EFET"}}`. An id
  there, or in `head`, is a word's or a dictionary entry's.
- A published word's `parts` are empty if it's built from a stem. A compound's are its first part and its
  head, as it was last released. Each has its `text`, a `cell` if it names one, and an `id` if it's a
  published word, as in `[{"text": "tölvu", "cell": "ÞFET", "id": …}, {"text": "póstur"}]`. A
  committee word has its present `text` only if the compound's forms show it, and otherwise its published
  one. If it has neither, `text` and `cell` are left out, so a part may be `{}`.
- What a word is made of counts as its meaning does. A change to it needs a new acceptance, and drafts an
  erratum even if no form changes, so that's how to mend a wrong link.
- A word's `status` is `proposed`, `accepted`, `published`, `erratum_drafted` or `erratum_accepted`.
- A correction's `status` is `proposed`, `outdated`, `adopted` or `released`. Adopting or releasing one
  that has another status gets 409 `wrong_status`, and releasing an empty list 409 `no_errata`.
- A word's `clash_acceptances` has every ruling on it, and `counts` says if one fits the word as it is.
- A word and its erratum warn, in `orphan_cells`, of cells that only an exception keeps, as after a
  pattern's cell is renamed. To mend one, enter the exception for the new cell, and remove the old.
- Where a route takes a `revision` or a `fingerprint`, send the one that you read (no revision for a
  new name). If that's out of date, it gets 409. The other routes act on whatever is there now.
- Lists take `limit` and `from`, and return `items` and `next`, which is the next `from`. A page may
  end early, so go on until `next` is null.
- Errors are `{error, message}`, with a `field` such as `words[3]` if one part is at fault. If a
  word holds back a correction's batch, its id is in `word`.

## What's proved and what's tested

The proofs take the store's tables and indexes on trust, and cover the calls that return. None says
that a request is accepted, so tests show that.

A word's *edition* is its headword, class, meaning and forms. Its *build* is what members made it from:
a stem and a pattern, or a first part and a head. Its *makeup* is whether it's a compound, and if so of
which parts. A *ruling* is the chair's acceptance of a clash.

**Proved for every route,** and also checked on every change to the data (`State.rules`):
- No word is released unless it already had a ruling for every form that it shares with a dictionary
  entry or another published word, including those in its own batch. The ruling has to be on the
  headword, class and meaning that go out, with that form in the same cells.
- A published edition changes only in a new batch of the chair's, and then to the one that was
  accepted, with each of the word's own exceptions in it.
- A batch lists just the editions that it published, and those that they replaced.
- An acceptance records the word's makeup at that moment, and the word is released only with that makeup.
  The release records those parts, and they stay until the next one.
- A part that's one of the committee's words is recorded with no `text` but that word's published one, or
  one that begins a form of the released compound (for a first part) or ends one (for a head, perhaps
  without its capital). Which of those it gets, that it gets one when it should, and the `text` of a
  dictionary entry are only tested.
- Only the chair accepts a clash, or alters a dictionary entry. Batches and rulings are never edited or
  removed, and published words are never removed or withdrawn.
- No correction to a pattern, a vowel change, a dictionary entry or a word's build also changes any
  word's stored exceptions, or removes the word.
- A correction is released only by a new batch that has every one of its waiting errata. That counts
  only the words that its adoption recorded as changed, and recording the right ones is only tested.
- A batch has a reason only if it's the release of a correction with that reason.
- A correction's edit and reason never change, it goes only from proposed to adopted to released, and
  it stays once it's adopted. Its number is never used again.
- No word is given a meaning of only white space or control characters. Which characters those are is
  only tested.
- No pattern or vowel change is removed, and nor is a word or an entry that a compound is found to use.
  Finding those compounds is only tested.

**Proved of the functions that the routes call.** That a route calls its function, and sends the
answer, is only tested.
- *Forms.* Whenever a word has a table, its class and each cell's forms are those that its pattern or
  its parts give today (src/inheritance.stet), and `POST /batches` publishes just those. That covers
  when a head loses its capital. What a vowel change does to a stem, and when a word has a `problem`, are
  only tested.
- *Headwords.* A draft, and what `POST /batches` publishes, is headed by its first form in NFET, or failing
  that in NFFT. Failing both, it's headed by the first form in some cell. That this is the first such cell,
  and that a dictionary entry keeps its given headword, are only tested.
- *Exceptions.* Each is in its word's table as entered, whatever the patterns say. In a compound that
  has the word as its head, at any depth, that cell's forms end with the exception's, perhaps with
  the first letter made small, unless a nearer exception replaces them. A compound's first part takes
  the exception too. The same holds of what `POST /batches` publishes.
- *Errata.* A published word has an erratum exactly when it has no table now, its edition differs from
  the published one, or it's made of other parts than were recorded. So if it had none, a correction
  drafts one exactly when it changes the word. If the word has a table, the erratum names every cell that
  differs, and no other.
- *Acceptances.* One counts exactly while the word has the edition and the makeup that were accepted. That
  a fingerprint changes with those is only tested.
- *Adoption.* It changes only the grammar and the acceptances. Of the words that it finds changed, it
  accepts just those that were as published or as accepted, parts included, and that now have a table and
  differ from what's published. What it accepts has the word's own meaning and makeup, and the forms that
  it then inherits. It leaves every other acceptance alone. It's only tested that it makes just the edit
  that was proposed, finds every changed word and does what the preview showed, and that a correction's
  fingerprint changes with its list.
- *A correction's batch.* Of the words that the adoption recorded, it has just those that have been in
  no batch since and have an erratum now.
- *Lookups.* A lookup finds every published word that has the form and no other, each as it was
  published, and names just the cells that have the form. `replaced` has every published word that lacks
  the form and had it removed by a batch, and no other. Each has today's edition, the last such batch,
  its reason, and just the cells that had the form before it. Their order is only tested.
- *Parts.* A lookup, the list of published words and a word's own page all show the parts that were
  recorded for the word, so they agree. A part has an `id` exactly when the word that was recorded for it
  is published, and it's that word's. One with no `text` shows no `cell`. That the list and the page show
  the right edition is only tested.
- *Unpublished work.* No reply or refusal from the six routes for readers depends on anything but the
  published words, their recorded parts and the batches (src/privacy.stet). A recorded part may still be an
  unpublished word, whose `text` is limited as above. That a correction which the compound's exceptions
  hide gives its parts no new text is only tested. The proof also says nothing of timing, or of the ids of
  published words, which show roughly when they were proposed. package.stet allows public routes only in
  the readers' and the accounts' modules, apart from `/healthz`.

The proofs about lookups and clashes share the code's idea of the same form (`spelling.key_of`). That
is only tested, against a written-out alphabet: on every pair of letters in either case, composed or
not, and on every other Unicode character.

**Only checked at run time,** on every change: that nobody who isn't signed in changes the
committee's work, except that an upgrade adds the makeup to an acceptance that has none.

**Only tested:** that an edit, an exception or an acceptance is saved or removed just as someone
asked, and that an acceptance names them; that a ruling records the word as it is then; the clashes,
rulings and orphan cells that are listed on a word; that a list's pages leave nothing out; the limits on
sizes; the refusal of outdated edits and rulings, and of blank titles and reasons; signing in, who counts
as the chair, and which routes need a member. The tests include simultaneous requests, crashes during an
adoption or a release, and a comparison with a plain model (src/model.tests) over random edits,
corrections, adoptions, rulings, withdrawals and releases.

**Data from an older version** isn't checked against the rules when it's opened. That its rulings are all
kept, and that its batches give `replaced`, was only tried by hand. It's proved that a published word
gets no parts at the upgrade unless it still has its published edition, and then only those that it's built
from. Those aren't always the ones that it was released with (see "Running it"). That every other word does
get its parts, and every acceptance its makeup, is only tested.

All data is held in memory. A dictionary of 100,000 entries with 16 forms each took 360 MB.
