# New Words in Every Form

This is an HTTP service for a committee that coins Icelandic words. A member enters a stem and a pattern
of endings, and the service works out every form of the word. It warns if any of those forms already
means something else. The chair releases accepted words in batches, and then anyone can look up any form.
If a pattern is corrected later, the service drafts an erratum for each published word and compound that
the correction changes.

## Publish a word

Build and start the server. The two settings make the chair's account.

```sh
stet build
CHAIR_NAME=helga CHAIR_PASSWORD='a long password' tmp/main
```

Then run this in another terminal, with bash, curl and jq. It publishes "tölva", a computer, in three of
its cells: the nominative singular (NFET), the accusative singular (ÞFET) and the genitive plural (EFFT).

```sh
url=http://127.0.0.1:8080
token=$(curl -s $url/login --json '{"name":"helga","password":"a long password"}' | jq -r .token)
call() { curl -s -X "$1" "$url$2" -H "Authorization: Bearer $token" ${3:+--json "$3"}; }

# Enter a pattern, and propose a word that follows it.
call PUT /patterns/saga '{"class":"feminine","endings":[{"cell":"NFET","ending":"a"},
  {"cell":"ÞFET","ending":"u"},{"cell":"EFFT","ending":"na"}]}' > /dev/null
word=$(call POST /words '{"meaning":"a computer","build":{"kind":"stem","stem":"tölv","pattern":"saga"}}')
id=$(echo "$word" | jq -r .id)

# Accept and release it. The fingerprint shows that it hasn't changed since you read it.
call PUT /words/$id/acceptance "$(echo "$word" | jq '{fingerprint}')" > /dev/null
call POST /batches "$(echo "$word" | jq '{title:"Spring",words:[{id,fingerprint}]}')" > /dev/null

# A reader, who needs no account, looks up "tölvu".
curl -s $url/forms/t%C3%B6lvu | jq -c '.words[] | .cells, .edition'
```

The answer names the cell that has the form, and gives the whole word:

```json
["ÞFET"]
{"headword":"tölva","class":"feminine","meaning":"a computer","table":{"NFET":["tölva"],"ÞFET":["tölvu"],"EFFT":["tölvna"]}}
```

## Compounds, clashes and corrections

These examples carry on from the first, and each answer is shown after `# =>`.

A compound is a first part joined to a head, whose forms it inherits. A clash is a form that a word shares
with an existing one, and it holds the word back until the chair accepts it in a *ruling*.

```sh
# The dictionary has a word that's spelled as the new compound's accusative is.
entry=$(call POST /dictionary '{"entries":[{"headword":"fartölvu","class":"other",
  "table":{"A":["fartölvu"]}}]}' | jq -r '.ids[0]')
word=$(call POST /words '{"meaning":"a laptop",
  "build":{"kind":"compound","first":{"letters":"far"},"head":"'$id'"}}')
laptop=$(echo "$word" | jq -r .id)
call PUT /words/$laptop/acceptance "$(echo "$word" | jq '{fingerprint}')" | jq -c '.clashes[] | {form, cells}'
# => {"form":"fartölvu","cells":["ÞFET"]}

batch=$(echo "$word" | jq '{title:"Summer",words:[{id,fingerprint}]}')
call POST /batches "$batch" | jq .error
# => "clash"
call POST /words/$laptop/clash-acceptances '{"reason":"Context tells them apart.",
  "clashes":[{"form":"fartölvu","other":"'$entry'"}]}' > /dev/null
call POST /batches "$batch" | jq .number
# => 2
```

A member can edit a pattern or a vowel change directly. Each published word that this changes then has an
erratum, which is accepted and released as a new word is. Readers keep the old table until then.

A *stored correction* does that for all of the words at once. Members preview it and adopt it, which
accepts its errata, and the chair releases those in one batch, with its reason.

```sh
call POST /corrections '{"reason":"The genitive plural has no n.","pattern":{"name":"saga","revision":1,
  "class":"feminine","endings":[{"cell":"NFET","ending":"a"},{"cell":"ÞFET","ending":"u"},
  {"cell":"EFFT","ending":"a"}]}}' > /dev/null
call GET /corrections/1/words | jq -c '.items[].changes'
# => [{"cell":"EFFT","was":["tölvna"],"now":["tölva"]}]
# => [{"cell":"EFFT","was":["fartölvna"],"now":["fartölva"]}]

call PUT /corrections/1/adoption "$(call GET /corrections/1 | jq '{fingerprint}')" > /dev/null
call POST /batches "$(call GET /corrections/1 | jq '{title:"Errata",correction:.number,fingerprint}')" > /dev/null
curl -s $url/forms/t%C3%B6lvna | jq -c '.replaced[] | {headword: .edition.headword, reason}'
# => {"headword":"tölva","reason":"The genitive plural has no n."}
```

**A reason belongs to its batch, even if that carries other changes to its words.** Each word goes out as
it stands, with any other correction or accepted edit that has reached it. So release a correction before
you adopt another that reaches the same words, or else write the later reason to cover both, and release
that one.

## Routes

| Who | Route | What it does or takes |
|-|-|-|
| Anyone | `GET /forms/:form` | Every published word that has the form, and in which cells, with its `parts`. Those that lost it are in `replaced` |
| | `GET /published`, `/published/:id` | Published words, with their `parts` |
| | `GET /batches`, `/batches/:number`, `/batches/:number/words` | Batches, with a correction's `reason` and what each erratum changed |
| | `POST /login`, `GET /healthz` | `{name, password}` gives a bearer `token` |
| Members | `POST /logout`, `PUT /me/password`, `GET /members` | `{password, new_password}` |
| | `GET /dictionary?form=`, `/dictionary/:id`, `POST /dictionary` | `{entries: [{headword, class, table}]}` |
| | `GET /vowel-changes`, `GET` or `PUT /vowel-changes/:name` | `{rules: [{from, to}], revision}` |
| | `GET /patterns`, `GET` or `PUT /patterns/:name` | `{class, endings: [{cell, ending, vowel_change}], revision}` |
| | `GET /words?status=`, `POST /words` | `{build, meaning}` |
| | `GET`, `PUT` or `DELETE /words/:id` | `{build, meaning, revision}`. Shows the table and its clashes |
| | `PUT` or `DELETE /words/:id/exceptions/:cell` | `{forms}` |
| | `PUT` or `DELETE /words/:id/acceptance` | `{fingerprint}` |
| | `GET /errata` | Errata that wait for release |
| | `GET /corrections`, `POST /corrections` | `{reason, pattern}` or `{reason, vowel_change}`. The edit is as in its `PUT`, with its `name` |
| | `GET` or `DELETE /corrections/:number` | Shows the edit, and the `word_count` and `fingerprint` of its list |
| | `GET /corrections/:number/words` | The words that it would change, as they would be. Once it's adopted, its waiting errata |
| | `PUT /corrections/:number/adoption` | `{fingerprint}` |
| Chair | `POST /words/:id/clash-acceptances` | `{clashes: [{form, other}], reason}`, and the word's `fingerprint` if you like |
| | `POST /batches` | `{title, words: [{id, fingerprint}]}` or `{title, correction, fingerprint}` |
| | `PUT` or `DELETE /dictionary/:id` | `{headword, class, table}` |
| | `POST /members`, `DELETE /members/:id` | `{name, password}` |

Here is what the fields mean. NOTES.md has the finer rules, and the limits on sizes.

### Words
- A `class` is `masculine`, `feminine` or `neuter` for a noun, or `adjective`, `verb`, `adverb` or
  `other`. The committee names the cells. Endings for the same cell give variants.
- An ending may name a vowel change, which is applied to the stem first. The rule
  `{"from": ["a"], "to": ["ö"]}` turns "barn" into "börn".
- A word's `edition` is its headword, class, meaning and table of forms. Its `build` is what members made
  it from: a stem and a pattern, or a first part and a head.
- A word's headword is the first form in its cell `NFET`, or failing that in `NFFT`, or failing both in
  its table. **With other names for the cells, their order decides, in an import too.** A compound has
  its head's order. An entry's is that of the keys in its JSON, except that the first cell to begin with
  its given headword is moved to the front. The entry itself always keeps that headword.
- A word's `status` is `proposed`, `accepted`, `published`, `erratum_drafted` or `erratum_accepted`.
- An exception is a cell's forms, entered by hand. A word and its erratum warn, in `orphan_cells`, of cells
  that only an exception keeps, as after a pattern's cell is renamed. To mend one, enter the exception for
  the new cell, and remove the old.
- A word's `clash_acceptances` has every ruling on it, and `counts` says if one fits the word as it is.

### Compounds
- A compound's `first` is `{"letters": "tví"}` or `{"form_of": {"id": …, "cell": "EFET"}}`. An id
  there, or in `head`, is a word's or a dictionary entry's.
- A published word's `parts` are empty if it's built from a stem. A compound's are its first part and its
  head, as it was last released. Each has its `text`, a `cell` if it names one, and an `id` if it's a
  published word, as in `[{"text": "tölvu", "cell": "ÞFET", "id": …}, {"text": "póstur"}]`. If the text
  would give away unreleased work, `text` and `cell` are left out, so a part may be `{}`.
- What a word is made of, its *makeup*, counts as its meaning does. A change to it needs a new acceptance,
  and drafts an erratum even if no form changes, so that's how to mend a wrong link.

### Corrections
- A correction's `status` is `proposed`, `outdated`, `adopted` or `released`. Adopting or releasing one
  that has another status gets 409 `wrong_status`, and releasing an empty list 409 `no_errata`.
- A lookup's `replaced` has the published words that once had the form and lack it now. Each has today's
  `edition`, the `batch` that last removed the form, that batch's `reason` if it released a correction, and
  the `cells` that had the form just before.

### Requests and errors
- Where a route takes a `revision` or a `fingerprint`, send the one that you read (no revision for a
  new name). If that's out of date, it gets 409. The other routes act on whatever is there now.
- Lists take `limit`, from 1 to 200 (50 if it's left out), and `from`. They return `items`
  and `next`, which is the next `from`. A page may end early, so go on until `next` is null.
- Errors are `{error, message}`, with a `field` such as `words[3]` if one part is at fault. If a
  word holds back a correction's batch, its id is in `word`.

## Running a server

The server listens on `HOST`:`PORT` (127.0.0.1:8080), and keeps its data in the folder `DATA` (data). It
also holds all of the data in memory. A dictionary of 100,000 entries with 16 forms each took 360 MB.

To hand over the chair's office, or if the password is lost, start the server with a new `CHAIR_NAME`, and
have the new chair remove the old one. A member's own name won't do, since an account that exists is never
made the chair's.

### Upgrading

**Back up `DATA` before you run a new build,** since an older build may not start on it afterwards.

| A build from before | Won't start once a later one has |
|-|-|
| rulings were tied to the word | opened the data |
| corrections were stored | stored a correction |
| words had `parts` | run with a published word |
| acceptances covered parts | run with an acceptance |

If your data comes from one of those builds, expect these changes:
- The first start with `parts` works them out for the words that are already published. A word that has an
  erratum then gets `parts: []`, and if it's a compound, it has an erratum until it's released, even if the
  edit is undone. **An edit that drafted no erratum can't be noticed,** such as a new head with the same
  forms, so readers get that edit's parts.
- A published word has an erratum if today's rule gives it another headword, or if it's made of other
  parts than readers have.
- An acceptance covers the parts that its word has at the first start.
- A compound's fingerprint from such a build is out of date, so read it again.

## What's proved and what's tested

`stet prove` shows that a statement holds for every input, and `stet test --scripts` tries examples. The
proofs trust the library that stores the data, and cover only the requests that run to their end. They say
what can't go wrong, but not that a good request succeeds, so tests show that.

### Proved for every route
No route can break these rules, and the server also checks them whenever it saves a change.

- **Clashes.** A word is released only if the chair has already ruled on every form that it shares with a
  dictionary entry or another published word, including those in its own batch. The ruling has to be on the
  headword, class and meaning that go out, with that form in the same cells.
- **Releases.** A published word changes only in a new batch of the chair's. It then becomes the edition
  that was accepted, with each of its own exceptions. The batch lists just the editions that it published,
  and those that they replaced.
- **Parts.** A word is released only with the makeup that it had when it was accepted. The release records
  those parts, and they stay until the next one.
- **A part's text.** If a part is one of the committee's words, any text that's recorded for it is one that
  readers can already see. It's that word's published text, or it begins a form of the compound (for a
  first part) or ends one (for a head, perhaps without its capital). Which text it gets, that it gets one
  when it should, and the text of a dictionary entry are only tested.
- **Exceptions.** Correcting a pattern, a vowel change, a dictionary entry or a word's build never also
  changes any word's stored exceptions, or removes the word.
- **Corrections.** A correction goes only from proposed to adopted to released, and can't be removed once
  it's adopted. Its edit and reason never change, and its number is never used again. A batch has a reason
  only if it releases a correction with that reason.
- **A correction's errata.** A correction is released only by a new batch that has every one of its waiting
  errata. That counts only the words that its adoption recorded as changed. Recording the right ones is
  only tested.
- **The chair's record.** Only the chair rules on a clash, or alters a dictionary entry. Batches and rulings
  are never edited or removed, and published words are never removed or withdrawn.
- **Removals.** No pattern or vowel change is removed, and nor is a word or an entry that a compound is
  found to use. Finding those compounds is only tested.
- **Meanings.** No word is given a meaning of only white space or control characters. Which characters
  those are is only tested.

### Proved of the code that works out the answers
It's only tested that each route calls this code, and sends what it returns.

- **Forms.** If a word has a table, its class and forms are those that its pattern or its parts give today,
  down to whether a head loses its capital. A batch publishes just those. What a vowel change does to a
  stem, and when a word has no table, are only tested.
- **Headwords.** A word, in draft and when it's released, is headed by its first form in NFET, or failing
  that in NFFT, or failing both by the first form in some cell. That this is the first such cell, and that
  a dictionary entry keeps its given headword, are only tested.
- **Exceptions.** Whatever the patterns say, an exception is in its word's table as it was entered. It also
  reaches every compound that's built on that word as a head, however deep, unless a nearer exception
  replaces it. There it may lose its capital. A compound's first part takes the exception too. All of
  this holds of what a batch publishes.
- **Errata.** A published word has an erratum exactly when it would no longer come out as it was published,
  because it has no table, another edition or other parts. So if it had none, a correction drafts one
  exactly when it changes the word. If the word has a table, the erratum names just the cells that differ.
- **Acceptances.** An acceptance counts exactly while the word has the edition and the makeup that were
  accepted. That a fingerprint changes with those is only tested.
- **Adoption.** Adopting a correction changes no word, ruling or publication, but only the patterns, vowel
  changes and acceptances. Of the words that it finds changed, it accepts just those that were as published
  or as accepted, and that now have a table and differ from what's published. It accepts each with its own
  meaning and makeup and its new forms, and leaves every other acceptance alone. It's only tested that it
  makes just the proposed edit, finds every changed word and does what the preview showed, and that a
  correction's fingerprint changes with its list.
- **A correction's batch.** Of the words that the adoption recorded, the batch has just those that have
  been in no batch since and have an erratum now.
- **Lookups.** A lookup finds every published word that has the form, and no other. It shows each as it was
  published, and names just the cells that have the form. `replaced` has just the published words that lost
  the form in a batch and still lack it, each with the fields that are described above. Their order is only
  tested.
- **Parts.** A lookup, the list of published words and a word's own page all show the parts that were
  recorded for the word. A part has an `id` exactly when its own word is published, and the id is that
  word's. A part with no `text` shows no `cell`. That the list and the page show the right edition is only
  tested.
- **Unpublished work.** What the six routes for readers answer, or refuse, depends only on the published
  words, their recorded parts and the batches. A recorded part may be an unpublished word, whose text is
  limited as above. It's only tested that a correction which a compound's exceptions hide gives its parts
  no new text. The proof says nothing of how long an answer takes, or of a published word's id, which shows
  roughly when it was proposed.

The proofs about lookups and clashes take the program's own idea of when two forms are the same. That is
only tested, against a written-out alphabet: on every pair of letters in either case, composed or not, and
on every other Unicode character.

### Checked, but not proved
Whenever the server saves a change, it checks that nobody who isn't signed in has changed the committee's
work, except that an upgrade may add the makeup to an acceptance that has none. The compiler also allows
public routes only in the code for readers and for accounts, apart from `/healthz`.

### Only tested
- An edit, an exception or an acceptance is saved or removed just as someone asked, and an acceptance
  names them.
- A ruling records the word as it is then.
- A word lists the right clashes, rulings and orphan cells.
- A list's pages leave nothing out.
- Requests that are too large, outdated edits and rulings, and blank titles and reasons are refused.
- Signing in and out works, the right person counts as the chair, and the right routes need a member.

The tests include simultaneous requests, and crashes during an adoption or a release. They also compare the
server with a plain model, over random edits, corrections, adoptions, rulings, withdrawals and releases.

### Data from an older build
Older data isn't checked against the rules when it's opened. That its rulings are all kept, and that its
batches give `replaced`, was only tried by hand.

It's proved that the upgrade gives a published word parts only if it still has its published edition, and
then only those that it's built from. Those aren't always the ones that it was released with (see
"Upgrading"). That every other word does get its parts, and every acceptance its makeup, is only tested.

## Changing the program

AGENTS.md says where things are in the code.
