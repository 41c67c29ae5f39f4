# New Words in Every Form

An HTTP service that publishes an Icelandic committee's new words with full inflection tables. It
finds clashes with existing words, and carries corrections into compounds.

Members enter patterns and words, and record the committee's acceptance. The chair accepts any
clashes, and releases words in batches. Readers look up any form. When a correction changes a
published word, the word has a draft erratum, which is accepted and released as a new word is.

## Running it

    stet build
    CHAIR_NAME=helga CHAIR_PASSWORD='a long password' tmp/main

It listens on `HOST`:`PORT` (127.0.0.1:8080), and keeps its data in the folder `DATA` (data). The
two `CHAIR_` settings make the chair's account. To hand over the office, or if the password is lost,
start it with a new name, and have the new chair remove the old one.

```sh
url=http://127.0.0.1:8080
token=$(curl -s $url/login --json '{"name":"helga","password":"a long password"}' | jq -r .token)
call() { curl -s -X "$1" "$url$2" -H "Authorization: Bearer $token" ${3:+--json "$3"}; }

# An existing word, a vowel change and part of a pattern.
cork=$(call POST /dictionary '{"entries":[{"headword":"tappi","class":"masculine",
  "table":{"NFET":["tappi"],"NFFT":["tappar"]}}]}' | jq -r '.ids[0]')
call PUT /vowel-changes/u '{"rules":[{"from":["a","a"],"to":["ö","u"]},{"from":["a"],"to":["ö"]}]}'
call PUT /patterns/barn '{"class":"neuter","endings":[{"cell":"NFET","ending":""},
  {"cell":"ÞGFET","ending":"i"},{"cell":"NFFT","ending":"","vowel_change":"u"}]}'

# "tapp" looks fresh, but its dative is "tappi".
word=$(call POST /words '{"meaning":"a tap on a screen",
  "build":{"kind":"stem","stem":"tapp","pattern":"barn"}}')
echo "$word" | jq .clashes
id=$(echo "$word" | jq -r .id)

call PUT /words/$id/acceptance "$(echo "$word" | jq '{fingerprint}')"
call POST /words/$id/clash-acceptances '{"reason":"Context tells them apart.",
  "clashes":[{"form":"tappi","other":"'$cork'"}]}'
call POST /batches "$(echo "$word" | jq '{title:"Spring",words:[{id,fingerprint}]}')"
curl -s $url/forms/t%C3%B6pp

# A compound, and then a correction. It reaches both, and drafts an erratum for the published one.
call POST /words '{"meaning":"a double tap",
  "build":{"kind":"compound","first":{"letters":"tví"},"head":"'$id'"}}'
call PUT /patterns/barn '{"revision":1,"class":"neuter","endings":[{"cell":"NFET","ending":""},
  {"cell":"ÞGFET","ending":"i"},{"cell":"EFET","ending":"s"},
  {"cell":"NFFT","ending":"","vowel_change":"u"}]}'
call GET /errata | jq '.items[].changes'
```

## Routes

| Who | Route | What it does or takes |
|-|-|-|
| Anyone | `GET /forms/:form` | Every published word that has the form, and in which cells |
| | `GET /published`, `/published/:id` | Published words |
| | `GET /batches`, `/batches/:number`, `/batches/:number/words` | Batches, with what each erratum changed |
| | `POST /login`, `GET /healthz` | `{name, password}` gives a bearer `token` |
| Members | `POST /logout`, `PUT /me/password`, `GET /members` | `{password, new_password}` |
| | `GET /dictionary?form=`, `/dictionary/:id`, `POST /dictionary` | `{entries: [{headword, class, table}]}` |
| | `GET /vowel-changes`, `GET` or `PUT /vowel-changes/:name` | `{rules: [{from, to}], revision}` |
| | `GET /patterns`, `GET` or `PUT /patterns/:name` | `{class, endings: [{cell, ending, vowel_change}], revision}` |
| | `GET /words?status=`, `POST /words` | `{build, meaning}` |
| | `GET`, `PUT` or `DELETE /words/:id` | `{build, meaning, revision}`. Shows the table and its clashes |
| | `PUT` or `DELETE /words/:id/exceptions/:cell` | `{forms}` |
| | `PUT` or `DELETE /words/:id/acceptance` | `{fingerprint}` |
| | `GET /errata` | Errata that wait for release |
| Chair | `POST /words/:id/clash-acceptances` | `{clashes: [{form, other}], reason}` |
| | `POST /batches` | `{title, words: [{id, fingerprint}]}` |
| | `PUT` or `DELETE /dictionary/:id` | `{headword, class, table}` |
| | `POST /members`, `DELETE /members/:id` | `{name, password}` |

- A `class` is `masculine`, `feminine` or `neuter` for a noun, or `adjective`, `verb`, `adverb` or
  `other`. The committee names the cells. Endings for the same cell give variants.
- A compound's `first` is `{"letters": "tví"}` or `{"form_of": {"id": …, "cell": "EFET"}}`. An id
  there, or in `head`, is a word's or a dictionary entry's.
- A word's `status` is `proposed`, `accepted`, `published`, `erratum_drafted` or `erratum_accepted`.
- An edit sends the `revision` that it read (none for a new name), and a decision sends the word's
  `fingerprint`. If that's out of date, it gets 409.
- Lists take `limit` and `from`, and return `items` and `next`, which is the next `from`. A page may
  end early, so go on until `next` is null.
- Errors are `{error, message}`, with a `field` such as `words[3]` if one part is at fault.

## What's proved and what's tested

Proved, taking the store's tables and indexes on trust:
- A lookup finds every published word that has the form and no other, each as it was published.
- Whenever a word has a table, each of its stored exceptions is in it as entered, whatever the
  patterns say.
- The check before a release passes exactly when the chair's acceptance is on record for every form
  that the word shares with a dictionary entry or another published word.

What counts as the same form (case and Unicode composition) is only tested.

Checked at run time, on every change to the data:
- Each word that's released passes that check, and is the edition that was accepted.
- Only the chair releases, accepts a clash, or alters a dictionary entry. Batches and clash
  acceptances are never edited or removed, and published words are never removed.
- A change to a pattern, a vowel change or a word's build leaves the stored exceptions alone.

Only tested: the forms that patterns, vowel changes and compounds give; which errata are drafted; the
clashes that are listed on a word; who may use each route; and that readers see no drafts. The tests
include a comparison with a plain model, simultaneous requests, and crashes during a release.

All data is held in memory. A dictionary of 100,000 entries with 16 forms each took 360 MB.
