// The indexes that find rows by their forms.
part of state

// Finds rows by any of their forms, as `spelling.key_of` writes them.
pub data ByForm { form: store.Index<Text> }

fn ByForm.add_table(edit self, table: Table) {
  claim every key: Text {
    @form.has(key) == ((old @form).has(key) or has_form(table, key))
  }

  for key in inflection.keys_of(table) { @form.add(key) }
}

pub ByForm is store.Indexes<Text, Entry> {
  fn add_keys(edit self, _id: Text, entry: Entry) { @add_table(entry.table) }
}

pub ByForm is store.Indexes<Text, Acceptance> {
  fn add_keys(edit self, _id: Text, acceptance: Acceptance) { @add_table(acceptance.edition.table) }
}

pub ByForm is store.Indexes<Text, Publication> {
  fn add_keys(edit self, _id: Text, publication: Publication) {
    @add_table(publication.edition.table)
  }
}

// Finds errata by the forms that they removed from their words.
pub data ByRemovedForm { form: store.Index<Text> }

fn ByRemovedForm.add_release(edit self, release: Release) {
  claim every key: Text {
    @form.has(key) == ((old @form).has(key) or release.removes(key))
  }

  was = release.replaces else return
  for key in inflection.keys_of(was.table).difference(inflection.keys_of(release.edition.table)) {
    @form.add(key)
  }
}

pub ByRemovedForm is store.Indexes<(Int, Text), Release> {
  fn add_keys(edit self, _key: (Int, Text), release: Release) { @add_release(release) }
}
