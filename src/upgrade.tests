import server/saved_state { Tx }
import server/store
import ./fixtures {
  compound, compound_of_form, edition_now, from_stem, line, publish, put_entry, put_pattern,
  put_saga, put_word, stamp,
}
import ./state { Batch, Edition, Entry, Part, Pattern, Publication, Stamp, Word }

// Two tölvas and three compounds, as an earlier build published them. A third tölva, with another
// accusative, isn't out, and nettölva is accepted.
fn earlier_state() -> State {
  var state = State {}
  put_saga(edit state, "a", "u")
  put_saga(edit state, "a", "i", "other")
  put_entry(edit state, "entry", "póstur")
  put_word(edit state, "tolva", from_stem("tölv", "saga"))
  put_word(edit state, "namesake", from_stem("tölv", "other"))
  put_word(edit state, "twin", from_stem("tölv", "saga"))
  put_word(edit state, "tablet", compound("spjald", "tolva"))
  put_word(edit state, "small", compound("smá", "tolva"))
  put_word(edit state, "mail", compound_of_form("tolva", "ÞFET", "entry"))
  for id in ["tolva", "twin", "tablet", "small", "mail"] {
    publish(edit state, id, edition_now(state, id))
    state.published_parts.remove(id)
  }

  put_word(edit state, "netbook", compound("net", "tolva"))
  state.acceptances.put("netbook", Acceptance {
    edition: edition_now(state, "netbook"),
    stamp: stamp(),
  })

  state
}

fn edit_tablet(edit state: State, change: fn(edit Word)) {
  var word = state.words.get("tablet") else panic("it's there")
  change(edit word)
  state.words.put("tablet", word)
}

pub type Waiting =
  | nothing
  | meaning
  | exception
  | both_endings
  | dropped_cell
  | entry
  | letters
  | namesake
  | meaning_and_twin

fn add_waiting(edit state: State, waiting: Waiting) {
  match waiting {
    :nothing => {}
    :meaning => edit_tablet(edit state, word => { word.meaning = "a tablet" })
    :exception => edit_tablet(edit state, word => { word.exceptions["NFET"] = ["spjald"] })
    :both_endings => put_saga(edit state, "e", "i")
    :dropped_cell => put_pattern(edit state, [line("NFET", "a")], "saga", :feminine)
    :entry => put_entry(edit state, "entry", "postur")
    :letters => put_word(edit state, "tablet", compound("far", "tolva"))
    :namesake => put_word(edit state, "tablet", compound("spjald", "namesake"))
    :meaning_and_twin => edit_tablet(edit state, word => {
      word.meaning = "a flat seeress"
      word.build = compound("spjald", "twin")
    })
  }
}

data EarlierAcceptance { edition: Edition, stamp: Stamp }

// The tables that `earlier_state` fills, with no rules.
type Earlier {
  dictionary: store.Table<Text, Entry> = store.Table(),
  patterns: store.Table<Text, Pattern> = store.Table(),
  words: store.Table<Text, Word> = store.Table(),
  acceptances: store.Table<Text, EarlierAcceptance> = store.Table(),
  published: store.Table<Text, Publication> = store.Table(),
  batches: store.Table<Int, Batch> = store.Table(),
}

Earlier is store.Tables

Earlier is saved_state.Stored {
  fn rules(_before: Earlier, _after: Earlier, edit _tx: Tx) {}
}

// Leaves `earlier_state` on the disk, with a change waiting.
pub fn save_earlier_state(waiting: Waiting) {
  var state = earlier_state()
  add_waiting(edit state, waiting)
  earlier = saved_state.Database<Earlier>.new()
  with saved_state.Store = earlier.open() {
    earlier.change(rules.no_caller(), (saved, _) => {
      for (id, row) in state.dictionary.all().to_list() { saved.dictionary.put(id, row) }
      for (id, row) in state.words.all().to_list() { saved.words.put(id, row) }
      for (id, row) in state.acceptances.all().to_list() {
        saved.acceptances.put(id, EarlierAcceptance { edition: row.edition, stamp: row.stamp })
      }

      for (id, row) in state.published.all().to_list() { saved.published.put(id, row) }
      for (name, row) in state.patterns.all().to_list() { saved.patterns.put(name, row) }
      for (number, row) in state.batches.all().to_list() { saved.batches.put(number, row) }
    })

    earlier.close()
  }
}

test "an earlier build's word gets its parts, or none if it has an erratum" {
  var state = earlier_state()
  waiting = each(Waiting.all)
  add_waiting(edit state, waiting)
  add_parts(edit state, lacking_parts(state))
  expect lacking_parts(state).is_empty() and state.published_parts.size() == 5
  expect state.published_parts.get("tolva") is some([])

  tablet: List<Part> = [Part { text: "spjald" }, Part { text: "tölva", source: "tolva" }]
  mail: List<Part> = [
    Part { text: "tölvu", cell: "ÞFET", source: "tolva" },
    Part { text: "póstur", source: "entry" },
  ]
  expect state.published_parts.get("tablet")
    == some(if waiting is :nothing | :entry { tablet } else { [] })
  expect state.published_parts.get("mail")
    == some(if waiting is :both_endings | :dropped_cell | :entry { [] } else { mail })
}
