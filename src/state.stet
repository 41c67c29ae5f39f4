// The stored data, and the rules that every change to it has to pass.
import server/saved_state { Tx }
import server/store
import ./inflection { Table, WordClass }

pub const chair_role = 1

// An existing word. Its headword is the first form in its table.
pub data Entry { class: WordClass, table: Table }

pub type State { pub dictionary: store.Table<Text, Entry> = store.Table() }
pub State is store.Tables

pub const database = saved_state.Database<State>.new()

pub State is saved_state.Stored {
  keeps_members = true

  fn rules(before: State, after: State, edit tx: Tx) {
    // A new table won't compile until it's listed here.
    State { dictionary } = after

    is_untouched = dictionary.all_changes(before.dictionary, (_, _, _) => false)
    tx.guard_rule("only the committee changes its work", tx.user_id != "" or is_untouched)
  }
}
