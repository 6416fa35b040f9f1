// The stored data, and the rules that every change to it has to pass.
import server/private_rows { Private }
import server/saved_state { Tx }
import server/store

pub type Title = Text where 1 <= it.char_count() <= 300

pub data Paper { title: Title }

pub type State { pub papers: store.Table<Text, Private<Paper>> = store.Table() }
pub State is store.Tables

pub const database = saved_state.Database<State>.new()

pub State is saved_state.Stored {
  keeps_members = true

  fn rules(before: State, after: State, edit tx: Tx) {
    State { papers } = after  // A new table won't compile until it's listed here.

    is_kept = papers.all_changes(before.papers, (id, _, _) => papers.has(id))
    tx.guard_rule("a paper is never removed", is_kept)
  }
}
