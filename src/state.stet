// The stored data, and the rules that every change to it has to follow.
import server/saved_state
import server/store
import ./names { Name, title_key }

pub data Title { name: Name }

pub type State {
  pub readonly titles: store.Table<Text, Title> = store.Table(),  // by `title_key`
}

pub State is store.Tables

pub const database = saved_state.Database<State>.new()

pub State is saved_state.Stored {
  // This runs after every change, and nothing is saved if a rule is broken.
  fn rules(before: State, after: State, edit tx: saved_state.Tx) {
    titles_are_fixed = after.titles.all_old_rows(before.titles, _ => false)
    tx.guard_rule("a title is never changed or removed", titles_are_fixed)
  }
}

// Adds a title unless it's there already, and returns it as it was first spelled.
pub fn State.add_title(edit self, name: Name) -> Title {
  key = title_key(name)
  if @titles.get(key) is some(title) { return title }
  @titles.insert(key, Title { name })
  Title { name }
}
