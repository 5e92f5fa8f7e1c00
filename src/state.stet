// The stored data, and the rules that every change to it follows.
import server/saved_state { Tx }
import server/store

// Clerks have role 0.
pub const editor_role = 1

// The id of a region, a district or a clinic. It has one spelling, and is safe in a URL.
pub type Code = Text where is_code(it), "must be 1 to 64 lower-case letters, digits or hyphens"

fn is_code(text: Str) -> Bool {
  1 <= text.size <= 64 and text.bytes.all(byte => byte is 'a'..='z' | '0'..='9' | '-')
}

pub type Name = Text where not it.is_blank() and it.size <= 200, "must be 1 to 200 bytes of text"

pub data District { name: Name, region: Code }

pub data Clerk { region: Code }

pub type State {
  pub districts: store.Table<Text, District> = store.Table(),
  pub clerks: store.Table<Text, Clerk> = store.Table(),  // by member id
}

pub State is store.Tables

pub const database = saved_state.Database<State>.new()

pub State is saved_state.Stored {
  keeps_members = true

  fn rules(before: State, after: State, edit tx: Tx) {
    // A new table won't compile until it's listed here.
    State { districts, clerks } = after

    by_editor = tx.role >= editor_role
    only_editors = districts.all_changes(before.districts, (_, _, _) => by_editor)
      and clerks.all_changes(before.clerks, (_, _, _) => by_editor)
    tx.guard_rule("only an editor changes the directory or its clerks", only_editors)
  }
}
