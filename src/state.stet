// The stored data, and the rules that every change to it follows.
import server/saved_state { Tx }
import server/store
import ./phrase/parse { Reading }
import ./phrase/reading { Phrase }
import ./schedule { Schedule }

// Clerks have role 0.
pub const editor_role = 1

// The id of a region, a district or a clinic. It has one spelling, and is safe in a URL.
pub type Code = Text where is_code(it), "must be 1 to 64 lower-case letters, digits or hyphens"

fn is_code(text: Str) -> Bool {
  1 <= text.size <= 64 and text.bytes.all(byte => byte is 'a'..='z' | '0'..='9' | '-')
}

pub type Name = Text where not it.is_blank() and it.size <= 200, "must be 1 to 200 bytes of text"

pub data District { name: Name, region: Code }

pub data Clerk { region: Code }

// What holds a row, apart from its phrase.
pub type RowFault = district_not_in_region | clinic_listed_twice

// `reading` is kept as it was on the day of the upload, since a date with no year depends on that.
pub data Row {
  clinic: Code,
  name: Name,
  district: Code,
  phrase: Phrase,
  reading: Reading,
  fault: RowFault?,
}

// Returns none if the row is held.
pub fn Row.clear_schedule(self) -> Schedule? {
  if @fault is none and @reading.outcome is :clear(clear) { clear.schedule } else { none }
}

pub data Upload { region: Code, clerk: Text, sent_at: Moment, row_count: Int, held_count: Int }

pub data UploadIndexes { region: store.Index<Text> }

pub UploadIndexes is store.Indexes<Text, Upload> {
  fn add_keys(edit self, _id: Text, upload: Upload) { @region.add(upload.region) }
}

pub type State {
  pub districts: store.Table<Text, District> = store.Table(),
  pub clerks: store.Table<Text, Clerk> = store.Table(),  // by member id
  // A later upload's id sorts after an earlier one's.
  pub uploads: store.Table<Text, Upload, store.InMemory, UploadIndexes> = store.Table(),
  pub rows: store.Table<(Text, Int), Row> = store.Table(),  // by upload, and number from 1
}

pub State is store.Tables

pub const database = saved_state.Database<State>.new()

pub State is saved_state.Stored {
  keeps_members = true

  fn rules(before: State, after: State, edit tx: Tx) {
    // A new table won't compile until it's listed here.
    State { districts, clerks, uploads, rows } = after

    by_editor = tx.role >= editor_role
    only_editors = districts.all_changes(before.districts, (_, _, _) => by_editor)
      and clerks.all_changes(before.clerks, (_, _, _) => by_editor)
    tx.guard_rule("only an editor changes the directory or its clerks", only_editors)

    own_region = uploads.all_new_values(
      before.uploads,
      upload => upload.region,
      region => {
        clerks.get(tx.user_id) is some(clerk) and clerk.region == region
      },
    )
    tx.guard_rule("a clerk uploads only for their own region", own_region)

    rows_are_fixed =
      rows.all_changes(before.rows, ((upload, _), _, _) => not before.uploads.has(upload))
    tx.guard_rule("an upload's rows never change", rows_are_fixed)
  }
}
