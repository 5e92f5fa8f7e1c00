// The editors. Each is a member with the editor's role, and has no row in our own tables.
import json { Json }
import server/http { Staff }
import server/store
import server/verbs { Verbs }
import ./paging { Paging }
import ./state { database, editor_role }

pub fn add_routes(edit router: http.Router<Text>) { router.read("GET /editors", list) }

data EditorView { id: Text, name: Text }
data EditorPage is Json { editors: List<EditorView>, next: Text? }

fn list(_: Staff<Text>, paging: Paging) -> EditorPage {
  editors = names_by_id()
  page = editors.all().page(paging.cursor, paging.limit, (id, name) => EditorView { id, name })
  EditorPage { editors: page.items, next: page.next }
}

// A page of members may hold only clerks, so the editors get a table of their own to page through.
fn names_by_id() -> store.Table<Text, Text, store.Unsaved> {
  var names: store.Table<Text, Text, store.Unsaved> = store.Table()
  for member in database.members().list().items {
    if member.role >= editor_role { names.put(member.id, member.name) }
  }

  names
}
