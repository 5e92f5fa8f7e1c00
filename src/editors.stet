// The editors. Each is a member with the editor's role, and has no row in our own tables.
import error
import json { Json }
import server/http { Request, Response, Staff }
import server/members
import server/store
import server/verbs { Verbs }
import ./paging { Paging }
import ./state { database, editor_role }

pub fn add_routes(edit router: http.Router<Text>) {
  router.read("GET /editors", list)
  router.write("DELETE /editors/:id", remove)
}

data EditorView { id: Text, name: Text }
data EditorPage is Json { editors: List<EditorView>, next: Text? }

fn list(_: Staff<Text>, paging: Paging) -> EditorPage {
  editors = names_by_id()
  page = editors.all().page(paging.cursor, paging.limit, (id, name) => EditorView { id, name })
  EditorPage { editors: page.items, next: page.next }
}

// A page of members may hold only clerks, so the editors get a table of their own to page through.
fn names_by_id() -> store.Table<Text, Text, store.Unsaved> {
  var names: store.Table<Text, Text, store.Unsaved> = store.Table()
  for member in database.members().list().items {
    if member.role >= editor_role { names.put(member.id, member.name) }
  }

  names
}

// The caller always remains. The store refuses a change once its caller has been removed, so of two
// editors who remove each other, only the first succeeds.
fn remove(editor: Staff<Text>, request: Request, id: Str) -> Response {
  database.write(request, editor, (_, tx) => {
    if id == tx.user_id {
      fail error.conflict("ask another editor to remove you", code: "own_account")
    }

    if not (tx.members.get(id) is some(member) and member.role >= editor_role) {
      fail error.not_found()
    }

    // `members.as_staff` only covers those with a lower role.
    members.remove_account(edit tx, id, members.allowed_by_app(), database)
    http.empty(204)
  })
}
