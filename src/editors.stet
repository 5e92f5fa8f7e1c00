// The editors. Each is a member with the editor's role, and has no row in our own tables.
import error
import json { Json }
import settings
import server/http { Request, Response, Staff }
import server/members
import server/rules
import server/store
import server/verbs { Verbs }
import ./paging { Paging }
import ./state { database, editor_role }

pub fn add_routes(edit router: http.Router<Text>) {
  router.read("GET /editors", list)
  router.write("DELETE /editors/:id", remove)
}

// Adds the editor that the settings name, unless somebody has that name now.
pub fn add_from_settings() {
  // The library never adds a removed editor again. So it's left just the first editor, and the
  // settings that add nobody, which it reports.
  if settings.text("EDITOR_NAME") is some(name)
      and settings.secret("EDITOR_PASSWORD") is some(password)
      and not database.members().list(limit: 1).items.is_empty()
      and database.members().by_name(name) is none {
    add_another(name, password) catch failure {
      Log.line("WARNING: the editor in EDITOR_NAME wasn't added: {failure}")
    }
  } else {
    members.add_admin_from_env("EDITOR_NAME", "EDITOR_PASSWORD", database, role: editor_role)
  }
}

// The account gets a new id, so no session or preview of a removed editor's counts for it.
fn add_another(name: Str, password: settings.Secret) {
  hash = members.hash_password(password.expose(), database)
  database.change(rules.no_caller(), (_, tx) => {
    tx.allow_when_full()
    member = members.add_account(edit tx, name, hash, database)
    operator = members.allowed_by_app()
    members.set_role(edit tx, member.id, editor_role, operator, database)

    // `by_name` doesn't find an email address until it's confirmed.
    if member.unconfirmed {
      members.confirm_address(edit tx, member.id, name, operator, database)
    }

    tx.log_after_commit("added the editor in EDITOR_NAME, as {member.id}")
  })
}

data EditorView { id: Text, name: Text }
data EditorPage is Json { editors: List<EditorView>, next: Text? }

fn list(_: Staff<Text>, paging: Paging) -> EditorPage {
  editors = names_by_id()
  page = editors.all().page(paging.cursor, paging.limit, (id, name) => EditorView { id, name })
  EditorPage { editors: page.items, next: page.next }
}

// A page of members may hold only clerks, so the editors get a table of their own to page through.
fn names_by_id() -> store.Table<Text, Text, store.Unsaved> {
  var names: store.Table<Text, Text, store.Unsaved> = store.Table()
  for member in database.members().list().items {
    if member.role >= editor_role { names.put(member.id, member.name) }
  }

  names
}

// The caller always remains. The store refuses a change once its caller has been removed, so of two
// editors who remove each other, only the first succeeds.
fn remove(editor: Staff<Text>, request: Request, id: Str) -> Response {
  database.write(request, editor, (_, tx) => {
    if id == tx.user_id {
      fail error.conflict("ask another editor to remove you", code: "own_account")
    }

    if not (tx.members.get(id) is some(member) and member.role >= editor_role) {
      fail error.not_found()
    }

    // `members.as_staff` only covers those with a lower role.
    members.remove_account(edit tx, id, members.allowed_by_app(), database)
    http.empty(204)
  })
}
