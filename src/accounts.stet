// Logging in and out. Nobody signs up by themselves: an editor adds each clerk.
import error
import json { Json }
import server/account
import server/http { Anyone, Created, NoLimit, Reply, Request, Response, SignedIn, Staff }
import server/members
import server/verbs { Verbs }
import ./paging { Paging }
import ./state { Clerk, Code, database }

pub fn add_routes(edit router: http.Router<Text>) {
  router.write("POST /logout", log_out)
  router.read("GET /clerks", list_clerks)
  router.write("DELETE /clerks/:id", remove_clerk)

  // These hash a password, so they get a longer time limit.
  router.with(members.slow, group => {
    group.write("POST /login", log_in)
    group.write("POST /password", change_password)
    group.write("POST /clerks", add_clerk)
  })
}

// server/members limits the rate of logins itself.
fn log_in(_: Anyone<NoLimit>, request: Request) -> Response {
  members.log_in_by_name(request, database)
}

fn log_out(caller: SignedIn<Text>, request: Request) -> Response {
  members.log_out(request, caller, database)
}

data NewPassword is Json { password: account.Password, new_password: account.Password }

fn change_password(caller: SignedIn<Text>, request: Request, form: NewPassword) -> Response {
  members.new_password(request, caller, form.password, form.new_password, database, (_, member) => {
    member.to_response()
  })
}

data NewClerk is Json { name: Text, password: Text, region: Code }
data ClerkView is Json { id: Text, name: Text, region: Text }

fn add_clerk(editor: Staff<Text>, request: Request, new: NewClerk) -> Response {
  password = members.hash_password(new.password, database)
  database.write(request, editor, (state, tx) => {
    member = members.add_account(edit tx, new.name, password, database)
    state.clerks.insert(member.id, Clerk { region: new.region })
    Created(ClerkView { id: member.id, name: member.name, region: new.region }).respond()
  })
}

data ClerkPage is Json { clerks: List<ClerkView>, next: Text? }

fn list_clerks(_: Staff<Text>, paging: Paging) -> ClerkPage {
  accounts = database.members()
  page = database.state().clerks.all().page(paging.cursor, paging.limit, (id, clerk) => {
    ClerkView { id, name: (try accounts.get(id)).name, region: clerk.region }
  })

  ClerkPage { clerks: page.items, next: page.next }
}

// Their uploads stay, since those belong to the region.
fn remove_clerk(editor: Staff<Text>, request: Request, id: Str) -> Response {
  database.write(request, editor, (state, tx) => {
    if not state.clerks.has(id) { fail error.not_found() }
    state.clerks.remove(id)
    members.remove_account(edit tx, id, members.as_staff(editor), database)
    http.empty(204)
  })
}
