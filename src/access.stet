// Whose uploads a caller may see and send. Routes that are only for editors take `http.Staff`.
import error
import server/http { SignedIn }
import server/saved_state { Tx }
import ./state { Code, editor_role, State, Upload }

pub type Scope = province | region(Text)

pub fn scope(state: State, caller: SignedIn<Text>) -> Scope {
  if caller.role >= editor_role { return :province }
  clerk = state.clerks.get(caller.id) else fail error.forbidden()
  :region(clerk.region)
}

// Another region's upload gets 404, as if it didn't exist.
pub fn upload(state: State, caller: SignedIn<Text>, id: Str) -> Upload {
  claim if succeeds {
    caller.role >= editor_role
      or (state.clerks.get(caller.id) is some(clerk) and clerk.region == result.region)
  }

  found = error.found(state.uploads.get(id))
  if scope(state, caller) is :region(region) and region != found.region { fail error.not_found() }
  found
}

// An editor has no region, so nobody both sends hours and accepts them.
pub fn upload_region(state: State, tx: Tx) -> Code {
  clerk = state.clerks.get(tx.user_id) else fail error.forbidden("only a clerk uploads")
  clerk.region
}
