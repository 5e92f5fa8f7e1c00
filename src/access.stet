// Whose uploads a caller may see and send. Routes that are only for editors take `http.Staff`.
import error
import server/http { SignedIn }
import server/saved_state { Tx }
import ./state { Code, editor_role, State, Upload }

pub type Scope = province | region(Text)

pub fn scope(state: State, caller: SignedIn<Text>) -> Scope {
  if caller.role >= editor_role { return :province }
  clerk = state.clerks.get(caller.id) else fail error.forbidden()
  :region(clerk.region)
}

// Another region's upload gets 404, as if it didn't exist.
pub fn upload(state: State, caller: SignedIn<Text>, id: Str) -> Upload {
  claim if succeeds {
    caller.role >= editor_role
      or (state.clerks.get(caller.id) is some(clerk) and clerk.region == result.region)
  }

  claim if state.uploads.get(id) is some(stored)
      and (caller.role >= editor_role
        or (state.clerks.get(caller.id) is some(clerk) and clerk.region == stored.region)) {
    succeeds and result == stored
  }

  allowed = scope(state, caller)
  found = error.found(state.uploads.get(id))
  if allowed is :region(region) and region != found.region { fail error.not_found() }
  found
}

type Lookup = found(Upload) | refused(error.Error)

fn look_up(state: State, caller: SignedIn<Text>, id: Str) -> Lookup {
  :found(upload(state, caller, id) catch refusal { return :refused(refusal) })
}

// Whatever id a clerk asks for, another region's new upload changes neither what's found nor how
// it's refused. This is only here to be proved.
pub fn hides_other_regions(
  edit state: State,
  caller: SignedIn<Text>,
  asked_id: Str,
  id: Str,
  sent: Upload,
) -> ProofOnly<Bool> fails nothing {
  claim result

  is_own = state.clerks.get(caller.id) is some(clerk) and clerk.region == sent.region
  if caller.role >= editor_role or is_own or state.uploads.has(id) { return proof_only(true) }
  before = look_up(state, caller, asked_id)
  state.uploads.put(id, sent)
  after = look_up(state, caller, asked_id)
  proof_only(identical(before, after))
}

// An editor has no region, so nobody both sends hours and accepts them.
pub fn upload_region(state: State, tx: Tx) -> Code {
  clerk = state.clerks.get(tx.user_id) else fail error.forbidden("only a clerk uploads")
  clerk.region
}
