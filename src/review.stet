// The routes by which an editor decides an upload.
import error
import json { Json }
import server/http { Request, Response, Staff }
import server/saved_state { Tx }
import server/verbs { Verbs }
import ./local_time
import ./proposal { Proposal, propose }
import ./state { database, Decision, Note, State, Upload }
import ./uploads { view_upload }

pub fn add_routes(edit router: http.Router<Text>) {
  router.write("POST /uploads/:id/accept", accept)
  router.write("POST /uploads/:id/return", return_all)
}

// `preview` is the token of this editor's own preview, which had the same `exclude`.
data Acceptance is Json { preview: Text, exclude: List<Int> = [], note: Note = "" }

// Accepts the clear rows, and returns the rest.
fn accept(editor: Staff<Text>, request: Request, id: Str, form: Acceptance) -> Response {
  database.write(request, editor, (state, tx) => {
    upload = error.found(state.uploads.get(id))
    proposal = propose(state, id, upload, form.exclude)
    state.publish(tx, proposal, local_time.at(tx.now).date, form.preview)
    decide(edit state, tx, id, upload, proposal, form.note)
  })
}

data Return is Json { note: Note = "" }

fn return_all(editor: Staff<Text>, request: Request, id: Str, form: Return) -> Response {
  database.write(request, editor, (state, tx) => {
    upload = error.found(state.uploads.get(id))

    // Returning an upload is accepting none of it. Proposing that refuses one that's been decided,
    // and gives each row its reason: `held`, `superseded`, or else `excluded`. There's nothing to
    // publish, so it needs no preview.
    every_row = List.filled_by(upload.row_count, at => at + 1)
    proposal = propose(state, id, upload, excluded: every_row)
    decide(edit state, tx, id, upload, proposal, form.note)
  })
}

fn decide(
  edit state: State,
  tx: Tx,
  id: Str,
  upload: Upload,
  proposal: Proposal,
  note: Note,
) -> Response {
  decision = Decision { editor: tx.user_id, at: tx.now, verdicts: proposal.verdicts, note }
  decided = Upload { ..upload, decision }
  state.uploads.put(id, decided)
  http.json_of(200, view_upload(id, decided))
}
