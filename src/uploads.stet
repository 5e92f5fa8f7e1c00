// The routes by which clerks send hours, and follow what becomes of them.
import csv
import error
import format { Flat }
import json { Json }
import server/http { Created, Reply, Request, Response, SignedIn }
import server/store
import server/verbs { Verbs }
import ./access
import ./local_time
import ./paging { Paging }
import ./phrase/parse { Reading }
import ./phrase/reading { Phrase, read_phrase }
import ./state { Code, database, Name, Row, RowFault, State, Upload, Verdict }
import ./views { ReadingView, view_reading }

const max_rows = 1_000

// Only an editor's decision makes room for more, so a clerk can't fill the store.
const max_pending_per_region = 20

pub fn add_routes(edit router: http.Router<Text>) {
  router.read("POST /readings", try_phrase)
  router.read("GET /uploads", list)
  router.read("GET /uploads/:id", show)
  router.read("GET /uploads/:id/rows", list_rows)
  router.with(http.Options { max_body: 1 << 20, cpu: 10s }, group => {
    group.write("POST /uploads", upload_json)
    group.write("POST /uploads/csv", upload_csv)
  })
}

data Trial is Json { hours: Phrase }

// Lets a clerk see how a phrase would be read, without saving anything.
fn try_phrase(_: SignedIn<Text>, trial: Trial) -> ReadingView {
  view_reading(trial.hours, read_phrase(trial.hours, local_time.today()))
}

data NewRow is Json, csv.Csv { clinic: Code, name: Name, district: Code, hours: Phrase }
data NewUpload is Json { rows: List<NewRow> }

fn upload_json(caller: SignedIn<Text>, request: Request, new: NewUpload) -> Response {
  save_upload(caller, request, new.rows)
}

// A French spreadsheet separates its cells with semicolons.
fn upload_csv(caller: SignedIn<Text>, request: Request, body: http.Body) -> Response {
  text = body.bytes.utf8() else fail error.bad_request("save the file as UTF-8", code: "not_utf8")
  rows = read_sheet(text) catch failure {
    fail match failure {
      csv.ParseError(malformed) => malformed.error()
      csv.RecordError(invalid) => invalid.error()
      StrayCell(stray) => error.bad_request(
        "nothing would read the words in column {stray.column}, on line {stray.line}",
        code: "unknown_column",
      )
    }
  }

  save_upload(caller, request, rows)
}

data StrayCell { line: Int, column: Int }

// Words in another column may be a closure, or the rest of a phrase that a comma cut in two.
fn read_sheet(text: Str) -> List<NewRow> {
  separator = csv.guess_separator(text.cut('\n').0)
  rows = csv.decode<NewRow>(text, separator)
  known = csv.column_names<NewRow>()
  var reader = csv.named_reader(text, separator)
  while reader.next() {
    for at, cell in reader.row {
      if not cell.is_blank() and not known.has(reader.names[at]) {
        fail StrayCell { line: reader.line, column: at + 1 }
      }
    }
  }

  rows
}

fn save_upload(caller: SignedIn<Text>, request: Request, sent: [NewRow]) -> Response {
  error.check(
    1 <= sent.size <= max_rows,
    "an upload has 1 to {with_commas(max_rows)} rows",
    code: "row_count",
  )
  today = local_time.today()
  readings = request.compute(() => sent.map(row => read_phrase(row.hours, today)))
  database.write(request, caller, (state, tx) => {
    region = access.upload_region(state, tx)
    if state.uploads.count_by(it => it.pending_in, region) >= max_pending_per_region {
      fail error.conflict(
        "{max_pending_per_region} uploads are already waiting for an editor",
        code: "too_many_pending",
      )
    }

    rows = checked_rows(state, region, sent, readings)
    id = tx.new_id()
    held_count = rows.count(row => row.clear_schedule() is none)
    upload = Upload { region, clerk: tx.user_id, sent_at: tx.now, row_count: rows.size, held_count }
    state.uploads.insert(id, upload)
    for at, row in take rows { state.rows.insert((id, at + 1), row) }
    Created(view_upload(id, upload)).respond()
  })
}

// A message takes numbers but no text, so it can't take `Int.with_commas`.
fn with_commas(count: Size) -> error.Sentence {
  require count < 1_000_000

  if count < 1_000 { return "{count}" }
  "{count / 1_000},{count / 100 % 10}{count / 10 % 10}{count % 10}"
}

fn checked_rows(state: State, region: Str, sent: [NewRow], readings: [Reading]) -> List<Row> {
  var times_listed = Map<Text, Int>()
  for row in sent { times_listed.increment(row.clinic) }
  List.filled_by(sent.size, at => {
    NewRow { clinic, name, district, hours } = sent[at]
    fault: RowFault? = if not (state.districts.get(district) is some(found)
        and found.region == region) {
      :district_not_in_region
    } else if times_listed[clinic] > 1 {
      :clinic_listed_twice
    } else {
      none
    }

    Row { clinic, name, district, phrase: hours, reading: readings[at], fault }
  })
}

pub data DecisionView { at: Moment, accepted: Int, returned: Int, note: Text }

pub data UploadView is Json {
  id: Text,
  region: Text,
  sent_at: Moment,
  rows: Int,
  clear: Int,
  held: Int,
  decision: DecisionView?,
}

pub fn view_upload(id: Str, upload: Upload) -> UploadView {
  UploadView {
    id,
    region: upload.region,
    sent_at: upload.sent_at,
    rows: upload.row_count,
    clear: upload.row_count - upload.held_count,
    held: upload.held_count,
    decision: upload.decision.map(decision => {
      accepted = decision.verdicts.count(verdict => verdict is :accepted)
      DecisionView {
        at: decision.at,
        accepted,
        returned: upload.row_count - accepted,
        note: decision.note,
      }
    }),
  }
}

data UploadPage is Json { uploads: List<UploadView>, next: Text? }

data Filter is http.Query { pending: Bool = false, paging: Flat<Paging> }

fn list(caller: SignedIn<Text>, request: Request, filter: Filter) -> UploadPage {
  database.read(request, state => match access.scope(state, caller) {
    :province => newest_first(state.uploads.all(), filter)
    :region(region) => newest_first(state.uploads.all_with_key(it => it.region, region), filter)
  })
}

fn newest_first<O: store.Order<Text, Upload, store.InMemory>>(
  take uploads: store.Iter<Text, Upload, store.InMemory, O>,
  filter: Filter,
) -> UploadPage {
  Paging { cursor, limit } = filter.paging.value
  page = uploads.reversed().page(cursor, limit, (id, upload) => {
    if filter.pending and upload.decision is not none { none } else { view_upload(id, upload) }
  })

  UploadPage { uploads: page.items, next: page.next }
}

fn show(caller: SignedIn<Text>, id: Str) -> UploadView {
  view_upload(id, access.upload(database.state(), caller, id))
}

// A row is clear or held until its upload is decided, and then accepted or returned.
type RowStatus = clear | held | accepted | returned

fn row_status(row: Row, verdict: Verdict?) -> RowStatus {
  match verdict {
    none => if row.clear_schedule() is none { :held } else { :clear }
    some(:accepted) => :accepted
    some(:held | :superseded | :excluded) => :returned
  }
}

data RowView {
  row: Int,
  clinic: Text,
  name: Text,
  district: Text,
  hours: Text,
  status: RowStatus,
  returned_as: Verdict?,
  fault: RowFault?,
  reading: ReadingView,
}

data RowPage is Json { rows: List<RowView>, next: Text? }

fn list_rows(caller: SignedIn<Text>, request: Request, id: Str, paging: Paging) -> RowPage {
  database.read(request, state => {
    upload = access.upload(state, caller, id)
    page = state.rows.all().under(id).page(paging.cursor, paging.limit, ((_, number), row) => {
      view_row(number, row, upload.decision.map(decision => decision.verdicts[number - 1]))
    })

    RowPage { rows: page.items, next: page.next }
  })
}

fn view_row(number: Int, row: Row, verdict: Verdict?) -> RowView {
  RowView {
    row: number,
    clinic: row.clinic,
    name: row.name,
    district: row.district,
    hours: row.phrase,
    status: row_status(row, verdict),
    returned_as: if verdict is some(:accepted) { none } else { verdict },
    fault: row.fault,
    reading: view_reading(row.phrase, row.reading),
  }
}
