// What accepting an upload would do to the directory as it now stands.
import error
import ./state { Clinic, ClinicKey, Row, State, Upload, Verdict }

// `entries` are the accepted rows, as they'd be listed.
pub data Proposal { verdicts: List<Verdict>, entries: Map<ClinicKey, Clinic> }

// `excluded` are the numbers of rows that the editor returns even if they're clear.
pub fn propose(state: State, id: Str, upload: Upload, excluded: [Int]) -> Proposal {
  if upload.decision is not none {
    fail error.conflict("that upload has been decided", code: "already_decided")
  }

  are_rows = excluded.all(number => 1 <= number <= upload.row_count)
  error.check(are_rows, "an excluded row isn't in the upload", code: "no_such_row")

  is_excluded = Set.of(excluded)
  var proposal = Proposal { verdicts: [], entries: Map() }
  for stored in state.rows.all().under(id) {
    (number, row) = (stored.key().1, stored.value())
    key: ClinicKey = (upload.region, row.clinic)
    verdict = verdict_on(row, id, state.clinics.get(key), is_excluded.has(number))
    proposal.verdicts.push(verdict)
    if verdict is :accepted {
      schedule = row.clear_schedule() else panic("only a clear row is accepted")
      proposal.entries[key] = Clinic {
        name: row.name,
        district: row.district,
        schedule,
        upload: id,
        row: number,
      }
    }
  }

  proposal
}

fn verdict_on(row: Row, upload_id: Str, listed: Clinic?, is_excluded: Bool) -> Verdict {
  claim if result is :accepted {
    row.reading.outcome is :clear(_) and row.fault is none and not is_excluded
  }

  claim if result is :accepted and listed is some(clinic) { clinic.upload <= upload_id }

  if row.clear_schedule() is none { return :held }
  if listed is some(clinic) and clinic.upload > upload_id { return :superseded }
  if is_excluded { :excluded } else { :accepted }
}
